const saturday = Description {
  meaning: "sábado",
  handshape: "Fist",
  location: "Mouth",
  movement: "Opens and closes",
  expression: "Neutral",
}

fn against_saturday(other: Description) -> Likeness {
  var glossary = Glossary()
  glossary.link(:handshape, "Fist", "Letter S")
  compare(signature(glossary, saturday), signature(glossary, other))
}

test "the same sign in other words, or from other people, is a duplicate" {
  reworded = Description { ..saturday, meaning: "Sábado", handshape: "letter s", regions: [:sul] }
  expect against_saturday(reworded) == :duplicate
}

test "a change in any one part makes a close variant" {
  expect against_saturday(Description { ..saturday, handshape: "Claw" }) == :close_variant
  expect against_saturday(Description { ..saturday, location: "Chin" }) == :close_variant
  expect against_saturday(Description { ..saturday, movement: "Taps" }) == :close_variant
  expect against_saturday(Description { ..saturday, expression: "Smile" }) == :close_variant
}

test "a change in two parts makes another variant" {
  other = Description { ..saturday, location: "Chin", movement: "Taps" }
  expect against_saturday(other) == :other_variant
}

test "another meaning looks alike until two parts differ" {
  orange = Description { ..saturday, meaning: "laranja" }
  expect against_saturday(orange) == :look_alike
  expect against_saturday(Description { ..orange, location: "Forehead" }) == :look_alike
  expect against_saturday(Description { ..orange, location: "Eye", movement: "Taps" }) == :unrelated
}
