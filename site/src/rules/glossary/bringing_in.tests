import json

// Each group is its names with slashes between them, and the first is the usual one.
fn with_groups(groups: [Str]) -> Glossary {
  var glossary = starter()
  for group in groups {
    names = group.split('/').list()
    for name in names { glossary.link(:handshape, names[0], name) }
  }

  glossary
}

fn names_with(glossary: Glossary, word: Str) -> Text {
  (glossary.group_of(:handshape, word)?.names else []).join("/")
}

fn listed(here: Glossary, file: Glossary) -> List<Text> {
  here.differences(file).map(it => {
    "{it.in_file.names.join("/")} is {it.here.map(group => group.names.join("/")).join(" and ")}"
  })
}

test "a new word joins the group here of the first word in its own group that's here" {
  var here = with_groups(["Rock/Stone", "Fist/Letter S"])
  added = here.bring_in(with_groups(["Punho/Letter S/Stone/Pedra"]))
  expect added.map(it => it.name) == ["Punho", "Pedra"]
  expect names_with(here, "Punho") == "Fist/Letter S/Punho/Pedra"
  expect here.picture(:handshape, "Pedra") == here.picture(:handshape, "Fist")
  expect names_with(here, "Stone") == "Rock/Stone"
}

test "the usual word is the first in its group, even if it was added last" {
  var here = with_groups(["Stone", "Rock"]), file = with_groups(["Stone/Pedra/Rock"])
  file.prefer(:handshape, "Rock")
  _ = here.bring_in(file)
  expect names_with(here, "Pedra") == "Rock/Pedra"
}

test "a group with no word here comes whole, with its usual word and its drawing" {
  var here = starter(), file = with_groups(["Garra/Gancho"])
  file.prefer(:handshape, "Gancho")
  file.set_picture(:handshape, "Garra", :hand(:claw))
  expect here.bring_in(file).size == 2 and here == file
  expect names_with(here, "Claw") == "Claw"
}

test "words that are here stay as they are, and the file's differences are listed" {
  here = with_groups(["Fist/Letter S", "Rock/Stone", "Shell", "Crab", "Claw/Garra"])
  var file = with_groups(["Letter S", "Stone/Rock", "Shell/Crab"]), after = copy here
  file.set_picture(:handshape, "Letter C", none)
  expect after.bring_in(file).is_empty() and after == here
  expect listed(here, file) == [
    "Letter C is Letter C",
    "Letter S is Fist/Letter S",
    "Stone/Rock is Rock/Stone",
    "Shell/Crab is Shell and Crab",
  ]

  expect listed(here, here) == [] and listed(starter(), with_groups(["Fist/Punho", "Shell"])) == []
}

test "a usual word that a hand-edited glossary doesn't list stays with its group" {
  saved = `{"terms":[[["meaning","nascente"],{"name":"nascente","head":"fonte"}]]}`
  var here = json.decode<Glossary>(saved), file = Glossary()
  file.link(:meaning, "mina", "fonte")
  _ = here.bring_in(file)
  expect ["nascente", "fonte", "mina"].all(word => here.head(:meaning, word) == "fonte")
}

type Name = fist | claw | stone | shell | crab | rock

fn linked(links: [(Name, Name)]) -> Glossary {
  var glossary = starter()
  for (usual, other) in links {
    glossary.link(:handshape, usual.name, other.name) catch _ { continue }
    glossary.prefer(:handshape, usual.name)
  }

  glossary
}

test "in any two glossaries, a word keeps its group here or follows the file's, and comes once" (
  ours: List<(Name, Name)>,
  theirs: List<(Name, Name)>,
) {
  (here, file) = (linked(ours), linked(theirs))
  var after = copy here
  _ = after.bring_in(file)
  for word in Name.all.map(it => Text(it.name)) {
    group = file.group_of(:handshape, word)?.names else []
    (source, like) = if here.group_of(:handshape, word) is not none {
      (here, word)
    } else if group.first_where(it => here.group_of(:handshape, it) is not none) is some(anchor) {
      (here, anchor)
    } else {
      (file, word)
    }

    expect after.head(:handshape, word) == source.head(:handshape, like)
    expect after.picture(:handshape, word) == source.picture(:handshape, like)
  }

  expect after.bring_in(file).is_empty()
}
