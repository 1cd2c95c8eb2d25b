fn are_same(glossary: Glossary, part: Part, first: Str, second: Str) -> Bool {
  glossary.head(part, first) == glossary.head(part, second)
}

expect spelling(:handshape, "  Mão   em L. ") == "mao em l"
expect spelling(:meaning, "Bem-vindo") == spelling(:meaning, "bem vindo")
expect spelling(:meaning, "avó") != spelling(:meaning, "avô")
expect spelling(:meaning, "MA\u{303}E") == "mãe"

test "linking joins whole groups, in one part only" {
  var glossary = Glossary()
  glossary.link(:handshape, "Fist", "Letter S")
  glossary.link(:handshape, "Stone", "Closed hand")
  glossary.link(:handshape, "letter s", "closed hand")
  expect are_same(glossary, :handshape, "stone", "fist")
  expect not are_same(glossary, :location, "stone", "fist")
  expect glossary.usual_name(:handshape, "stone") == "Fist"
  expect glossary.groups(:handshape).map(it => it.names)
    == [["Fist", "Letter S", "Stone", "Closed hand"]]
}

test "unlinking frees one word, and leaves the rest of its group" {
  var glossary = Glossary()
  glossary.link(:meaning, "mandioca", "aipim")
  glossary.link(:meaning, "mandioca", "macaxeira")
  glossary.unlink(:meaning, "Aipim")
  expect not are_same(glossary, :meaning, "aipim", "mandioca")
  expect are_same(glossary, :meaning, "macaxeira", "mandioca")
}
