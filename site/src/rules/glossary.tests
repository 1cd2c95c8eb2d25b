fn are_same(glossary: Glossary, part: Part, first: Str, second: Str) -> Bool {
  glossary.head(part, first) == glossary.head(part, second)
}

expect spelling(:handshape, "  Mão   em L. ") == "mao em l"
expect spelling(:meaning, "Bem-vindo") == spelling(:meaning, "bem vindo")
expect spelling(:meaning, "avó") != spelling(:meaning, "avô")
expect spelling(:meaning, "MA\u{303}E") == "mãe"

test "linking joins whole groups, in one part only" {
  var glossary = Glossary()
  glossary.link(:handshape, "Fist", "Letter S")
  glossary.link(:handshape, "Stone", "Closed hand")
  glossary.link(:handshape, "letter s", "closed hand")
  expect are_same(glossary, :handshape, "stone", "fist")
  expect not are_same(glossary, :location, "stone", "fist")
  expect glossary.usual_name(:handshape, "stone") == "Fist"
  expect glossary.groups(:handshape).map(it => it.names)
    == [["Fist", "Letter S", "Stone", "Closed hand"]]
}

test "unlinking frees one word, and leaves the rest of its group" {
  var glossary = Glossary()
  glossary.link(:meaning, "mandioca", "aipim")
  glossary.link(:meaning, "mandioca", "macaxeira")
  glossary.unlink(:meaning, "Aipim")
  expect not are_same(glossary, :meaning, "aipim", "mandioca")
  expect are_same(glossary, :meaning, "macaxeira", "mandioca")
}

test "a group shares its drawing, whichever word brought it" {
  var glossary = starter()
  glossary.link(:handshape, "Stone", "Fist")
  expect glossary.picture(:handshape, "stone") == :hand(:fist)
  expect glossary.link(:handshape, "Claw", "Stone") fails Refusal.different_drawings
  glossary.set_picture(:handshape, "Stone", :hand(:claw))
  expect glossary.picture(:handshape, "fist") == :hand(:claw)
  expect glossary.picture(:handshape, "unheard of") is none
}

test "preferring a word renames its group, and keeps it together" {
  var glossary = starter()
  glossary.link(:handshape, "Fist", "Stone")
  glossary.prefer(:handshape, "Stone")
  expect glossary.usual_name(:handshape, "fist") == "Stone"
  expect glossary.groups(:handshape)[0].names == ["Stone", "Fist"]
}

type Word = fist | claw | stone | shell | crab
type Edit = link(Word, Word) | unlink(Word) | prefer(Word)

// Only Fist and Claw start with drawings. The model has each word's usual word.
test "words mean the same just as a plain model says" (edits: List<Edit>) {
  var glossary = starter(), usual = Word.all.map(word => word)
  drawn: List<Word> = [:fist, :claw]
  var drawing: List<Word?> = Word.all.map(word => if drawn.has(word) { word } else { none })
  for change in edits {
    match change {
      :link(kept, other) => {
        (first, second) = (drawing[Int(kept)], drawing[Int(other)])
        is_fair = first is none or second is none or first == second
        glossary.link(:handshape, kept.name, other.name) catch _ {
          expect not is_fair
          continue
        }

        expect is_fair
        (to, from) = (usual[Int(kept)], usual[Int(other)])
        for at in 0..usual.size {
          if usual[at] == from or usual[at] == to {
            (usual[at], drawing[at]) = (to, if first is none { second } else { first })
          }
        }
      }
      :unlink(word) => {
        glossary.unlink(:handshape, word.name)
        if usual[Int(word)] != word { (usual[Int(word)], drawing[Int(word)]) = (word, none) }
      }
      :prefer(word) => {
        glossary.prefer(:handshape, word.name)
        from = usual[Int(word)]
        usual = usual.map(it => if it == from { word } else { it })
      }
    }

    for word in Word.all {
      expect glossary.head(:handshape, word.name) == usual[Int(word)].name
      expect glossary.head(:location, word.name) == word.name
    }
  }
}
