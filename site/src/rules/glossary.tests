import json

fn are_same(glossary: Glossary, part: Part, first: Str, second: Str) -> Bool {
  glossary.head(part, first) == glossary.head(part, second)
}

expect spelling(:handshape, "  Mão   em L. ") == "mao em l"
expect spelling(:meaning, "Bem-vindo") == spelling(:meaning, "bem vindo")
expect spelling(:meaning, "avó") != spelling(:meaning, "avô")
expect spelling(:meaning, "MA\u{303}E") == "mãe"
expect spelling(:meaning, "d’água") != spelling(:meaning, "d’agua")
expect spelling(:meaning, "d’ela") != spelling(:meaning, "dela")

test "either apostrophe is the same, anywhere in any part" (
  part: Part,
  pieces: List<(Text, Bool)>,
) {
  mixed = pieces.map(((piece, is_curly)) => piece + (if is_curly { "’" } else { "'" })).join("")
  straight = pieces.map(((piece, _)) => piece + "'").join("")
  expect spelling(part, mixed) == spelling(part, straight)
}

test "linking joins whole groups, in one part only" {
  var glossary = Glossary()
  glossary.link(:handshape, "Fist", "Letter S")
  glossary.link(:handshape, "Stone", "Closed hand")
  glossary.link(:handshape, "letter s", "closed hand")
  expect are_same(glossary, :handshape, "stone", "fist")
  expect not are_same(glossary, :location, "stone", "fist")
  expect glossary.usual_name(:handshape, "stone") == "Fist"
  expect glossary.groups(:handshape).map(it => it.names)
    == [["Fist", "Letter S", "Stone", "Closed hand"]]
}

test "unlinking frees one word, and leaves the rest of its group" {
  var glossary = Glossary()
  glossary.link(:meaning, "mandioca", "aipim")
  glossary.link(:meaning, "mandioca", "macaxeira")
  glossary.unlink(:meaning, "Aipim")
  expect not are_same(glossary, :meaning, "aipim", "mandioca")
  expect are_same(glossary, :meaning, "macaxeira", "mandioca")
}

test "a group shares its drawing, whichever word brought it" {
  var glossary = starter()
  glossary.link(:handshape, "Stone", "Fist")
  expect glossary.picture(:handshape, "stone") == :hand(:fist)
  expect glossary.link(:handshape, "Claw", "Stone") fails Refusal.different_drawings
  glossary.set_picture(:handshape, "Stone", :hand(:claw))
  expect glossary.picture(:handshape, "fist") == :hand(:claw)
  expect glossary.picture(:handshape, "unheard of") is none
}

test "preferring a word renames its group, and keeps it together" {
  var glossary = starter()
  glossary.link(:handshape, "Fist", "Stone")
  glossary.prefer(:handshape, "Stone")
  expect glossary.usual_name(:handshape, "fist") == "Stone"
  expect glossary.groups(:handshape)[0].names == ["Stone", "Fist"]
}

type Word = fist | claw | stone | shell | crab
type Edit = link(Word, Word) | unlink(Word) | prefer(Word)

// Only Fist and Claw start with drawings. The model has each word's usual word.
test "words mean the same just as a plain model says" (edits: List<Edit>) {
  var glossary = starter(), usual = Word.all.map(word => word)
  drawn: List<Word> = [:fist, :claw]
  var drawing: List<Word?> = Word.all.map(word => if drawn.has(word) { word } else { none })
  for change in edits {
    match change {
      :link(kept, other) => {
        (first, second) = (drawing[Int(kept)], drawing[Int(other)])
        is_fair = first is none or second is none or first == second
        glossary.link(:handshape, kept.name, other.name) catch _ {
          expect not is_fair
          continue
        }

        expect is_fair
        (to, from) = (usual[Int(kept)], usual[Int(other)])
        for at in 0..usual.size {
          if usual[at] == from or usual[at] == to {
            (usual[at], drawing[at]) = (to, if first is none { second } else { first })
          }
        }
      }
      :unlink(word) => {
        glossary.unlink(:handshape, word.name)
        if usual[Int(word)] != word { (usual[Int(word)], drawing[Int(word)]) = (word, none) }
      }
      :prefer(word) => {
        glossary.prefer(:handshape, word.name)
        from = usual[Int(word)]
        usual = usual.map(it => if it == from { word } else { it })
      }
    }

    for word in Word.all {
      expect glossary.head(:handshape, word.name) == usual[Int(word)].name
      expect glossary.head(:location, word.name) == word.name
    }
  }
}

// An earlier version of the page took each of these for a word of its own.
table Meaning       | text: Str            | word: Int {
  water             | "d'água"             | 0
  curly_water       | "d’água"             | 0
  garlic            | "pau d'alho d'oeste" | 1
  half_curly_garlic | "pau d’alho d'oeste" | 1
  curly_garlic      | "pau d’alho d’oeste" | 1
  tank              | "cisterna"           | 2
  well              | "poço"               | 3
  tree              | "árvore"             | 4
}

// Gives the second item's label, wherever it's used, the first's in its place.
fn unite(edit labels: List<Int>, kept: Int, other: Int) {
  (to, from) = (labels[kept], labels[other])
  labels = labels.map(it => if it == from { to } else { it })
}

test "a glossary from when the apostrophes differed joins just what it did, and those" (
  links: List<(Meaning, Meaning)>,
  is_reversed: Bool,
) {
  var heads = Meaning.all.map(it => Int(it)), words = Meaning.all.map(it => it.word)
  var known = Set<Meaning>()
  for (usual, other) in links {
    for it in [usual, other] { known.add(it) }
    unite(edit heads, Int(usual), Int(other))
    unite(edit words, Int(usual), Int(other))
  }

  var terms = Meaning.all.filter(it => known.has(it)).map(it => {
    head = Meaning.all[heads[Int(it)]].text
    "[[\"meaning\",\"{it.text}\"],\{\"name\":\"{it.text}\",\"head\":\"{head}\"}]"
  })

  if is_reversed { terms.reverse() }
  glossary = json.decode<Glossary>("\{\"terms\":[{terms.join(",")}]}")
  for first in Meaning.all {
    for second in Meaning.all {
      is_joined = words[Int(first)] == words[Int(second)]
      expect are_same(glossary, :meaning, first.text, second.text) == is_joined
    }
  }

  // Each group still starts with its usual word, and lists no word twice.
  groups = glossary.groups(:meaning)
  expect groups.all(group => spelling(:meaning, group.names[0]) == group.head)
  expect groups.sum(group => group.names.size)
    == Set.of(Meaning.all.filter(it => known.has(it)).map(it => it.word)).size
  expect json.decode<Glossary>(json.encode(glossary)) == glossary
}

test "a saved spelling of a meaning is its own spelling, so it can be joined again" (words: Text) {
  expect spelling(:meaning, spelling(:meaning, words)) == spelling(:meaning, words)
}

test "a hand-edited glossary keeps a word joined to a usual one that it doesn't list" {
  saved = `{"terms":[[["meaning","nascente"],{"name":"nascente","head":"olho d’água"}]]}`
  expect are_same(json.decode<Glossary>(saved), :meaning, "nascente", "olho d’água")
}
