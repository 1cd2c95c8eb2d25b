// Adding the words of another copy of the glossary.
part of glossary

// Returns the spellings in each group, with its head first.
fn Glossary.spellings(self) -> Map<(Part, Text), List<Text>> {
  var groups = Map<(Part, Text), List<Text>>()
  for (part, spelled), term in @terms {
    edit group = groups.get_or_insert((part, term.head), [term.head])
    if spelled != term.head { group.push(spelled) }
  }

  groups
}

// Returns the terms, along with any usual word that a hand-edited glossary names but doesn't list.
fn Glossary.known_terms(self) -> Terms {
  claim every key, _ in @terms { result.has(key) }
  claim not has_old_spelling(result)

  var known = copy @terms
  for (part, _), term in @terms { _ = known.get_or_insert((part, term.head), term) }
  known
}

pub data NewWord { part: Part, name: Text }

// Adds the words that only the file has, and returns them.
pub fn Glossary.bring_in(edit self, file: Glossary) -> List<NewWord> {
  // Words that are here keep their groups, usual words and drawings.
  claim every key, term in old @terms { @terms.get(key) == term }

  (known, groups) = (@known_terms(), file.spellings())
  anchors = Map.of_pairs(groups.map((group, words) => {
    (group, words.first_where(word => known.has((group.0, word))))
  }))

  var added = List<NewWord>()
  for (part, spelled), term in file.terms {
    if known.has((part, spelled)) { continue }
    anchor = if anchors[(part, term.head)] is some(word) { known[(part, word)] } else { term }
    @terms[(part, spelled)] = Term { ..anchor, name: term.name }
    added.push(NewWord { part, name: term.name })
  }

  added
}

// One of a file's groups, and the groups that its words are in here.
pub data Difference { part: Part, in_file: Group, here: List<Group> }

// Returns the file's groups whose words are grouped, headed or drawn otherwise here.
pub fn Glossary.differences(self, file: Glossary) -> List<Difference> {
  spellings = file.spellings()
  var found = List<Difference>()
  for part in Part.all {
    ours = Map.of(@groups(part), group => (group.head, group))
    for in_file in file.groups(part) {
      heads = spellings[(part, in_file.head)].filter_map(word => @terms.get((part, word))?.head)
      here = Set.of(heads).map(head => ours[head])
      if here.any(it => it.head != in_file.head or it.picture != in_file.picture) {
        found.push(Difference { part, in_file, here })
      }
    }
  }

  found
}
