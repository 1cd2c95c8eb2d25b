// Finds cards by their own words, and by the glossary's other names for their meanings and parts.
import text_search
import ./board { Board }
import ./description { Description, Part }
import ./overview { Summary }

// These are groups of the glossary, each as its part and its head.
type Groups = Set<(Part, Text)>

// One word of a search, and the groups that have it somewhere in a name.
data Word { text: Text, groups: Groups }

// `named` has the groups that the whole search is a name of, however it's punctuated.
pub type Search { words: List<Word> = [], named: Groups = Set() }

pub fn Search.new(board: Board, typed: Str) -> Search {
  if typed.is_blank() { return Search {} }
  known = overview.vocabulary(board)
  names = Part.all.flat_map(part => {
    known.groups(part).map(group => ((part, group.head), group.names.join(" ")))
  })

  Search {
    words: typed.words().list().map(word => Word {
      text: word,
      groups: Set.of(names.filter(it => text_search.contains(it.1, word)).map(it => it.0)),
    }),
    named: Set.of(Part.all.map(part => (part, known.head(part, typed)))),
  }
}

// Whether each word is somewhere on the card, or in a name for its meaning or one of its parts.
pub fn Search.finds(self, summary: Summary) -> Bool {
  if @words.is_empty() or uses_any(summary, @named) { return true }
  text = summary.card.proposals.map(proposal => searched_text(proposal.description)).join(" ")
  @words.all(word => uses_any(summary, word.groups) or text_search.contains(text, word.text))
}

fn uses_any(summary: Summary, groups: Groups) -> Bool {
  Part.all.any(part => groups.has((part, Text(summary.signature.head(part)))))
}

fn searched_text(description: Description) -> Text {
  words = Part.all.map(part => Text(description.words(part))).join(" ")
  "{words} {description.translation} {description.users}"
}
