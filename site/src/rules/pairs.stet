// Finds the cards that resemble each other.
import text_search
import ./board { Board }
import ./card { CardId }
import ./description { Description, Part }
import ./glossary { Glossary }
import ./likeness { Likeness }
import ./overview { Summary }

// `first` is the older card, whose wording a merge would show.
pub data Pair { first: CardId, second: CardId, likeness: Likeness }

spec fn are_duplicates(board: Board, older: Summary, newer: Summary) -> Bool {
  Int(older.id) < Int(newer.id)
    and older.signature == newer.signature
    and not board.are_kept_apart(older.id, newer.id)
}

// Two cards that read alike are close variants once the editors have kept them apart.
pub fn find(board: Board, summaries: [Summary]) -> List<Pair> {
  // No sign that's described twice goes unnoticed, and nothing else is offered for merging.
  claim every first in summaries {
    every second in summaries {
      if are_duplicates(board, first, second) {
        result.has(Pair { first: first.id, second: second.id, likeness: :duplicate })
      }
    }
  }

  claim every pair in result {
    if pair.likeness == :duplicate {
      any first in summaries {
        any second in summaries {
          first.id == pair.first
            and second.id == pair.second
            and are_duplicates(board, first, second)
        }
      }
    }
  }

  var pairs = List<Pair>()
  for first in summaries {
    for second in summaries {
      if Int(first.id) >= Int(second.id) { continue }
      var found = likeness.compare(first.signature, second.signature)
      if found == :duplicate and board.are_kept_apart(first.id, second.id) {
        found = :close_variant
      }

      if found != :unrelated {
        pairs.push(Pair { first: first.id, second: second.id, likeness: found })
      }
    }
  }

  pairs
}

pub data Relative { key id: CardId, likeness: Likeness }

// Returns each card's relatives, with the closest first.
pub fn relatives(pairs: [Pair]) -> Map<CardId, List<Relative>> {
  var found = Map<CardId, List<Relative>>()
  for pair in pairs.sorted_by(pair => Int(pair.likeness)) {
    found.get_or_insert(pair.first, []).push(Relative { id: pair.second, likeness: pair.likeness })
    found.get_or_insert(pair.second, []).push(Relative { id: pair.first, likeness: pair.likeness })
  }

  found
}

// Returns the cards that a draft resembles so far, with the closest first.
pub fn resembling(board: Board, summaries: [Summary], draft: Description) -> List<Relative> {
  signature = likeness.signature(board.glossary, draft)
  summaries
    .map(it => Relative { id: it.id, likeness: likeness.compare(signature, it.signature) })
    .filter(it => it.likeness != :unrelated)
    .sorted_by(it => Int(it.likeness))
}

// Whether a part in which two cards differ could be one thing under two names. Terms that both have
// drawings are known to differ, and so are meanings that are neither spelled nor translated alike.
pub fn may_be_wording(
  glossary: Glossary,
  first: Description,
  second: Description,
  part: Part,
) -> Bool {
  if part != :meaning {
    return [first, second].any(it => glossary.picture(part, it.words(part)) is none)
  }

  text_search.fold(first.meaning) == text_search.fold(second.meaning)
    or (not first.translation.is_blank()
      and text_search.equals_no_case(first.translation, second.translation))
}
