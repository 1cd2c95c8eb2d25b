// The published signs, gathered by meaning. A meaning has no main sign, and its variants are never
// ranked by how many people use them.
import text_search
import ./board { Board }
import ./card { Card, CardId }
import ./glossary { Glossary }
import ./overview { Summary }
import ./people { Region }
import ./tally

pub data Entry { key head: Text, name: Text, variants: List<Summary> }

// Returns each translation once. One word can have several, as manga is a mango and a sleeve.
pub fn Entry.translations(self) -> List<Text> {
  var found = List<Text>()
  for variant in @variants {
    for proposal in variant.card.proposals {
      translation = proposal.description.translation
      if not translation.is_blank() and not found.has(translation) { found.push(translation) }
    }
  }

  found
}

// Whether a sign is in one region's dictionary, or with none, in anyone's.
pub fn is_listed(summary: Summary, region: Region?) -> Bool {
  summary.stage == :published
    and (if region is some(it) { summary.confirmed_in.has(it) } else { true })
}

// Returns every published sign that has a meaning, with the reader's own region's first.
fn variants(summaries: [Summary], head: Str, region: Region?) -> List<Summary> {
  claim every summary in summaries {
    result.has(summary) == (summary.stage == :published and summary.signature.meaning == head)
  }

  claim every at in 1..result.size {
    if is_listed(result[at], region) { is_listed(result[at - 1], region) }
  }

  summaries
    .filter(it => it.stage == :published and it.signature.meaning == head)
    .sorted_by(it => if is_listed(it, region) { 0 } else { 1 })
}

pub fn entries(glossary: Glossary, summaries: [Summary], region: Region?) -> List<Entry> {
  // No published sign is left out of a region that confirmed it, whatever else is published.
  claim every summary in summaries {
    if is_listed(summary, region) {
      any entry in result { entry.variants.has(summary) }
    }
  }

  claim every entry in result {
    every at in 1..entry.variants.size {
      if is_listed(entry.variants[at], region) { is_listed(entry.variants[at - 1], region) }
    }
  }

  // Nothing unpublished gets in, and each entry is one meaning that the region has a sign for.
  claim every entry in result {
    (any variant in entry.variants { is_listed(variant, region) })
      and (every variant in entry.variants {
        summaries.has(variant)
          and variant.stage == :published
          and variant.signature.meaning == entry.head
      })
  }

  var found = List<Entry>()
  for summary in summaries {
    head = summary.signature.meaning
    if is_listed(summary, region) and not found.any(entry => entry.head == head) {
      name = glossary.usual_name(:meaning, summary.description.meaning)
      found.push(Entry { head, name, variants: variants(summaries, head, region) })
    }
  }

  found.sorted_by(entry => text_search.fold(entry.name))
}

// This goes all the way from a board to the dictionary that the page makes of it.
pub proof fn the_dictionary_is_the_published_cards(board: Board, order: [CardId], region: Region?) {
  spec listed = entries(board.glossary, overview.summaries(board, order), region)
  claim every _, card in board.cards {
    if is_published_for(board, card, region) {
      any entry in listed {
        any variant in entry.variants { variant.card == card }
      }
    }
  }

  claim every entry in listed {
    every variant in entry.variants {
      board.cards.get(variant.id) == variant.card
        and board.stage(variant.card) == :published
        and is_listed(variant, region) == is_published_for(board, variant.card, region)
    }
  }
}

spec fn is_published_for(board: Board, card: Card, region: Region?) -> Bool {
  board.stage(card) == :published
    and (if region is some(it) { tally.is_confirmed_in(board.community, card, it) })
}
