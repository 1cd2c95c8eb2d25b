// Everything that the page shows about the cards, worked out once from a board.
import ./board { Board, Stage }
import ./card { Card, CardId }
import ./description { Description, Part }
import ./glossary { Glossary }
import ./likeness { Signature }
import ./people { PersonId, Region }
import ./tally { Standing }

pub data Summary {
  key id: CardId,
  card: Card,
  description: Description,
  signature: Signature,
  stage: Stage,
  standings: List<Standing>,
  confirmed_in: List<Region>,
  awaited: List<PersonId>,
}

// Whether a summary says of a card just what the board does.
pub spec fn is_summary_of(summary: Summary, board: Board, card: Card) -> Bool {
  summary.id == card.id
    and summary.card == card
    and summary.description == card.proposals[0].description
    and summary.signature == board.signature(card)
    and summary.stage == board.stage(card)
    and summary.standings == tally.standings(board.community, card)
    and (every region: Region {
      summary.confirmed_in.has(region) == tally.is_confirmed_in(board.community, card, region)
    })
    and (every id: PersonId {
      summary.awaited.has(id) == tally.is_needed(board.community, card, id)
    })
}

pub fn summarize(board: Board, card: Card) -> Summary {
  claim is_summary_of(result, board, card)

  Summary {
    id: card.id,
    card,
    description: card.description(),
    signature: board.signature(card),
    stage: board.stage(card),
    standings: tally.standings(board.community, card),
    confirmed_in: tally.confirmed_regions(board.community, card),
    awaited: tally.awaited(board.community, card),
  }
}

// Cards that `order` doesn't name come last.
pub fn summaries(board: Board, order: [CardId]) -> List<Summary> {
  // Every card has just one, whatever the order names or leaves out.
  claim result.size == board.cards.size
  claim every _, card in board.cards {
    any summary in result { is_summary_of(summary, board, card) }
  }

  claim every summary in result {
    board.cards.get(summary.id) is some(card) and is_summary_of(summary, board, card)
  }

  board.cards
    .map((_, card) => summarize(board, card))
    .sorted_by(summary => order.find(summary.id) else order.size)
}

pub fn Summary.reported_in(self) -> List<Region> {
  @standings.filter(standing => standing.is_reported).map(standing => standing.region)
}

pub fn Summary.is_waiting_in(self, region: Region) -> Bool {
  @standings.any(standing => standing.region == region and standing.is_waiting())
}

// This tells a card from its variants, where it's named in a sentence or to a screen reader.
pub fn Summary.title(self) -> Text {
  "{@description.meaning} ({@reported_in().map(region => region.code).join(", ")})"
}

// Whether a card that had been discussed or published has since lost its last region.
pub fn Summary.is_on_hold(self) -> Bool { @stage == :proposed and @card.progress() != :undiscussed }

// Returns the glossary along with every other word that's on a card. Those aren't saved in it, so a
// typing mistake is forgotten once it's corrected.
pub fn vocabulary(board: Board) -> Glossary {
  var known = copy board.glossary
  for _, card in board.cards {
    for part in Part.all { known.learn(part, card.description().words(part)) }
  }

  known
}
