// What bringing in a file would do. It's found by doing that to a copy of the board.
import ../board { Board, Choices, Report }
import ../card { CardId }
import ../people { Region }
import ../tally
import ./descriptions { Place, places, proposal_at }
import ./file_refusal { FileRefusal }

// The regions that confirm a card afterwards, and didn't before.
pub data Gain { card: CardId, regions: List<Region> }

pub data Preview {
  after: Board,
  report: Report,
  gains: List<Gain>,
  // The places afterwards of the descriptions that only the file has published.
  unpublished: List<Place>,
}

pub type Outcome = ready(Preview) | refused(FileRefusal)

pub fn of(here: Board, file: Board, choices: Choices) -> Outcome {
  var after = copy here
  report = after.bring_in(file, choices) catch refused { return :refused(refused) }
  unpublished = places(file.cards)
    .filter(source => proposal_at(file.cards, source).progress == :published)
    .filter_map(source => report.homes.get(source))
    .filter(home => after.cards[home.card].progress() != :published)
  :ready(Preview { gains: gains(here, after), unpublished, after, report })
}

fn gains(before: Board, after: Board) -> List<Gain> {
  var found = List<Gain>()
  for id, card in after.cards {
    var regions = tally.confirmed_regions(after.community, card)
    if before.cards.get(id) is some(was) {
      regions.retain(region => not tally.is_confirmed_in(before.community, was, region))
    }

    if not regions.is_empty() { found.push(Gain { card: id, regions }) }
  }

  found
}
