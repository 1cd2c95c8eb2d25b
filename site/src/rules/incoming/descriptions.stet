// Finds a home here for each of a file's descriptions: the same one, or else a new card.
import ../card { Card, CardId, Progress, Proposal }
import ../description { Description }
import ../people { PersonId }
import ./contributors { Pairing }

pub type Cards = Map<CardId, Card>

// Where a description is on a board.
pub data Place { card: CardId, position: Int }

// This goes from a description's place in the file to its place here.
pub type Homes = Map<Place, Place>

pub fn proposal_at(cards: Cards, place: Place) -> read Proposal {
  cards[place.card].proposals[place.position]
}

pub spec fn is_place(cards: Cards, place: Place) -> Bool {
  cards.get(place.card) is some(card) and 0 <= place.position < card.proposals.size
}

// Whether one person proposed both, with the same meaning and the same four parts, word for word.
pub spec fn are_twins(theirs: Proposal, ours: Proposal, who: Pairing) -> Bool {
  who.get(theirs.proposer) == ours.proposer
    and theirs.description.meaning == ours.description.meaning
    and theirs.description.handshape == ours.description.handshape
    and theirs.description.location == ours.description.location
    and theirs.description.movement == ours.description.movement
    and theirs.description.expression == ours.description.expression
}

pub spec fn leads_to_twins(homes: Homes, cards: Cards, file: Cards, who: Pairing) -> Bool {
  every source, home in homes {
    is_place(file, source)
      and is_place(cards, home)
      and are_twins(proposal_at(file, source), proposal_at(cards, home), who)
  }
}

// Returns every description's place, in the board's order.
pub fn places(cards: Cards) -> List<Place> {
  claim every place in result { is_place(cards, place) }

  var found = List<Place>()
  for id, card in cards {
    for position in 0..card.proposals.size { found.push(Place { card: id, position }) }
  }

  found
}

// Two descriptions are the same just when they have the same one of these.
data Wording {
  proposer: PersonId,
  meaning: Text,
  handshape: Text,
  location: Text,
  movement: Text,
  expression: Text,
}

fn wording(proposer: PersonId, description: Description) -> Wording {
  Wording {
    proposer,
    meaning: description.meaning,
    handshape: description.handshape,
    location: description.location,
    movement: description.movement,
    expression: description.expression,
  }
}

spec fn is_index(index: Map<Wording, List<Place>>, cards: Cards) -> Bool {
  every words, fitting in index {
    every place in fitting {
      is_place(cards, place)
        and words
          == wording(proposal_at(cards, place).proposer, proposal_at(cards, place).description)
    }
  }
}

// Pairs off the descriptions that both boards have, in order. Those that were unticked go last, so
// that a second try can't take one for its twin that was let in.
pub fn pair_off(cards: Cards, file: Cards, who: Pairing, unticked: Set<Place>) -> Homes {
  claim leads_to_twins(result, cards, file, who)

  var unpaired = Map<Wording, List<Place>>(), homes = Homes()
  for place in places(cards).reversed() {
    invariant is_index(unpaired, cards)

    proposal = proposal_at(cards, place)
    unpaired.get_or_insert(wording(proposal.proposer, proposal.description), []).push(place)
  }

  for source in places(file).sorted_by(it => unticked.has(it)) {
    invariant is_index(unpaired, cards) and leads_to_twins(homes, cards, file, who)

    proposal = proposal_at(file, source)
    if edit unpaired.get(wording(who[proposal.proposer], proposal.description)) is some(fitting)
        and fitting.pop() is some(home) {
      homes[source] = home
    }
  }

  homes
}

pub spec fn is_fresh(card: Card) -> Bool {
  card.proposals is [it]
    and it.progress != :published
    and it.confirmed_by == []
    and it.differs_for == []
}

// Gives each of these descriptions a card of its own, which has no answers or notes yet.
pub fn add_cards(
  edit cards: Cards,
  edit next_id: Int,
  edit homes: Homes,
  file: Cards,
  who: Pairing,
  sources: [Place],
) {
  proved require every id, _ in cards { Int(id) < next_id }
  proved require leads_to_twins(homes, cards, file, who)
  claim leads_to_twins(homes, cards, file, who)
  claim every id, card in old cards { cards.get(id) == card }
  claim every id, card in cards { (old cards).has(id) or is_fresh(card) }

  for source in sources {
    invariant every id, _ in cards { Int(id) < next_id }

    (id, theirs) = (CardId(next_id), proposal_at(file, source))
    progress: Progress = if theirs.progress == :published { :discussed } else { theirs.progress }
    proposal = Proposal {
      proposer: who[theirs.proposer],
      description: theirs.description,
      progress,
    }

    cards[id] = Card { id, proposals: [proposal] }
    homes[source] = Place { card: id, position: 0 }
    next_id += 1
  }
}

// Returns the cards here that have one of the descriptions of a card in the file.
pub fn homes_of(homes: Homes, card: Card) -> List<CardId> {
  var found = Set<CardId>()
  for position in 0..card.proposals.size {
    if homes.get(Place { card: card.id, position }) is some(home) { found.add(home.card) }
  }

  found.into_list()
}

// Returns the pairs of cards here that the file keeps apart, and of which either wasn't here
// before.
pub fn newly_apart(
  before: Cards,
  file: Cards,
  homes: Homes,
  kept_apart: [(CardId, CardId)],
) -> List<(CardId, CardId)> {
  var found = Set<(CardId, CardId)>()
  for (first_id, second_id) in kept_apart {
    // A pair stays on the list after one of its cards has been withdrawn.
    first = file.get(first_id) else continue
    second = file.get(second_id) else continue
    for one in homes_of(homes, first) {
      for other in homes_of(homes, second) {
        if not (before.has(one) and before.has(other)) { found.add((one, other)) }
      }
    }
  }

  found.into_list()
}
