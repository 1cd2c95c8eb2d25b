// What joining one entry to another would do, for the page to say before it's done.
import ./board { Board }
import ./card { CardId }
import ./people { PersonId, Region }
import ./tally

pub data JoinPreview {
  // The work that moves.
  proposals: Int,
  answers: Int,
  notes: Int,
  // The cards that have one confirmation fewer afterwards.
  recounted: List<CardId>,
  // Those of them that are then no longer confirmed in the region of the entry that stays.
  unconfirmed: List<CardId>,
}

// Returns none if the join is refused.
pub fn of(board: Board, going: PersonId, staying: PersonId) -> JoinPreview? {
  claim (result is none) == (board.join_obstacle(going, staying) is not none)

  var after = copy board
  after.join_people(going, staying) catch _ { return none }
  region = board.community.people[staying].region
  recounted = board.cards.keys().filter(id => count(after, id, region) < count(board, id, region))
  required = board.community.required
  cards = board.cards.values()
  JoinPreview {
    proposals: cards.sum(card => card.proposals.count(it => it.proposer == going)),
    answers: cards.sum(card => card.proposals.count(it => it.was_answered_by(going))),
    notes: cards.sum(card => card.notes.count(it => it.author == going)),
    unconfirmed: recounted.filter(
      id => count(after, id, region) < required <= count(board, id, region)
    ),
    recounted,
  }
}

fn count(board: Board, id: CardId, region: Region) -> Int {
  tally.supporters(board.community, board.cards[id], region).size
}
