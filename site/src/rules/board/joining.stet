// Joining two entries in the list of contributors that turn out to be one person.
part of board

// Returns the cards that one entry uses, and to which the other has said "Not this way".
pub fn Board.disputed_cards(self, going: PersonId, staying: PersonId) -> List<CardId> {
  @cards.keys().filter(id => is_disputed(@cards[id], going, staying))
}

fn is_disputed(card: Card, first: PersonId, second: PersonId) -> Bool {
  (card.is_used_by(first) and card.differs_for(second))
    or (card.is_used_by(second) and card.differs_for(first))
}

// Says why one entry can't be joined to another, or returns none if it can.
pub fn Board.join_obstacle(self, going: PersonId, staying: PersonId) -> Refusal? {
  from = @community.people.get(going) else return :not_two_entries
  to = @community.people.get(staying) else return :not_two_entries
  if going == staying { return :not_two_entries }
  if from.region != to.region
      and @cards.any((_, card) => card.proposals.any(it => it.was_answered_by(going))) {
    return :answered_elsewhere
  }

  if @cards.any((_, card) => is_disputed(card, going, staying)) { return :opposite_answers }
  none
}

pub fn Board.join_people(edit self, going: PersonId, staying: PersonId) {
  if @join_obstacle(going, staying) is some(refusal) { fail refusal }
  for _, edit card in @cards { card = card.handed_over(going, staying) }
  @community.people.retain((id, _) => id != going)
}
