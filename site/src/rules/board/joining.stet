// Joining two entries in the list of contributors that turn out to be one person.
part of board

spec fn objects_to_use(card: Card, objector: PersonId, user: PersonId) -> Bool {
  (any it in card.proposals { it.differs_for.has(objector) })
    and (any it in card.proposals { it.proposer == user or it.confirmed_by.has(user) })
}

pub spec fn disagree(card: Card, first: PersonId, second: PersonId) -> Bool {
  objects_to_use(card, first, second) or objects_to_use(card, second, first)
}

spec fn has_answered_another(card: Card, person: PersonId) -> Bool {
  any it in card.proposals {
    it.proposer != person and (it.confirmed_by.has(person) or it.differs_for.has(person))
  }
}

// Returns the cards that one entry uses, and to which the other has said "Not this way".
pub fn Board.disputed_cards(self, going: PersonId, staying: PersonId) -> List<CardId> {
  claim every id: CardId {
    result.has(id) == (@cards.get(id) is some(card) and disagree(card, going, staying))
  }

  @cards.keys().filter(id => is_disputed(@cards[id], going, staying))
}

pub fn is_disputed(card: Card, first: PersonId, second: PersonId) -> Bool {
  (card.is_used_by(first) and card.differs_for(second))
    or (card.is_used_by(second) and card.differs_for(first))
}

// Says why one entry can't be joined to another, or returns none if it can.
pub fn Board.join_obstacle(self, going: PersonId, staying: PersonId) -> Refusal? {
  from = @community.people.get(going) else return :not_two_entries
  to = @community.people.get(staying) else return :not_two_entries
  if going == staying { return :not_two_entries }
  if from.region != to.region
      and @cards.any((_, card) => card.proposals.any(it => it.was_answered_by(going))) {
    return :answered_elsewhere
  }

  if @cards.any((_, card) => is_disputed(card, going, staying)) { return :opposite_answers }
  none
}

pub fn Board.join_people(edit self, going: PersonId, staying: PersonId) {
  // A join is refused just if it would take an answer to another region, or the two disagree.
  claim succeeds
    == (going != staying
      and old @community.people.get(going) is some(from)
      and old @community.people.get(staying) is some(to)
      and (every _, card in old @cards {
        not disagree(card, going, staying)
          and (from.region == to.region or not has_answered_another(card, going))
      }))

  // One entry leaves the list, and the rest keep their names and their order.
  claim if succeeds {
    @community.people.keys() == (old @community.people).keys().filter(id => id != going)
      and (every id, person in @community.people { old @community.people.get(id) == person })
  }

  // The name that goes is remembered, and so are those that had been joined to it.
  claim every key: Text {
    if succeeds {
      was = old @former_names.get(key)
      is_going = key == name_key((old @community.people)[going].name) or was == going
      @former_names.get(key) == if is_going { some(staying) } else { was }
    }
  }

  // No description or note is lost or reworded, and nobody else's work changes.
  claim every id, card in old @cards {
    if succeeds {
      @cards.get(id) is some(now) and is_handed_over(card, now, going, staying)
    }
  }

  // No region gains a confirmation, and one is lost only where the two entries overlap.
  claim every id, card in old @cards {
    every region: Region {
      if succeeds {
        counts_fairly(old @community, card, @community, @cards[id], going, staying, region)
      }
    }
  }

  if @join_obstacle(going, staying) is some(refusal) { fail refusal }
  for _, edit card in @cards { card = card.handed_over(going, staying) }
  for _, edit heir in @former_names {
    if heir == going { heir = staying }
  }

  @former_names[name_key(@community.people[going].name)] = staying
  @community.people.retain((id, _) => id != going)
  prove every id, card in old @cards { names_only_members(@community, @cards[id]) } by {
    joining_names_no_stranger(old @community, card, @community, @cards[id], going, staying)
  }

  prove every id, card in old @cards {
    every region: Region {
      counts_fairly(old @community, card, @community, @cards[id], going, staying, region)
    }
  } by {
    joining_counts_fairly(old @community, card, @community, @cards[id], going, staying, region)
  }
}

proof fn joining_names_no_stranger(
  before: Community,
  was: Card,
  after: Community,
  now: Card,
  going: PersonId,
  staying: PersonId,
) {
  require names_only_members(before, was) and is_handed_over(was, now, going, staying)
  require after.people.has(staying)
    and (every id, _ in before.people { id == going or after.people.has(id) })
  claim names_only_members(after, now)
}

// Whether a region's count is as it was. It can be one less only in the region of the entry that
// stays, on a card that both entries use.
spec fn counts_fairly(
  before: Community,
  was: Card,
  after: Community,
  now: Card,
  going: PersonId,
  staying: PersonId,
  region: Region,
) -> Bool {
  lost = tally.supporters(before, was, region).size - tally.supporters(after, now, region).size
  lost == 0
    or (lost == 1
      and before.is_from(staying, region)
      and was.is_used_by(going)
      and was.is_used_by(staying))
}

proof fn joining_counts_fairly(
  before: Community,
  was: Card,
  after: Community,
  now: Card,
  going: PersonId,
  staying: PersonId,
  region: Region,
) {
  require going != staying and is_handed_over(was, now, going, staying)
  require every id: PersonId {
    after.people.get(id) == if id == going { none } else { before.people.get(id) }
  }

  require before.people.has(going) and before.people.has(staying)
  require before.people[going].region == before.people[staying].region
    or not has_answered_another(was, going)
  claim counts_fairly(before, was, after, now, going, staying, region)

  spec counted = tally.supporters(before, was, region)
  spec left = tally.supporters(after, now, region)
  prove every id: PersonId {
    id == going
      or id == staying
      or (now.was_confirmed_by(id) == was.was_confirmed_by(id)
        and now.was_proposed_by(id) == was.was_proposed_by(id))
  }

  prove now.was_confirmed_by(staying)
    == (was.was_confirmed_by(going) or was.was_confirmed_by(staying))
  prove now.was_proposed_by(staying) == (was.was_proposed_by(going) or was.was_proposed_by(staying))
  prove every id: PersonId {
    id == going or id == staying or left.has(id) == counted.has(id)
  }

  prove not left.has(going)
  prove if left.has(staying) { counted.has(going) or counted.has(staying) }
  prove if counted.has(going) and counted.has(staying) { left.has(staying) }
  pigeonhole(
    left,
    id => if id == staying and not counted.has(staying) { going } else { id },
    counted,
  )
  if before.is_from(staying, region) and was.is_used_by(going) and was.is_used_by(staying) {
    pigeonhole(
      counted,
      id => if id == staying and not left.has(staying) { going } else { id },
      left + [going],
    )
  } else {
    pigeonhole(counted, id => if id == going { staying } else { id }, left)
  }
}
