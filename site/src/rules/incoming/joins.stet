// Deals with the joins that just one of two copies has made.
import ../board { Board }
import ../card { Card, CardId }
import ../people { PersonId, name_key }
import ../refusal { Refusal }
import ./contributors { Pairing }

// Returns the file's people whose names were joined away here, and who has their work now.
pub fn heirs(here: Board, file: Board) -> Pairing {
  claim every id, _ in result { file.community.people.has(id) }
  claim every id, person in file.community.people {
    result.get(id) == here.former_names.get(name_key(person.name))
  }

  var found = Pairing()
  for id, person in file.community.people {
    invariant every done, _ in found { file.community.people.has(done) and not _rest.has(done) }
    invariant every done, it in file.community.people {
      _rest.has(done) or found.get(done) == here.former_names.get(name_key(it.name))
    }

    if here.former_names.get(name_key(person.name)) is some(heir) { found[id] = heir }
  }

  found
}

// Returns who the file's people are here, leaving out the newcomers.
pub fn pair_up(here: Board, file: Board, chosen: Pairing) -> Pairing {
  spec named = contributors.pair_up(here.community, file.community, chosen)

  claim every id: PersonId {
    result.get(id)
      == if heirs(here, file).get(id) is some(heir) { some(heir) } else { named.get(id) }
  }

  joined = heirs(here, file)
  var pairing = contributors.pair_up(here.community, file.community, chosen)
  for id, heir in joined {
    invariant every it: PersonId {
      pairing.get(it)
        == if joined.has(it) and not _rest.has(it) { joined.get(it) } else { named.get(it) }
    }

    pairing[id] = heir
  }

  pairing
}

// Whether a name is an entry's own, or one that was joined to it.
spec fn goes_by(board: Board, id: PersonId, name: Str) -> Bool {
  board.former_names.get(name_key(name)) == id
    or (board.community.people.get(id) is some(it) and name_key(it.name) == name_key(name))
}

// Whether the file has joined away a name that's listed here, to someone who is another entry here.
pub spec fn has_joined_two_of(file: Board, here: Board, chosen: Pairing) -> Bool {
  any first, one in here.community.people {
    any second, other in here.community.people {
      first != second
        and file.former_names.get(name_key(one.name)) is some(entry)
        and (goes_by(file, entry, other.name)
          or goes_by(here, second, file.community.people[entry].name)
          or pair_up(here, file, chosen).get(entry) == second)
    }
  }
}

// Returns the pairs of entries here that the file has as one person, with a name that it has joined
// away first.
pub fn still_apart(here: Board, file: Board, chosen: Pairing) -> List<(PersonId, PersonId)> {
  claim result.is_empty() == not has_joined_two_of(file, here, chosen)

  pairing = pair_up(here, file, chosen)
  var found = List<(PersonId, PersonId)>()
  for going, person in here.community.people {
    entry = file.former_names.get(name_key(person.name)) else continue
    file_name = name_key(file.community.people[entry].name)
    for staying, other in here.community.people {
      name = name_key(other.name)
      is_same = name == file_name
        or file.former_names.get(name) == entry
        or here.former_names.get(file_name) == staying
        or pairing.get(entry) == staying
      if is_same and going != staying and not found.has((staying, going)) {
        found.push((going, staying))
      }
    }
  }

  found
}

// Why one of the file's people can't be joined there to their heir, and the file's cards that are
// in the way.
pub data Obstacle { going: PersonId, heir: PersonId, refusal: Refusal, cards: List<CardId> }

// Whether making this board's joins in the file would take an answer to another region, or give one
// person opposite answers.
pub spec fn is_blocked(here: Board, file: Board, chosen: Pairing) -> Bool {
  (joined, pairing) = (heirs(here, file), pair_up(here, file, chosen))
  any going, _ in joined {
    takes_answer_elsewhere(here, file, joined, going) or disagrees_with_self(file, pairing, going)
  }
}

// An answer to a description of their own doesn't count, under whichever of their names from that
// region they proposed it.
spec fn takes_answer_elsewhere(here: Board, file: Board, joined: Pairing, going: PersonId) -> Bool {
  joined.get(going) is some(heir)
    and file.community.people.get(going) is some(person)
    and not here.community.is_from(heir, person.region)
    and (any _, card in file.cards {
      any it in card.proposals {
        (it.confirmed_by.has(going) or it.differs_for.has(going))
          and not (joined.get(it.proposer) == heir
            and file.community.is_from(it.proposer, person.region))
      }
    })
}

spec fn disagrees_with_self(file: Board, pairing: Pairing, going: PersonId) -> Bool {
  any other, partner in pairing {
    other != going
      and pairing.get(going) == partner
      and (any _, card in file.cards { board.disagree(card, going, other) })
  }
}

// Returns what would stop this board's joins from being made in the file.
pub fn obstacles(here: Board, file: Board, chosen: Pairing) -> List<Obstacle> {
  claim result.is_empty() == not is_blocked(here, file, chosen)

  (joined, pairing) = (heirs(here, file), pair_up(here, file, chosen))
  var found = List<Obstacle>()
  for going, heir in joined {
    invariant found.is_empty() == (every done, _ in joined {
      _rest.has(done)
        or not (takes_answer_elsewhere(here, file, joined, done)
          or disagrees_with_self(file, pairing, done))
    })

    answered = answered_elsewhere(here, file, joined, going)
    disputed = disputed_cards(file, pairing, going)
    if not answered.is_empty() {
      found.push(Obstacle { going, heir, refusal: :answered_elsewhere, cards: answered })
    } else if not disputed.is_empty() {
      found.push(Obstacle { going, heir, refusal: :opposite_answers, cards: disputed })
    }
  }

  found
}

fn answered_elsewhere(here: Board, file: Board, joined: Pairing, going: PersonId) -> List<CardId> {
  claim result.is_empty() == not takes_answer_elsewhere(here, file, joined, going)

  (heir, region) = (joined[going], file.community.people[going].region)
  if here.community.is_from(heir, region) { return [] }
  file.cards.keys().filter(id => file.cards[id].proposals.any(it => {
    it.was_answered_by(going)
      and not (joined.get(it.proposer) == heir and file.community.is_from(it.proposer, region))
  }))
}

fn disputed_cards(file: Board, pairing: Pairing, going: PersonId) -> List<CardId> {
  claim result.is_empty() == not disagrees_with_self(file, pairing, going)

  other_names = pairing.keys().filter(other => other != going and pairing[other] == pairing[going])
  prove every other: PersonId {
    other_names.has(other)
      == (other != going and pairing.get(other) is some(partner) and pairing.get(going) == partner)
  }

  file.cards.keys().filter(id => is_disputed_with(file.cards[id], going, other_names))
}

fn is_disputed_with(card: Card, going: PersonId, others: [PersonId]) -> Bool {
  claim result == (any other in others { board.disagree(card, going, other) })

  others.any(other => board.is_disputed(card, going, other))
}
