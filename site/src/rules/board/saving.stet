// A board is saved as JSON. What's read back may have been edited by hand, so it's checked first.
part of board

data Saved {
  community: Community,
  glossary: Glossary,
  cards: Map<CardId, Card>,
  kept_apart: List<(CardId, CardId)>,
  former_names: Map<Text, PersonId> = Map(),
  next_id: Int,
}

pub Saved is Json

pub Board is Json

pub Board is StandIn {
  fn stand_in(self) -> Saved {
    Saved {
      community: @community,
      glossary: @glossary,
      cards: @cards,
      kept_apart: @kept_apart,
      former_names: @former_names,
      next_id: @next_id,
    }
  }

  rejection = "must keep the board's rules"

  fn from_stand_in(take saved: Saved) -> Board? {
    Saved { community, glossary, cards, kept_apart, former_names, next_id } = take saved
    if not has_distinct_names(community) { return none }
    if community.people.any((_, person) => former_names.has(name_key(person.name))) { return none }
    if former_names.any((_, heir) => not community.people.has(heir)) { return none }
    if community.people.any((id, _) => Int(id) >= next_id) { return none }
    if cards.any((id, card) => card.id != id or Int(id) >= next_id) { return none }
    if kept_apart.any(pair => Int(pair.0) >= next_id or Int(pair.1) >= next_id) { return none }
    if not cards.all((_, card) => names_only_members(community, card)) { return none }
    if not cards.all((_, card) => is_one_sign(glossary, card)) { return none }
    Board { community, glossary, cards, kept_apart, former_names, next_id }
  }
}

// No board gets this far by counting, but a file can start anywhere.
pub fn Board.has_ids_to_spare(self) -> Bool { @next_id <= Int.max_value() / 2 }

fn has_distinct_names(community: Community) -> Bool {
  claim result == (every id, person in community.people {
    every other_id, other in community.people {
      id == other_id or name_key(person.name) != name_key(other.name)
    }
  })

  var owners = Map<Text, PersonId>()
  for id, person in community.people {
    invariant every key, owner in owners {
      community.people.get(owner) is some(it) and name_key(it.name) == key
    }

    invariant every done, it in community.people {
      _rest.has(done) or owners.has(name_key(it.name))
    }

    owners[name_key(person.name)] = id
  }

  community.people.all((id, person) => owners.get(name_key(person.name)) == id)
}

// Those checks never refuse or alter a board that the page itself made.
pub proof fn a_saved_board_opens(board: Board) {
  claim Board.from_stand_in(board.stand_in()) is some(opened) and identical(opened, board)
}
