// A board is saved as JSON. What's read back may have been edited by hand, so it's checked first.
part of board

data Saved {
  community: Community,
  glossary: Glossary,
  cards: Map<CardId, Card>,
  kept_apart: List<(CardId, CardId)>,
  next_id: Int,
}

pub Saved is Json

pub Board is Json

pub Board is StandIn {
  fn stand_in(self) -> Saved {
    Saved {
      community: @community,
      glossary: @glossary,
      cards: @cards,
      kept_apart: @kept_apart,
      next_id: @next_id,
    }
  }

  rejection = "must keep the board's rules"

  fn from_stand_in(take saved: Saved) -> Board? {
    Saved { community, glossary, cards, kept_apart, next_id } = take saved
    names = Set.of(community.people.map((_, person) => name_key(person.name)))
    if names.size != community.people.size { return none }
    if community.people.any((id, _) => Int(id) >= next_id) { return none }
    if cards.any((id, card) => card.id != id or Int(id) >= next_id) { return none }
    if not cards.all((_, card) => names_only_members(community, card)) { return none }
    if not cards.all((_, card) => is_one_sign(glossary, card)) { return none }
    Board { community, glossary, cards, kept_apart, next_id }
  }
}
