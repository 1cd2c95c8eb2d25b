// A card's way from proposed to published, and the discussion that it has on the way.
part of board

pub table Stage | label: Str {
  proposed      | "Proposed"
  confirmed     | "Confirmed"
  discussed     | "Discussed"
  published     | "Published"
}

// A card that loses its last region goes back to Proposed. It keeps its progress, and so returns to
// where it was once it's confirmed again.
pub fn Board.stage(self, card: Card) -> Stage {
  claim (result != :proposed) == (any region: Region {
    tally.supporters(@community, card, region).size >= @community.required
  })

  if not Region.all.any(region => tally.is_confirmed_in(@community, card, region)) {
    return :proposed
  }

  match card.progress() {
    :undiscussed => :confirmed
    :discussed => :discussed
    :published => :published
  }
}

fn Board.has_duplicate(self, card: Card) -> Bool {
  signature = @signature(card)
  @cards.any((id, other) => {
    id != card.id and @signature(other) == signature and not @are_kept_apart(id, card.id)
  })
}

// Says why a person can't move a card to a stage, or returns none if they can.
pub fn Board.move_obstacle(self, by: PersonId, card: Card, to: Stage) -> Refusal? {
  person = @community.people.get(by) else return :unknown_person
  from = @stage(card)
  if from == to { return none }
  if from == :proposed { return :not_confirmed }
  if to == :proposed { return :still_confirmed }
  if from == :published {
    return if tally.is_confirmed_in(@community, card, person.region) { none } else { :not_local }
  }

  if to == :discussed and card.notes.is_empty() { return :no_discussion }
  if to != :published { return none }
  if from != :discussed { return :not_discussed }
  if card.open_questions() > 0 { return :open_question }
  if @has_duplicate(card) { return :has_duplicate }
  none
}

pub fn Board.move(edit self, by: PersonId, id: CardId, to: Stage) {
  // Publishing one variant does nothing to any other.
  claim keeps_others(old @cards, @cards, id)
  claim if succeeds { changes_only_progress(old @cards[id], @cards[id]) }
  claim if old @cards.get(id) is some(card) and succeeds {
    if to == :published and (old self).stage(card) != :published {
      (old self).stage(card) == :discussed
        and (every note in card.notes { note.kind != :open_question })
    }
  }

  // Nobody can unpublish a sign that's only confirmed in other regions than their own.
  claim if old @cards.get(id) is some(card) and (old self).stage(card) == :published {
    @cards[id].progress() == :published
      or (old @community.people.get(by) is some(person)
        and tally.is_confirmed_in(old @community, card, person.region))
  }

  var card = copy @card(id)
  if @move_obstacle(by, card, to) is some(refusal) { fail refusal }
  match to {
    :proposed => {}
    :confirmed => card.set_progress(:undiscussed)
    :discussed => card.set_progress(:discussed)
    :published => card.set_progress(:published)
  }

  @cards[id] = card
}

pub fn Board.add_note(edit self, author: PersonId, id: CardId, text: Str, is_question: Bool) {
  @check_member(author)
  if unicode.trim(text).is_empty() { fail Refusal.blank_note }
  var card = copy @card(id)
  kind: NoteKind = if is_question { :open_question } else { :comment }
  card.notes.push(Note { author, text: unicode.trim(text), kind })
  @cards[id] = card
}

pub fn Board.settle_question(edit self, id: CardId, position: Int) {
  var card = copy @card(id)
  if card.notes.get(position)?.kind != :open_question { fail Refusal.unknown_note }
  card.notes[position].kind = :settled_question
  @cards[id] = card
}
