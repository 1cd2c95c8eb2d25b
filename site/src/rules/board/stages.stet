// A card's way from proposed to published, and the discussion that it has on the way.
part of board

pub table Stage | label: Str {
  proposed      | "Proposed"
  confirmed     | "Confirmed"
  discussed     | "Discussed"
  published     | "Published"
}

// A card that loses its last region goes back to Proposed. It keeps its progress, and so returns to
// where it was once it's confirmed again.
pub fn Board.stage(self, card: Card) -> Stage {
  claim (result != :proposed) == (any region: Region {
    tally.supporters(@community, card, region).size >= @community.required
  })

  claim if result != :proposed {
    (result == :published) == (any it in card.proposals { it.progress == :published })
      and (result == :confirmed) == (every it in card.proposals { it.progress == :undiscussed })
  }

  if not Region.all.any(region => tally.is_confirmed_in(@community, card, region)) {
    return :proposed
  }

  match card.progress() {
    :undiscussed => :confirmed
    :discussed => :discussed
    :published => :published
  }
}

// This applies to every card at once, since no stage is stored.
pub fn Board.set_required(edit self, required: Required) {
  claim @community.required == required

  @community.required = required
}

fn Board.has_duplicate(self, card: Card) -> Bool {
  signature = @signature(card)
  @cards.any((id, other) => {
    id != card.id and @signature(other) == signature and not @are_kept_apart(id, card.id)
  })
}

// Whether a description is published, and on a card of its own would be confirmed somewhere, but
// not in this region.
spec fn holds_against(
  community: Community,
  id: CardId,
  proposal: Proposal,
  region: Region,
) -> Bool {
  alone = Card { id, proposals: [proposal] }
  proposal.progress == :published
    and (any other: Region { tally.is_confirmed_in(community, alone, other) })
    and not tally.is_confirmed_in(community, alone, region)
}

// Returns a card's first published description that only other regions than this one confirm, as
// it would be on a card of its own.
pub fn Board.holder(self, card: Card, region: Region) -> Card? {
  claim (result is none) == (every proposal in card.proposals {
    not holds_against(@community, card.id, proposal, region)
  })

  claim if result is some(alone) {
    any proposal in card.proposals {
      alone.proposals == [proposal] and holds_against(@community, card.id, proposal, region)
    }
  }

  for proposal in card.proposals {
    if proposal.progress != :published { continue }
    alone = Card { id: card.id, proposals: [proposal] }
    regions = tally.confirmed_regions(@community, alone)
    if not regions.is_empty() and not regions.has(region) { return alone }
  }

  none
}

// Says why a person can't move a card to a stage, or returns none if they can.
pub fn Board.move_obstacle(self, by: PersonId, card: Card, to: Stage) -> Refusal? {
  person = @community.people.get(by) else return :unknown_person
  from = @stage(card)
  if from == to { return none }
  if from == :proposed { return :not_confirmed }
  if to == :proposed { return :still_confirmed }
  if from == :published {
    if not tally.is_confirmed_in(@community, card, person.region) { return :not_local }
    return if @holder(card, person.region) is none { none } else { :held_elsewhere }
  }

  if to == :discussed and card.notes.is_empty() { return :no_discussion }
  if to != :published { return none }
  if from != :discussed { return :not_discussed }
  if card.open_questions() > 0 { return :open_question }
  if @has_duplicate(card) { return :has_duplicate }
  none
}

spec fn is_ready_to_publish(board: Board, card: Card) -> Bool {
  board.stage(card) == :discussed
    and (every note in card.notes { note.kind != :open_question })
    and (every id, other in board.cards {
      if id != card.id and board.signature(other) == board.signature(card) {
        board.are_kept_apart(id, card.id)
      }
    })
}

pub fn Board.move(edit self, by: PersonId, id: CardId, to: Stage) {
  // Publishing one variant does nothing to any other.
  claim keeps_others(old @cards, @cards, id)
  claim if succeeds { changes_only_progress(old @cards[id], @cards[id]) }
  claim if succeeds { @stage(@cards[id]) == to }

  // A card is published just when it's ready.
  claim if old @cards.get(id) is some(card)
      and to == :published
      and (old self).stage(card) != :published {
    succeeds == (old @community.people.has(by) and is_ready_to_publish(old self, card))
  }

  claim if old @cards.get(id) is some(card)
      and to == :discussed
      and (old self).stage(card) == :confirmed {
    succeeds == (old @community.people.has(by) and card.notes.size > 0)
  }

  // A description goes forward only with its card's step forward, and not when the card stays in
  // its column or goes back.
  claim if old @cards.get(id) is some(card) {
    every at, was in card.proposals {
      now = @cards[id].proposals[at].progress
      if Int(now) > Int(was.progress) {
        if now == :published {
          to == :published and is_ready_to_publish(old self, card)
        } else {
          to == :discussed and (old self).stage(card) == :confirmed and card.notes.size > 0
        }
      }
    }
  }

  // Nobody can unpublish a sign that's only confirmed in other regions than their own.
  claim if old @cards.get(id) is some(card) and (old self).stage(card) == :published {
    @cards[id].progress() == :published
      or (old @community.people.get(by) is some(person)
        and tally.is_confirmed_in(old @community, card, person.region))
  }

  // Nor can they take back a description that only other regions confirm, whatever it's merged
  // with.
  claim if old @cards.get(id) is some(card) and old @community.people.get(by) is some(person) {
    every at, was in card.proposals {
      if holds_against(old @community, id, was, person.region) {
        @cards[id].proposals[at].progress == :published
      }
    }
  }

  // Nothing else stops a contributor from unpublishing.
  claim if old @cards.get(id) is some(card)
      and (old self).stage(card) == :published
      and to is :confirmed | :discussed {
    succeeds
      == (old @community.people.get(by) is some(person)
        and tally.is_confirmed_in(old @community, card, person.region)
        and (every it in card.proposals {
          not holds_against(old @community, id, it, person.region)
        }))
  }

  var card = copy @card(id)
  if @move_obstacle(by, card, to) is some(refusal) { fail refusal }
  match to {
    :proposed => {}
    :confirmed => card.set_progress(:undiscussed)
    :discussed => card.set_progress(:discussed)
    :published => card.set_progress(:published)
  }

  proof tally.moving_changes_no_count(@community, @cards[id], card)
  @cards[id] = card
}

pub fn Board.add_note(edit self, author: PersonId, id: CardId, text: Str, is_question: Bool) {
  claim keeps_others(old @cards, @cards, id)
  claim if succeeds {
    @cards[id].notes.last() is some(added)
      and @cards[id].notes == old @cards[id].notes + [added]
      and added.author == author
      and (added.kind == :open_question) == is_question
  }

  @check_member(author)
  if unicode.trim(text).is_empty() { fail Refusal.blank_note }
  var card = copy @card(id)
  kind: NoteKind = if is_question { :open_question } else { :comment }
  card.notes.push(Note { author, text: unicode.trim(text), kind })
  @cards[id] = card
}

pub fn Board.settle_question(edit self, by: PersonId, id: CardId, position: Int) {
  claim keeps_others(old @cards, @cards, id)
  claim succeeds
    == (old @community.people.has(by)
      and old @cards.get(id) is some(card)
      and card.notes.get(position) is some(note)
      and note.kind == :open_question
      and (note.author == by or (every it in card.proposals { it.proposer != by })))

  // Whatever a proposer settles, what others have said about their sign stays as it was.
  claim every other, card in old @cards {
    if any it in card.proposals { it.proposer == by } {
      every at, note in card.notes { note.author == by or @cards[other].notes[at] == note }
    }
  }

  claim if old @cards.get(id) is some(card) and succeeds {
    card.notes[position].kind == :open_question
      and @cards[id].notes == card.notes.with_item_at(position, Note {
        ..card.notes[position],
        kind: :settled_question,
      })
  }

  @check_member(by)
  var card = copy @card(id)
  if card.notes.get(position)?.kind != :open_question { fail Refusal.unknown_note }
  if not card.lets_settle(by, card.notes[position]) { fail Refusal.not_asker }
  card.notes[position].kind = :settled_question
  @cards[id] = card
}
