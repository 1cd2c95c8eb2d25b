// A card is one sign. It begins as one proposal, and holds several once duplicates are merged.
import json { Json }
import ./description { Description }
import ./people { PersonId }

pub type CardId = distinct Int

pub type Answer = confirms | differs

// How far the editors have taken a description. It only counts while some region confirms the sign.
pub type Progress = undiscussed | discussed | published

pub data Proposal {
  proposer: PersonId,
  description: Description,
  confirmed_by: List<PersonId> = [],
  differs_for: List<PersonId> = [],
  // Each description has its own, so that none gains another's by being merged with it.
  progress: Progress = :undiscussed,
}

pub Proposal is Json

fn Proposal.without(self, person: PersonId) -> Proposal {
  Proposal {
    ..self,
    confirmed_by: @confirmed_by.filter(other => other != person),
    differs_for: @differs_for.filter(other => other != person),
  }
}

// A proposer has no say on their own description, though a join can leave them confirming it.
pub fn Proposal.was_answered_by(self, person: PersonId) -> Bool {
  @proposer != person and (@confirmed_by.has(person) or @differs_for.has(person))
}

pub type Proposals = List<Proposal> where it.size >= 1

pub type NoteKind = comment | open_question | settled_question
pub data Note { author: PersonId, text: Text, kind: NoteKind }

pub data Card { key id: CardId, proposals: Proposals, notes: List<Note> = [] }
pub Card is Json

// Earlier versions of the page kept progress only for a whole card, so a saved card has that too.
data SavedCard {
  id: CardId,
  proposals: Proposals,
  notes: List<Note> = [],
  progress: Progress = :undiscussed,
}

pub SavedCard is Json

pub Card is StandIn {
  fn stand_in(self) -> SavedCard {
    SavedCard { id: @id, proposals: @proposals, notes: @notes, progress: @progress() }
  }

  fn from_stand_in(take saved: SavedCard) -> Card? {
    SavedCard { id, proposals, notes, progress } = take saved
    var card = Card { id, proposals, notes }
    card.set_progress(progress)
    card
  }
}

pub proof fn a_saved_card_opens(card: Card) { claim Card.from_stand_in(card.stand_in()) == card }

// This is the wording that the card shows.
pub fn Card.description(self) -> read Description { @proposals[0].description }

// A card has come as far as the furthest of its descriptions.
pub fn Card.progress(self) -> Progress {
  claim any proposal in @proposals { proposal.progress == result }
  claim every proposal in @proposals { Int(proposal.progress) <= Int(result) }

  if @proposals.any(proposal => proposal.progress == :published) { return :published }
  if @proposals.any(proposal => proposal.progress == :discussed) { return :discussed }
  :undiscussed
}

// A step forward takes every description along. Any other leaves those that are behind where they
// are.
pub fn Card.set_progress(edit self, to: Progress) {
  claim @progress() == to
  claim changes_only_progress(old self, self)
  claim every at, was in old @proposals {
    is_left_behind = Int(was.progress) <= Int(to) <= Int(old @progress())
    @proposals[at].progress == if is_left_behind { was.progress } else { to }
  }

  is_forward = Int(to) > Int(@progress())
  for edit proposal in @proposals {
    if is_forward or Int(proposal.progress) > Int(to) { proposal.progress = to }
  }
}

pub spec fn changes_only_progress(before: Card, after: Card) -> Bool {
  after == Card { ..before, proposals: after.proposals }
    and after.proposals.size == before.proposals.size
    and (every at, was in before.proposals {
      after.proposals[at] == Proposal { ..was, progress: after.proposals[at].progress }
    })
}

pub fn Card.was_proposed_by(self, person: PersonId) -> Bool {
  @proposals.any(proposal => proposal.proposer == person)
}

pub fn Card.was_confirmed_by(self, person: PersonId) -> Bool {
  @proposals.any(proposal => proposal.confirmed_by.has(person))
}

pub fn Card.differs_for(self, person: PersonId) -> Bool {
  @proposals.any(proposal => proposal.differs_for.has(person))
}

pub fn Card.answer_of(self, person: PersonId) -> Answer? {
  if @was_confirmed_by(person) { return :confirms }
  if @differs_for(person) { return :differs }
  none
}

// Whether the card can't be reworded or withdrawn. That's so while anyone but its proposer confirms
// it, since a change would put words in their mouths. It's also so of any merged card, even one
// that nobody has confirmed, since the other descriptions are there for reading like the first.
pub fn Card.is_locked(self) -> Bool {
  @proposals.size > 1 or @proposals[0].confirmed_by.any(id => id != @proposals[0].proposer)
}

pub fn Card.is_used_by(self, person: PersonId) -> Bool {
  @was_proposed_by(person) or @was_confirmed_by(person)
}

pub fn Card.involves(self, person: PersonId) -> Bool {
  @is_used_by(person) or @differs_for(person) or @notes.any(note => note.author == person)
}

pub fn Card.open_questions(self) -> Int {
  claim result >= 0 and (result == 0) == (every note in @notes { note.kind != :open_question })

  @notes.count(note => note.kind == :open_question)
}

pub fn Card.lets_settle(self, person: PersonId, question: Note) -> Bool {
  question.author == person or not @was_proposed_by(person)
}

// Whether a card is as it was, down to each description's answers, apart from one person's.
pub spec fn changes_only_answer_of(before: Card, after: Card, person: PersonId) -> Bool {
  after == Card { ..before, proposals: after.proposals }
    and after.proposals.size == before.proposals.size
    and (every at, was in before.proposals { is_same_for_others(was, after.proposals[at], person) })
}

spec fn is_same_for_others(was: Proposal, now: Proposal, person: PersonId) -> Bool {
  now == Proposal { ..was, confirmed_by: now.confirmed_by, differs_for: now.differs_for }
    and (every other: PersonId {
      if other != person {
        now.confirmed_by.has(other) == was.confirmed_by.has(other)
          and now.differs_for.has(other) == was.differs_for.has(other)
      }
    })
}

// Replaces a person's answer by one to the description at a position. None takes it back.
pub fn Card.set_answer(edit self, person: PersonId, answer: Answer?, position: Int) {
  require 0 <= position < @proposals.size
  claim changes_only_answer_of(old self, self, person)
  claim @answer_of(person) == answer
  claim if old @answer_of(person) == answer {
    self == old self
  } else {
    every at, now in @proposals {
      now.confirmed_by.has(person) == (at == position and answer == :confirms)
        and now.differs_for.has(person) == (at == position and answer == :differs)
    }
  }

  if @answer_of(person) == answer { return }
  @proposals = @proposals.map(proposal => proposal.without(person))
  if answer == :confirms { @proposals[position].confirmed_by.push(person) }
  if answer == :differs { @proposals[position].differs_for.push(person) }
}

// Nothing is added up or thrown away in a merge. The proposals are only put on one card.
pub fn Card.merged_with(self, other: Card) -> Card {
  claim result.id == @id and result.proposals == @proposals + other.proposals

  // No note is lost or invented, and nobody is shown saying something more often than they did.
  claim every note: Note {
    result.notes.has(note) == (@notes.has(note) or other.notes.has(note))
  }

  claim every note: Note {
    result.notes.count(it => it == note)
      <= max(@notes.count(it => it == note), other.notes.count(it => it == note))
  }

  // Two cards that were separated both have the discussion that they'd had.
  notes = @notes + other.notes.filter(note => not @notes.has(note))
  Card { id: @id, proposals: @proposals + other.proposals, notes }
}

// Whether a card is as it was, except that all that one entry did on it is now another's.
pub spec fn is_handed_over(before: Card, after: Card, going: PersonId, staying: PersonId) -> Bool {
  after.id == before.id
    and after.proposals.size == before.proposals.size
    and after.notes.size == before.notes.size
    and (every at, was in before.proposals {
      now = after.proposals[at]
      now.description == was.description
        and now.progress == was.progress
        and now.proposer == (if was.proposer == going { staying } else { was.proposer })
        and is_passed_on(was.confirmed_by, now.confirmed_by, going, staying)
        and is_passed_on(was.differs_for, now.differs_for, going, staying)
    })
    and (every at, was in before.notes {
      after.notes[at] == if was.author == going { Note { ..was, author: staying } } else { was }
    })
}

spec fn is_passed_on(was: [PersonId], now: [PersonId], going: PersonId, staying: PersonId) -> Bool {
  not now.has(going)
    and now.has(staying) == (was.has(staying) or was.has(going))
    and (every other: PersonId {
      other == going or other == staying or now.has(other) == was.has(other)
    })
}

pub fn Card.handed_over(self, going: PersonId, staying: PersonId) -> Card {
  require going != staying
  claim is_handed_over(self, result, going, staying)

  Card {
    id: @id,
    proposals: @proposals.map(it => Proposal {
      ..it,
      proposer: heir(it.proposer, going, staying),
      confirmed_by: passed_on(it.confirmed_by, going, staying),
      differs_for: passed_on(it.differs_for, going, staying),
    }),
    notes: @notes.map(it => Note { ..it, author: heir(it.author, going, staying) }),
  }
}

fn heir(person: PersonId, going: PersonId, staying: PersonId) -> PersonId {
  if person == going { staying } else { person }
}

// An answer that both entries gave becomes one.
fn passed_on(people: [PersonId], going: PersonId, staying: PersonId) -> List<PersonId> {
  if people.has(staying) { return people.filter(id => id != going) }
  people.map(id => heir(id, going, staying))
}
