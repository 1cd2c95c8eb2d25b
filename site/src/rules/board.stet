// The whole board. Other modules can read it, but can change it only by the methods in its parts,
// so the claims below hold whatever the page does.
import json { Json }
import unicode
import ./card {
  Answer, Card, CardId, Note, NoteKind, Proposal, changes_only_answer_of, changes_only_progress,
  is_handed_over,
}
import ./description { Description, Part }
import ./glossary { Glossary, NewWord }
import ./incoming/answers { FileAnswer, Verdict }
import ./incoming/contributors { Matches, Pairing }
import ./incoming/descriptions { Cards, Homes, Place }
import ./incoming/file_refusal
import ./incoming/notes as file_notes
import ./likeness
import ./people { Community, Person, PersonId, Region, Required, name_key }
import ./refusal { Refusal }
import ./tally

part board/bringing_in, board/joining, board/members, board/merging
part board/proposals, board/saving, board/stages

pub type Board {
  pub readonly community: Community = Community {},
  pub readonly glossary: Glossary = glossary.starter(),
  pub readonly cards: Map<CardId, Card> = Map(),
  // Pairs of cards that read alike, but which the editors say are different signs.
  kept_apart: List<(CardId, CardId)> = [],
  // Each name that was joined away, as names are compared, and the entry that now has its work.
  pub readonly former_names: Map<Text, PersonId> = Map(),
  next_id: Int = 1,
}
  claim every id, card in @cards { card.id == id and Int(id) < @next_id }
  claim every id, _ in @community.people { Int(id) < @next_id }
  claim every pair in @kept_apart { Int(pair.0) < @next_id and Int(pair.1) < @next_id }
  // Nobody is on the list twice under one name.
  claim every id, person in @community.people {
    every other_id, other in @community.people {
      id == other_id or name_key(person.name) != name_key(other.name)
    }
  }
  // A name is either on the list or remembered, and its work is with someone who's on the list.
  claim every _, person in @community.people { not @former_names.has(name_key(person.name)) }
  claim every _, heir in @former_names { @community.people.has(heir) }
  // Only these four, which claim just how, make the board remember a name or forget one.
  claim every pub method except [join_people, add_person, rename_person, remove_person] {
    @former_names == old @former_names
  }
  // Only contributors have proposed, answered or commented, so a newcomer inherits nothing.
  claim every _, card in @cards { names_only_members(@community, card) }
  // Two variants never share a card, so one can never stand in for the other.
  claim every _, card in @cards {
    every at in 1..card.proposals.size {
      likeness.signature(@glossary, card.proposals[at].description)
        == likeness.signature(@glossary, card.proposals[0].description)
    }
  }
  // No description is ever removed or reworded, except by its own proposer.
  claim every pub method except [correct, withdraw] { keeps_descriptions(old @cards, @cards) }
  // Other changes leave every card its descriptions, with their proposers, answers and progress.
  // Each of these eight claims just what it does to them.
  claim every pub method except [
    answer,
    move,
    merge,
    separate,
    correct,
    withdraw,
    bring_in,
    join_people,
  ] {
    every id, card in old @cards { @cards.get(id)?.proposals == card.proposals }
  }
  // No card appears but by a proposal, a separation or a file that's brought in.
  claim every pub method except [propose, separate, bring_in] {
    every id, _ in @cards { (old @cards).has(id) }
  }
  // Nobody is ever shown as confirming words that they didn't confirm themselves, under one
  // name or another.
  claim every pub method except [answer, bring_in, join_people] {
    invents_no_confirmation(old @cards, @cards)
  }
  // Only a move takes a description forward, so there's no way round what a move needs. One that's
  // brought in from a file can come as far as Discussed, and one that a join gives another proposer
  // keeps its progress.
  claim every pub method except [move, bring_in, join_people] {
    invents_no_progress(old @cards, @cards)
  }
  // Nor can an open question be lost on the way. These five claim what they do to a discussion.
  claim every pub method except [add_note, settle_question, merge, bring_in, join_people] {
    every id, card in old @cards {
      if @cards.get(id) is some(now) { now.notes == card.notes }
    }
  }
  // Two cards stay apart until the editors reconsider.
  claim every pub method except [set_apart] {
    every pair in old @kept_apart {
      if @cards.has(pair.0) and @cards.has(pair.1) { @kept_apart.has(pair) }
    }
  }
  claim every pub method except [set_required] { @community.required == old @community.required }
  // A change that's refused leaves the board as it was.
  claim every pub method {
    if fails { identical(self, old self) }
  }
  // Nobody can carry their confirmations to another region.
  claim every pub method {
    every id, person in old @community.people {
      if @community.people.get(id) is some(now) { now.region == person.region }
    }
  }

fn names_only_members(community: Community, card: Card) -> Bool {
  card.notes.all(note => community.people.has(note.author)) and card.proposals.all(proposal => {
    community.people.has(proposal.proposer)
      and proposal.confirmed_by.all(id => community.people.has(id))
      and proposal.differs_for.all(id => community.people.has(id))
  })
}

fn is_one_sign(glossary: Glossary, card: Card) -> Bool {
  card.proposals[1..].all(merged => {
    likeness.signature(glossary, merged.description)
      == likeness.signature(glossary, card.description())
  })
}

pub spec fn keeps_descriptions(before: Map<CardId, Card>, after: Map<CardId, Card>) -> Bool {
  every _, card in before {
    every proposal in card.proposals {
      any _, now in after { holds(now, proposal.description) }
    }
  }
}

spec fn holds(card: Card, description: Description) -> Bool {
  any proposal in card.proposals { proposal.description == description }
}

pub spec fn invents_no_confirmation(before: Map<CardId, Card>, after: Map<CardId, Card>) -> Bool {
  every _, card in after {
    every now in card.proposals {
      now.confirmed_by == [] or (any _, source in before { has_confirmations_of(source, now) })
    }
  }
}

spec fn has_confirmations_of(card: Card, now: Proposal) -> Bool {
  any was in card.proposals {
    was.confirmed_by == now.confirmed_by and is_same_wording(was, now)
  }
}

pub spec fn invents_no_progress(before: Map<CardId, Card>, after: Map<CardId, Card>) -> Bool {
  every _, card in after {
    every now in card.proposals {
      now.progress == :undiscussed or (any _, source in before { has_progress_of(source, now) })
    }
  }
}

spec fn has_progress_of(card: Card, now: Proposal) -> Bool {
  any was in card.proposals { was.progress == now.progress and is_same_wording(was, now) }
}

// Whether one person proposed both, with the same meaning and the same four parts, word for word.
spec fn is_same_wording(was: Proposal, now: Proposal) -> Bool {
  was.proposer == now.proposer
    and was.description.meaning == now.description.meaning
    and was.description.handshape == now.description.handshape
    and was.description.location == now.description.location
    and was.description.movement == now.description.movement
    and was.description.expression == now.description.expression
}

// Whether every card but one is as it was.
spec fn keeps_others(before: Map<CardId, Card>, after: Map<CardId, Card>, changed: CardId) -> Bool {
  every id, card in before { id == changed or after.get(id) == card }
}

pub fn Board.new() -> Board { Board {} }

// A board that's gone back to an earlier version mustn't give out the later one's ids again.
pub fn Board.retire_ids_of(edit self, later: Board) {
  claim every id, _ in later.cards { Int(id) < @next_id }
  claim every id, _ in later.community.people { Int(id) < @next_id }
  claim identical(self, Board { ..old self, next_id: @next_id }) and @next_id >= old @next_id

  @next_id = max(@next_id, later.next_id)
}

fn Board.check_member(self, person: PersonId) {
  if not @community.people.has(person) { fail Refusal.unknown_person }
}

fn Board.card(self, id: CardId) -> read Card { @cards.get(id) else fail Refusal.unknown_card }
