// Proposing a sign, and answering someone else's.
part of board

pub fn blank_parts(description: Description) -> List<Part> {
  Part.all.filter(part => glossary.spelling(part, description.words(part)).is_empty())
}

pub fn is_complete(description: Description) -> Bool {
  blank_parts(description).is_empty() and not description.regions.is_empty()
}

pub fn Board.propose(edit self, proposer: PersonId, description: Description) -> CardId {
  claim every id, card in old @cards { @cards.get(id) == card }
  claim if succeeds {
    not (old @cards).has(result)
      and (every id, _ in @cards { id == result or (old @cards).has(id) })
      and @cards[result].notes == []
      and @cards[result].proposals == [
        Proposal {
          proposer,
          description,
          confirmed_by: [],
          differs_for: [],
          progress: :undiscussed,
        },
      ]
  }

  @check_member(proposer)
  if not is_complete(description) { fail Refusal.incomplete }
  id = CardId(@next_id)
  @cards[id] = Card { id, proposals: [Proposal { proposer, description }] }
  @next_id += 1
  id
}

// Only the description that a card shows can be corrected. Its translation and who uses it always
// can be, and the sign itself unless the card is locked.
pub fn Board.correct(edit self, by: PersonId, id: CardId, description: Description) {
  claim keeps_others(old @cards, @cards, id)
  claim if old @cards.get(id) is some(card) and succeeds {
    card.proposals[0].proposer == by
      and (not card.is_locked() or description.has_words_of(card.description()))
  }

  claim if old @cards.get(id) is some(card) {
    @cards.get(id) is some(now) and now.proposals[1..] == card.proposals[1..]
  }

  // The same words keep their answers and progress. Others, which nobody else confirms, start
  // afresh, apart from the objections to a sign that still reads alike.
  claim if old @cards.get(id) is some(card) and succeeds {
    corrected = Proposal { ..card.proposals[0], description }
    if is_same_wording(card.proposals[0], corrected) {
      @cards[id].proposals[0] == corrected
    } else {
      reads_alike = likeness.signature(@glossary, description) == (old self).signature(card)
      card.proposals.size == 1
        and (every person in corrected.confirmed_by { person == by })
        and @cards[id].proposals[0] == Proposal {
          proposer: by,
          description,
          differs_for: if reads_alike { corrected.differs_for } else { [] },
        }
    }
  }

  // No objection is lost while the card still describes the sign that it was made to.
  claim if old @cards.get(id) is some(card)
      and @signature(@cards[id]) == (old self).signature(card) {
    every person: PersonId { @cards[id].differs_for(person) == card.differs_for(person) }
  }

  var card = copy @card(id)
  if card.proposals[0].proposer != by { fail Refusal.not_proposer }
  if not is_complete(description) { fail Refusal.incomplete }
  if not description.has_words_of(card.description()) {
    if card.is_locked() { fail Refusal.locked }
    if likeness.signature(@glossary, description) != @signature(card) {
      card.proposals[0].differs_for.clear()
    }

    // A join can leave the proposer's own confirmation here, which was for the old words.
    card.proposals[0].confirmed_by.clear()
    card.proposals[0].progress = :undiscussed
  }

  card.proposals[0].description = description
  @cards[id] = card
}

pub fn Board.withdraw(edit self, by: PersonId, id: CardId) {
  claim keeps_others(old @cards, @cards, id)
  claim if old @cards.get(id) is some(card) and not @cards.has(id) {
    every proposal in card.proposals {
      proposal.proposer == by and (every person in proposal.confirmed_by { person == by })
    }
  }

  claim if succeeds { not @cards.has(id) }

  card = @card(id)
  if card.is_locked() { fail Refusal.locked }
  if not card.was_proposed_by(by) { fail Refusal.not_proposer }
  @cards.retain((other, _) => other != id)
}

// Whether a description is the first on its card that someone from a region proposed, or else, if
// there's none, the one that the card shows.
spec fn takes_answers_from(community: Community, card: Card, at: Int, region: Region) -> Bool {
  if any it in card.proposals { community.is_from(it.proposer, region) } {
    community.is_from(card.proposals[at].proposer, region)
      and (every earlier in 0..at {
        not community.is_from(card.proposals[earlier].proposer, region)
      })
  } else {
    at == 0
  }
}

pub fn Board.answer(edit self, by: PersonId, id: CardId, answer: Answer?) {
  claim keeps_others(old @cards, @cards, id)
  claim succeeds
    == (old @community.people.has(by)
      and old @cards.get(id) is some(card)
      and (every proposal in card.proposals { proposal.proposer != by }))

  // The answer is recorded, and nobody else's is touched.
  claim if succeeds {
    changes_only_answer_of(old @cards[id], @cards[id], by)
      and (any it in @cards[id].proposals { it.confirmed_by.has(by) }) == (answer == :confirms)
      and @cards[id].answer_of(by) == answer
  }

  // A new or changed answer is on just the description that takes its region's. One that's given
  // again stays where it was.
  claim if old @cards.get(id) is some(card)
      and old @community.people.get(by) is some(person)
      and succeeds {
    if card.answer_of(by) == answer {
      @cards[id] == card
    } else {
      every at, now in @cards[id].proposals {
        is_theirs = takes_answers_from(old @community, card, at, person.region)
        now.confirmed_by.has(by) == (is_theirs and answer == :confirms)
          and now.differs_for.has(by) == (is_theirs and answer == :differs)
      }
    }
  }

  @check_member(by)
  var card = copy @card(id)
  if card.was_proposed_by(by) { fail Refusal.own_proposal }
  region = @community.people[by].region
  position = card.proposals.find_where(it => @community.is_from(it.proposer, region)) else 0
  card.set_answer(by, answer, position)
  proof a_members_answer_names_no_stranger(@community, @cards[id], card, by)
  @cards[id] = card
}

proof fn a_members_answer_names_no_stranger(
  community: Community,
  before: Card,
  after: Card,
  by: PersonId,
) {
  require names_only_members(community, before) and community.people.has(by)
  require changes_only_answer_of(before, after, by)
  claim names_only_members(community, after)
}
