// Adding the work in another copy of the board to this one.
part of board

// What the editor decided in the preview. People and descriptions are named as the file names them.
pub data Choices {
  pairing: Pairing = Map(),
  unticked_cards: Set<Place> = Set(),
  unticked_answers: Set<FileAnswer> = Set(),
}

// What became of a file's work.
pub data Report {
  matches: Matches,
  // Who each of the file's people is afterwards, including the newcomers.
  who: Pairing,
  homes: Homes,
  // The file's descriptions that weren't here, including any that were unticked.
  new_cards: List<Place>,
  newly_apart: List<(CardId, CardId)>,
  verdicts: List<Verdict>,
  notes: file_notes.Findings,
  new_words: List<NewWord>,
}

// Whether a card has all its descriptions and notes as they were, and whoever had proposed or
// answered it has just the answers that they had.
spec fn only_adds_to(was: Card, now: Card) -> Bool {
  file_notes.keeps_notes(was, now)
    and now.proposals.size == was.proposals.size
    and (every at, it in was.proposals {
      now.proposals[at].proposer == it.proposer
        and now.proposals[at].description == it.description
        and now.proposals[at].progress == it.progress
        and (every person: PersonId {
          every answer: Answer {
            tally.has_no_part_in(was, person)
              or answers.says(now.proposals[at], person, answer) == answers.says(it, person, answer)
          }
        })
    })
}

// Whether the file has a person's answer to a description in just the same words.
spec fn is_from_file(
  file: Cards,
  who: Pairing,
  ours: Proposal,
  person: PersonId,
  answer: Answer,
) -> Bool {
  any given: FileAnswer {
    answers.is_in(file, given)
      and given.answer == answer
      and who.get(given.by) == person
      and descriptions.are_twins(descriptions.proposal_at(file, given.source), ours, who)
  }
}

spec fn invents_no_answer(before: Cards, after: Cards, file: Cards, who: Pairing) -> Bool {
  every id, card in after {
    every at, now in card.proposals {
      every person: PersonId {
        every answer: Answer {
          if answers.says(now, person, answer) {
            (before.get(id) is some(was)
                and was.proposals.get(at) is some(it)
                and answers.says(it, person, answer))
              or is_from_file(file, who, now, person, answer)
          }
        }
      }
    }
  }
}

spec fn has_name_elsewhere(here: Community, file: Community) -> Bool {
  any _, theirs in file.people {
    any _, ours in here.people {
      name_key(theirs.name) == name_key(ours.name) and theirs.region != ours.region
    }
  }
}

spec fn follows_names(here: Board, file: Community, chosen: Pairing, who: Pairing) -> Bool {
  every id, theirs in file.people {
    if here.former_names.get(name_key(theirs.name)) is some(heir) {
      who.get(id) == heir
    } else {
      every owner, ours in here.community.people {
        if name_key(theirs.name) == name_key(ours.name) {
          who.get(id) == owner
        } else {
          who.get(id) != owner or chosen.get(id) == owner
        }
      }
    }
  }
}

spec fn was_joined_away(here: Board, person: Person) -> Bool {
  here.former_names.has(name_key(person.name))
}

spec fn keeps_people_apart(here: Board, file: Community, who: Pairing) -> Bool {
  every id, person in file.people {
    every other_id, other in file.people {
      id == other_id
        or who.get(id) != who.get(other_id)
        or was_joined_away(here, person)
        or was_joined_away(here, other)
    }
  }
}

spec fn keeps_regions(here: Board, file: Community, after: Community, who: Pairing) -> Bool {
  every id, person in file.people {
    who.get(id) is some(now)
      and (after.is_from(now, person.region) or was_joined_away(here, person))
  }
}

pub fn Board.bring_in(edit self, file: Board, choices: Choices) -> Report {
  spec matched = contributors.match_up(old self, file, choices.pairing)

  // A file is refused just when it has a name that's from another region here, when it has joined
  // two who are both listed here, or when a join that was made here would be refused in it.
  claim fails
    == (has_name_elsewhere(old @community, file.community)
      or file_refusal.has_joined_two_of(file, old self, matched)
      or file_refusal.is_blocked(old self, file, matched))

  // A name that was joined away here is the entry that has its work. Anyone else is their namesake
  // here, or else whom the editor chose, or else a newcomer.
  claim if succeeds {
    follows_names(old self, file.community, choices.pairing, result.who)
  }

  // The report has those matches, and all but the newcomers become the entries that they name.
  claim if succeeds {
    result.matches == matched
      and (every id, found in matched { found == :newcomer or result.who.get(id) == found.entry() })
  }

  // Apart from those who were joined away, no two become one, and each keeps their region.
  claim if succeeds {
    keeps_people_apart(old self, file.community, result.who)
      and keeps_regions(old self, file.community, @community, result.who)
  }

  // Nothing that's here is removed or changed.
  claim every id, person in old @community.people { @community.people.get(id) == person }
  claim every id, card in old @cards { @cards.get(id) is some(now) and only_adds_to(card, now) }

  // No sign leaves a region's dictionary, or its column once it's confirmed.
  claim every id, card in old @cards {
    every region: Region {
      if tally.is_confirmed_in(old @community, card, region) {
        tally.is_confirmed_in(@community, @cards[id], region)
          and @stage(@cards[id]) == (old self).stage(card)
      }
    }
  }

  // Each new description has a card of its own, and isn't published.
  claim every id, card in @cards {
    (old @cards).has(id) or (card.proposals is [it] and it.progress != :published)
  }

  // Every answer was given by that person to those very words, here or in the file.
  claim if succeeds {
    invents_no_answer(old @cards, @cards, file.cards, result.who)
  }

  matches = contributors.match_up(self, file, choices.pairing)
  if file_refusal.find(self, file, matches) is some(refused) { fail refused }
  var draft = @stand_in()
  who = contributors.admit(edit draft.community, edit draft.next_id, file.community, matches)
  prove follows_names(self, file.community, choices.pairing, who)
  prove keeps_people_apart(self, file.community, who)
  prove keeps_regions(self, file.community, draft.community, who)

  var homes = descriptions.pair_off(@cards, file.cards, who, choices.unticked_cards)
  new_cards = descriptions.places(file.cards).filter(source => not homes.has(source))
  ticked = new_cards.filter(source => not choices.unticked_cards.has(source))
  descriptions.add_cards(edit draft.cards, edit draft.next_id, edit homes, file.cards, who, ticked)
  newly_apart = descriptions.newly_apart(@cards, file.cards, homes, file.kept_apart)
  draft.kept_apart += newly_apart

  spec placed = draft.cards
  verdicts = answers.judge(draft.cards, file.cards, who, homes, choices.unticked_answers)
  answers.add(edit draft.cards, verdicts)
  spec answered = draft.cards
  notes = file_notes.find(draft.cards, file.cards, who, homes)
  file_notes.add(edit draft.cards, notes.added)
  proof answering_only_adds(@cards, placed, answered, draft.cards, file.cards, who, homes, verdicts)
  prove every id, card in @cards {
    keeps_confirmations(@community, card, draft.community, draft.cards[id])
  } by {
    adding_costs_no_region(@community, card, draft.community, draft.cards[id])
  }

  new_words = draft.glossary.bring_in(file.glossary)
  self = Board.from_stand_in(draft) else panic("two sound boards made one that breaks a rule")
  Report { matches, who, homes, new_cards, newly_apart, verdicts, notes, new_words }
}

// The cards are as they were before, and then with the new cards, the answers and the notes.
proof fn answering_only_adds(
  before: Cards,
  placed: Cards,
  answered: Cards,
  after: Cards,
  file: Cards,
  who: Pairing,
  homes: Homes,
  verdicts: [Verdict],
) {
  require every id, card in before { placed.get(id) == card }
  require every id, card in placed { before.has(id) or descriptions.is_fresh(card) }
  require descriptions.leads_to_twins(homes, placed, file, who)
  require every it in verdicts { answers.is_sound(it, placed, file, who, homes) }
  require answers.differ_only_in_answers(placed, answered)
  require answers.gains_only(placed, answered, verdicts)
  require every id, _ in after { answered.has(id) }
  require every id, card in answered {
    after.get(id) is some(now)
      and now.proposals == card.proposals
      and file_notes.keeps_notes(card, now)
  }

  claim every id, card in before { after.get(id) is some(now) and only_adds_to(card, now) }
  claim invents_no_answer(before, after, file, who)
}

spec fn keeps_confirmations(before: Community, was: Card, after: Community, now: Card) -> Bool {
  now.progress() == was.progress()
    and (every region: Region {
      not tally.is_confirmed_in(before, was, region) or tally.is_confirmed_in(after, now, region)
    })
}

proof fn adding_costs_no_region(before: Community, was: Card, after: Community, now: Card) {
  require only_adds_to(was, now) and after.required == before.required
  require every id, person in before.people { after.people.get(id) == person }
  claim keeps_confirmations(before, was, after, now)

  prove every region: Region {
    tally.supporters(before, was, region).size <= tally.supporters(after, now, region).size
  } by {
    prove every id in tally.supporters(before, was, region) {
      any at in 0..was.proposals.size {
        answers.says(was.proposals[at], id, :confirms)
          and answers.says(now.proposals[at], id, :confirms)
      }
    }

    pigeonhole(
      tally.supporters(before, was, region),
      id => id,
      tally.supporters(after, now, region),
    )
  }
}
