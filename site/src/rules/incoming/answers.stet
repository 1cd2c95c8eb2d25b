// Decides which of a file's answers come in, and gives each to the description that it was given
// to.
import ../card { Answer, Card, Proposal }
import ../people { PersonId }
import ../tally
import ./contributors { Pairing }
import ./descriptions { Cards, Homes, Place, is_place, places, proposal_at }

// An answer, with its description and its person named as the file names them.
pub data FileAnswer { source: Place, by: PersonId, answer: Answer }

// The last three are the reasons for which an answer is left out, whatever the editor ticks.
pub type Fate = added | unticked | proposed_here | answered_here | contradicted

// `home` and `person` are the answer's description and person here.
pub data Verdict { given: FileAnswer, home: Place, person: PersonId, fate: Fate }

pub spec fn says(proposal: Proposal, person: PersonId, answer: Answer) -> Bool {
  if answer == :confirms {
    proposal.confirmed_by.has(person)
  } else {
    proposal.differs_for.has(person)
  }
}

pub spec fn is_in(file: Cards, given: FileAnswer) -> Bool {
  is_place(file, given.source) and says(proposal_at(file, given.source), given.by, given.answer)
}

fn answers_in(file: Cards) -> Set<FileAnswer> {
  claim every given in result { is_in(file, given) }

  var found = Set<FileAnswer>()
  for source in places(file) {
    proposal = proposal_at(file, source)
    for by in proposal.confirmed_by { found.add(FileAnswer { source, by, answer: :confirms }) }
    for by in proposal.differs_for { found.add(FileAnswer { source, by, answer: :differs }) }
  }

  found
}

fn has_answer(card: Card, person: PersonId, answer: Answer) -> Bool {
  if answer == :confirms { card.was_confirmed_by(person) } else { card.differs_for(person) }
}

pub spec fn is_sound(it: Verdict, cards: Cards, file: Cards, who: Pairing, homes: Homes) -> Bool {
  is_in(file, it.given)
    and homes.get(it.given.source) == it.home
    and who.get(it.given.by) == it.person
    and cards.get(it.home.card) is some(card)
    and (it.fate != :added or tally.has_no_part_in(card, it.person))
}

// Gives a verdict on each answer whose description has a home, unless it agrees with the one here.
pub fn judge(
  cards: Cards,
  file: Cards,
  who: Pairing,
  homes: Homes,
  unticked: Set<FileAnswer>,
) -> List<Verdict> {
  claim every it in result { is_sound(it, cards, file, who, homes) }
  claim every it in result { it.fate != :added or not unticked.has(it.given) }

  offered = answers_in(file).filter(given => homes.has(given.source))
  said = Set.of(offered.map(given => (homes[given.source].card, who[given.by], given.answer)))
  var verdicts = List<Verdict>(), judged = Set<(Place, PersonId, Answer)>()
  for given in offered {
    (home, person) = (homes[given.source], who[given.by])
    card = cards[home.card]
    if has_answer(card, person, given.answer) { continue }

    // An answer that the file has under two of one person's names is one answer.
    if judged.has((home, person, given.answer)) { continue }
    judged.add((home, person, given.answer))
    fate: Fate = if card.was_proposed_by(person) {
      :proposed_here
    } else if card.answer_of(person) is not none {
      :answered_here
    } else if Answer.all.all(answer => said.has((home.card, person, answer))) {
      :contradicted
    } else if unticked.has(given) {
      :unticked
    } else {
      :added
    }

    verdicts.push(Verdict { given, home, person, fate })
  }

  verdicts
}

// Whether two sets of cards differ in nothing but their answers.
pub spec fn differ_only_in_answers(before: Cards, after: Cards) -> Bool {
  (every id, _ in after { before.has(id) })
    and (every id, card in before {
      after.get(id) is some(now)
        and now.notes == card.notes
        and now.proposals.size == card.proposals.size
        and (every at, was in card.proposals {
          now.proposals[at].proposer == was.proposer
            and now.proposals[at].description == was.description
            and now.proposals[at].progress == was.progress
        })
    })
}

pub spec fn adds(it: Verdict, home: Place, person: PersonId, answer: Answer) -> Bool {
  it.fate == :added and it.home == home and it.person == person and it.given.answer == answer
}

// Whether every answer is as it was, but for those that a verdict adds.
pub spec fn gains_only(before: Cards, after: Cards, verdicts: [Verdict]) -> Bool {
  every id, card in before {
    every at, was in card.proposals {
      every person: PersonId {
        every answer: Answer {
          says(after[id].proposals[at], person, answer) == says(was, person, answer)
            or (any it in verdicts { adds(it, Place { card: id, position: at }, person, answer) })
        }
      }
    }
  }
}

pub fn add(edit cards: Cards, verdicts: [Verdict]) {
  claim differ_only_in_answers(old cards, cards)
  claim gains_only(old cards, cards, verdicts)

  for it in verdicts {
    invariant differ_only_in_answers(old cards, cards)
    invariant gains_only(old cards, cards, verdicts)

    if it.fate != :added { continue }
    edit proposal = cards[it.home.card].proposals[it.home.position]
    match it.given.answer {
      :confirms => proposal.confirmed_by.push(it.person)
      :differs => proposal.differs_for.push(it.person)
    }
  }
}
