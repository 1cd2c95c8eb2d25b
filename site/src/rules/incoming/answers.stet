// Decides which of a file's answers come in, and gives each to the description that it was given
// to.
import ../card { Answer, Card }
import ../people { PersonId }
import ./contributors { Pairing }
import ./descriptions { Cards, Homes, Place, places, proposal_at }

// An answer, with its description and its person named as the file names them.
pub data FileAnswer { source: Place, by: PersonId, answer: Answer }

// The last three are the reasons for which an answer is left out, whatever the editor ticks.
pub type Fate = added | unticked | proposed_here | answered_here | contradicted

pub data Verdict { given: FileAnswer, fate: Fate }

fn answers_in(file: Cards) -> Set<FileAnswer> {
  var found = Set<FileAnswer>()
  for source in places(file) {
    proposal = proposal_at(file, source)
    for by in proposal.confirmed_by { found.add(FileAnswer { source, by, answer: :confirms }) }
    for by in proposal.differs_for { found.add(FileAnswer { source, by, answer: :differs }) }
  }

  found
}

fn has_answer(card: Card, person: PersonId, answer: Answer) -> Bool {
  if answer == :confirms { card.was_confirmed_by(person) } else { card.differs_for(person) }
}

// Gives a verdict on each answer whose description has a home, unless it agrees with the one here.
pub fn judge(
  cards: Cards,
  file: Cards,
  who: Pairing,
  homes: Homes,
  unticked: Set<FileAnswer>,
) -> List<Verdict> {
  offered = answers_in(file).filter(given => homes.has(given.source))
  said = Set.of(offered.map(given => (homes[given.source].card, given.by, given.answer)))
  var verdicts = List<Verdict>()
  for given in offered {
    card = cards[homes[given.source].card]
    person = who[given.by]
    if has_answer(card, person, given.answer) { continue }
    fate: Fate = if card.was_proposed_by(person) {
      :proposed_here
    } else if card.answer_of(person) is not none {
      :answered_here
    } else if Answer.all.all(answer => said.has((card.id, given.by, answer))) {
      :contradicted
    } else if unticked.has(given) {
      :unticked
    } else {
      :added
    }

    verdicts.push(Verdict { given, fate })
  }

  verdicts
}

pub fn add(edit cards: Cards, who: Pairing, homes: Homes, verdicts: [Verdict]) {
  for verdict in verdicts {
    if verdict.fate != :added { continue }
    home = homes[verdict.given.source]
    edit proposal = cards[home.card].proposals[home.position]
    match verdict.given.answer {
      :confirms => proposal.confirmed_by.push(who[verdict.given.by])
      :differs => proposal.differs_for.push(who[verdict.given.by])
    }
  }
}
