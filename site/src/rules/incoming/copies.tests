// Lets two copies of a board drift apart at random, brings one into the other, and compares the
// outcome with a plain model that's written from README.md. The model knows people by name.
import json
import random
import ../board { Board, Choices, Stage }
import ../card { Answer, CardId, NoteKind, Progress }
import ../description { Description }
import ../fixtures { mother, pick, six_people }
import ../people { Community, PersonId, Region }
import ../refusal { Refusal }
import ../tally
import ./answers { FileAnswer }
import ./descriptions { Place }

fn take_step(edit board: Board, edit rng: random.Rng) {
  who = pick(edit rng, board.community.people.keys())
  words = Description { ..mother, location: pick(edit rng, ["Nose", "Nose", "NOSE", "Nariz"]) }
  if board.cards.size < 3 or rng.below(15) == 0 {
    _ = board.propose(who, words)
    return
  }

  (id, other) = (pick(edit rng, board.cards.keys()), pick(edit rng, board.cards.keys()))
  match rng.below(26) {
    0..=5 => board.answer(who, id, :confirms)
    6..=7 => board.answer(who, id, :differs)
    8 => board.answer(who, id, none)
    9 => board.correct(board.cards[id].proposals[0].proposer, id, words)
    10 => board.withdraw(board.cards[id].proposals[0].proposer, id)
    11..=12 => board.add_note(who, id, pick(edit rng, ["Yes", "Why?"]), rng.below(4) == 0)
    13 => board.settle_question(who, id, rng.below(3))
    14..=17 => board.move(who, id, pick(edit rng, [Stage.discussed, :published]))
    18..=19 => if id != other { board.set_apart(id, other, rng.below(4) > 0) }
    20..=22 => board.merge(id, other)
    23 => _ = board.separate(id, 1)
    24 => _ = board.add_person(pick(edit rng, ["Gil", "Hugo", "Ivo"]), :sul)
    else => board.change_glossary(glossary => glossary.link(:location, "Nose", "Nariz"))
  }
}

fn drifted(start: Board, edit rng: random.Rng) -> Board {
  var board = copy start
  for _ in 0..rng.below(80) {
    take_step(edit board, edit rng) catch Refusal(_) { continue }
  }

  board
}

// One description, with its card's notes.
data Row {
  place: Place,
  proposer: Text,
  description: Description,
  progress: Progress,
  said: Set<(Text, Answer)>,
  notes: List<(Text, Text, NoteKind)>,
}

fn rows(board: Board) -> List<Row> {
  var found = List<Row>()
  for id, card in board.cards {
    for position, it in card.proposals {
      said = it.confirmed_by.map(who => (board.community.name_of(who), Answer.confirms))
        + it.differs_for.map(who => (board.community.name_of(who), Answer.differs))
      found.push(Row {
        place: Place { card: id, position },
        proposer: board.community.name_of(it.proposer),
        description: it.description,
        progress: it.progress,
        said: Set.of(said),
        notes: card.notes.map(note => (board.community.name_of(note.author), note.text, note.kind)),
      })
    }
  }

  found
}

fn Row.fits(self, other: Row) -> Bool {
  @proposer == other.proposer and @description.has_words_of(other.description)
}

// The second description of a kind in the file is the second one here, and so on.
fn twin(ours: [Row], theirs: [Row], at: Int) -> Int? {
  fitting = List.filled_by(ours.size, n => n).filter(n => ours[n].fits(theirs[at]))
  fitting.get(theirs[..at].count(it => it.fits(theirs[at])))
}

// Returns the rows that the board should have, and for each, the file's row that goes to it.
fn model(here: Board, file: Board, choices: Choices, first_id: Int) -> (List<Row>, Map<Int, Row>) {
  var ours = rows(here), sources = Map<Int, Row>(), next_id = first_id
  theirs = rows(file)
  for at, row in theirs {
    if twin(rows(here), theirs, at) is some(n) {
      sources[n] = row
    } else if not choices.unticked_cards.has(row.place) {
      sources[ours.size] = row
      progress = Progress.all[min(Int(row.progress), Int(Progress.discussed))]
      place = Place { card: CardId(next_id), position: 0 }
      ours.push(Row { ..row, place, progress, said: Set(), notes: [] })
      next_id += 1
    }
  }

  before = copy ours
  for n, row in before {
    on_card = before.filter(it => it.place.card == row.place.card)
    coming = sources.filter((m, _) => before[m].place.card == row.place.card).values()
    for source in coming {
      ours[n].notes += source.notes.filter(note => {
        not ours[n].notes.has(note) and not row.notes.any(it => (it.0, it.1) == (note.0, note.1))
      })
    }

    source = sources.get(n) else continue
    for by, person in file.community.people {
      for answer in Answer.all {
        if source.said.has((person.name, answer))
            and not choices.unticked_answers.has(FileAnswer { source: source.place, by, answer })
            and not on_card.any(it => it.proposer == person.name)
            and not on_card.any(it => it.said.any(said => said.0 == person.name))
            and not coming.any(
              it => it.said.any(said => said.0 == person.name and said.1 != answer)
            ) {
          ours[n].said.add((person.name, answer))
        }
      }
    }
  }

  (ours, sources)
}

fn untick_some(here: Board, file: Board, edit rng: random.Rng) -> Choices {
  var trial = copy here
  offered = trial.bring_in(file, Choices {})
  Choices {
    unticked_cards: Set.of(offered.new_cards.filter(_ => rng.below(4) == 0)),
    unticked_answers: Set.of(offered.verdicts.map(it => it.given).filter(_ => rng.below(4) == 0)),
  }
}

fn check_harms(here: Board, file: Board, after: Board) {
  for id, card in here.cards {
    now = after.cards[id]
    expect now.notes[..card.notes.size] == card.notes
    for person, _ in here.community.people {
      expect card.answer_of(person) is none or now.answer_of(person) == card.answer_of(person)
    }

    for region in tally.confirmed_regions(here.community, card) {
      expect tally.is_confirmed_in(after.community, now, region)
        and after.stage(now) == here.stage(card)
    }
  }

  both = rows(here) + rows(file)
  for row in rows(after) {
    expect row.said.all(said => both.any(it => it.fits(row) and it.said.has(said)))
  }

  expect json.decode<Board>(json.encode(after)) == after
}

test "two copies that have drifted apart combine as the model says, and only once" {
  set_time_limit(120s)
  var rng = random.new(each(0..400)), start = six_people()
  start.set_required(1 + rng.below(4) / 3)
  shared = drifted(start, edit rng)
  (here, file) = (drifted(shared, edit rng), drifted(shared, edit rng))
  choices = untick_some(here, file, edit rng)
  var after = copy here
  _ = after.bring_in(file, choices)
  check_harms(here, file, after)

  first_id = after.cards.keys().first_where(id => not here.cards.has(id)) else CardId(0)
  (expected, sources) = model(here, file, choices, Int(first_id))
  expect rows(after) == expected
  for n, one in expected {
    for m, other in expected {
      (first, second) = (one.place.card, other.place.card)
      if here.cards.has(first) and here.cards.has(second) {
        expect after.are_kept_apart(first, second) == here.are_kept_apart(first, second)
      } else if sources.has(n)
          and sources.has(m)
          and file.are_kept_apart(sources[n].place.card, sources[m].place.card) {
        expect after.are_kept_apart(first, second)
      }
    }
  }

  saved = json.encode(after)
  _ = after.bring_in(file, choices)
  expect json.encode(after) == saved
  own = after.bring_in(json.decode<Board>(saved), Choices {})
  expect json.encode(after) == saved and own.verdicts == [] and own.notes.mismatches.is_empty()
}

// Makes up to three joins of the people that two copies share, and returns those that were allowed.
// Only the last can be from one region to another.
fn join_some(
  edit board: Board,
  shared: Community,
  edit rng: random.Rng,
) -> List<(PersonId, PersonId)> {
  var made = List<(PersonId, PersonId)>()
  for left in reverse 0..3 {
    going = pick(edit rng, shared.people.keys())
    locals = shared.people_from(shared.people[going].region)
    staying = pick(edit rng, if left == 0 { shared.people.keys() } else { locals })
    board.join_people(going, staying) catch _ { continue }
    made.push((going, staying))
  }

  made
}

fn with_joins(board: Board, joins: [(PersonId, PersonId)]) -> Board? {
  var after = copy board
  for (going, staying) in joins {
    after.join_people(going, staying) catch _ { return none }
  }

  after
}

// Returns none if the file is refused.
fn combined(here: Board, file: Board) -> (Community, List<Row>)? {
  var after = copy here
  _ = after.bring_in(file, Choices {}) catch _ { return none }
  (after.community, rows(after))
}

test "whoever is joined in just one of two copies is never counted twice, nor their work doubled" {
  set_time_limit(120s)
  var rng = random.new(each(0..400))
  shared = drifted(six_people(), edit rng)
  (before, other) = (drifted(shared, edit rng), drifted(shared, edit rng))
  var joined = copy before
  joins = join_some(edit joined, shared.community, edit rng)
  joined = json.decode<Board>(json.encode(joined))

  // A copy from just before the joins has nothing new.
  expect combined(joined, before) == (joined.community, rows(joined))

  // Any other comes in as it would with the same joins, and is refused if they would be.
  expected = if with_joins(other, joins) is some(file) { combined(joined, file) } else { none }
  expect combined(joined, other) == expected

  // The copy that still lists both names takes no file that has joined them.
  expect (combined(other, joined) is none) == not joins.is_empty()
}
