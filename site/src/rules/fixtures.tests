// A small community, and the steps on a board that tests share.
import random
import ./board { Board, Choices, Stage }
import ./card { CardId }
import ./description { Description }
import ./people { PersonId, Region }
import ./tally

pub const ana = PersonId(1)
pub const bia = PersonId(2)
pub const caio = PersonId(3)
pub const davi = PersonId(4)
pub const eva = PersonId(5)
pub const flor = PersonId(6)

pub const mother = Description {
  meaning: "mãe",
  handshape: "Index",
  location: "Nose",
  movement: "Taps",
  expression: "Neutral",
  regions: [:sul],
}

// Ana, Bia and Caio are from Sul, and Davi, Eva and Flor from Norte.
pub fn six_people() -> Board {
  var board = Board()
  for name in ["Ana", "Bia", "Caio"] { _ = board.add_person(name, :sul) }
  for name in ["Davi", "Eva", "Flor"] { _ = board.add_person(name, :norte) }
  board
}

pub fn add_card(
  edit board: Board,
  proposer: PersonId,
  confirmers: [PersonId],
  description: Description = mother,
) -> CardId {
  id = board.propose(proposer, description)
  for person in confirmers { board.answer(person, id, :confirms) }
  id
}

pub fn publish(edit board: Board, id: CardId) {
  board.add_note(ana, id, "We agree.", false)
  for stage in [Stage.discussed, :published] { board.move(ana, id, stage) }
}

pub fn supporters(board: Board, id: CardId, region: Region) -> List<PersonId> {
  tally.supporters(board.community, board.cards[id], region)
}

// Returns a copy of the board, with the join made.
pub fn joined(board: Board, going: PersonId, staying: PersonId) -> Board {
  var after = copy board
  after.join_people(going, staying)
  after
}

// Returns a copy of the board here, with the file brought in.
pub fn brought(here: Board, file: Board, choices: Choices = Choices {}) -> Board {
  var after = copy here
  _ = after.bring_in(file, choices)
  after
}

pub fn pick<T: Copy>(edit rng: random.Rng, choices: [T]) -> T { choices[rng.below(choices.size)] }
