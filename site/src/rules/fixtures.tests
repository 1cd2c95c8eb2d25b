// A small community for the rules' tests to share.
import ./board { Board }
import ./card { CardId }
import ./description { Description }
import ./people { PersonId, Region }

pub const ana = PersonId(1)
pub const bia = PersonId(2)
pub const caio = PersonId(3)
pub const davi = PersonId(4)
pub const eva = PersonId(5)
pub const flor = PersonId(6)

pub const mother = Description {
  meaning: "mãe",
  handshape: "Index",
  location: "Nose",
  movement: "Taps",
  expression: "Neutral",
  regions: [:sul],
}

// Ana, Bia and Caio are from Sul, and Davi, Eva and Flor from Norte.
pub fn six_people() -> Board {
  var board = Board()
  for name in ["Ana", "Bia", "Caio"] { _ = board.add_person(name, :sul) }
  for name in ["Davi", "Eva", "Flor"] { _ = board.add_person(name, :norte) }
  board
}

pub fn add_card(
  edit board: Board,
  proposer: PersonId,
  confirmers: [PersonId],
  description: Description = mother,
) -> CardId {
  id = board.propose(proposer, description)
  for person in confirmers { board.answer(person, id, :confirms) }
  id
}
