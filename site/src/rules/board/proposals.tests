import ../fixtures { add_card, ana, bia, caio, davi, mother, six_people }

fn regions(board: Board, id: CardId) -> List<Region> {
  tally.confirmed_regions(board.community, board.cards[id])
}

test "a proposal needs every part and a region" {
  var board = six_people()
  expect board.propose(ana, Description { ..mother, expression: " - " }) fails Refusal.incomplete
  expect board.propose(ana, Description { ..mother, regions: [] }) fails Refusal.incomplete
}

test "confirming twice counts once, and an answer can be changed" {
  var board = six_people()
  id = add_card(edit board, ana, [bia, bia])
  expect board.answer(ana, id, :confirms) fails Refusal.own_proposal
  expect regions(board, id) == []
  board.answer(caio, id, :confirms)
  expect regions(board, id) == [:sul]
  board.answer(caio, id, :differs)
  expect regions(board, id) == []
}

test "the required number applies to every card at once" {
  var board = six_people()
  id = add_card(edit board, ana, [bia, caio, davi])
  board.set_required(3)
  expect regions(board, id) == []
  board.set_required(1)
  expect regions(board, id) == [:norte, :sul]
}

test "a confirmed description can't be reworded or withdrawn" {
  var board = six_people()
  id = add_card(edit board, ana, [bia])
  expect board.correct(ana, id, Description { ..mother, location: "Chin" }) fails Refusal.locked

  expect board.withdraw(ana, id) fails Refusal.locked
  board.correct(ana, id, Description { ..mother, translation: "mother" })
  expect board.cards[id].description().translation == "mother"
  expect board.cards[id].was_confirmed_by(bia)
}

test "until then its proposer can, and a new wording is asked about afresh" {
  var board = six_people()
  id = add_card(edit board, ana, [])
  board.answer(bia, id, :differs)
  expect board.correct(bia, id, mother) fails Refusal.not_proposer
  expect board.withdraw(bia, id) fails Refusal.not_proposer
  board.correct(ana, id, Description { ..mother, location: "Chin" })
  expect board.cards[id].answer_of(bia) is none
  board.withdraw(ana, id)
  expect board.cards.is_empty()
}

test "a merged card can't be reworded or withdrawn, even if nobody has confirmed it" {
  var board = six_people()
  id = add_card(edit board, ana, [])
  board.merge(id, add_card(edit board, ana, []))
  at_the_chin = Description { ..mother, location: "Chin" }
  expect board.correct(ana, id, at_the_chin) fails Refusal.locked
  expect board.withdraw(ana, id) fails Refusal.locked
  _ = board.separate(id, 1)
  board.correct(ana, id, at_the_chin)
}
