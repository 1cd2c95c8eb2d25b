import ../fixtures { add_card, ana, bia, caio, davi, eva, flor, mother, six_people, supporters }

test "a merge pools the confirmations, and someone who confirmed both counts once" {
  var board = six_people()
  first = add_card(edit board, ana, [bia, eva])
  second = add_card(edit board, davi, [bia, flor])
  board.merge(first, second)
  expect board.cards.keys() == [first]
  expect supporters(board, first, :sul) == [bia]
  expect supporters(board, first, :norte) == [eva, flor]
}

test "neither proposer counts after a merge" {
  var board = six_people()
  first = add_card(edit board, ana, [davi])
  second = add_card(edit board, davi, [ana])
  board.merge(first, second)
  expect supporters(board, first, :sul) == [] and supporters(board, first, :norte) == []
  expect board.answer(davi, first, :confirms) fails Refusal.own_proposal
}

test "a merge waits if it would cost a region its confirmation" {
  var board = six_people()
  first = add_card(edit board, davi, [ana, bia])
  second = add_card(edit board, ana, [])
  expect board.merge(first, second) fails Refusal.loses_region
  expect board.merge(second, first) fails Refusal.loses_region
  board.answer(caio, second, :confirms)
  board.merge(first, second)
  expect supporters(board, first, :sul) == [bia, caio]
}

test "a widespread variant can't absorb a local one, and a card can't absorb itself" {
  var board = six_people()
  widespread = add_card(edit board, ana, [bia, caio, eva, flor])
  local = add_card(edit board, davi, [], description: Description { ..mother, location: "Chin" })
  expect board.merge(widespread, local) fails Refusal.not_duplicates
  expect board.merge(local, local) fails Refusal.not_duplicates
}

test "one person who tells two signs apart stops their merge" {
  var board = six_people()
  first = add_card(edit board, ana, [])
  second = add_card(edit board, davi, [eva])
  board.answer(eva, first, :differs)
  expect board.merge(first, second) fails Refusal.told_apart
  expect board.merge(second, first) fails Refusal.told_apart
}

test "a card that's kept apart can't be merged by way of a third" {
  var board = six_people()
  first = add_card(edit board, ana, [])
  second = add_card(edit board, bia, [])
  local = add_card(edit board, davi, [])
  board.set_apart(local, second, true)
  board.merge(first, second)
  expect board.merge(first, local) fails Refusal.kept_apart
  board.set_apart(first, local, false)
  board.merge(first, local)
}

test "a merge that rests on the glossary can be taken apart again" {
  var board = six_people()
  first = add_card(edit board, ana, [bia])
  reworded = Description { ..mother, handshape: "Pointer" }
  second = add_card(edit board, davi, [eva, flor], description: reworded)
  board.change_glossary(it => it.link(:handshape, "Index", "Pointer"))
  board.merge(first, second)
  expect board.change_glossary(it => it.unlink(:handshape, "Pointer")) fails Refusal.holds_merge
  expect board.separate(first, 0) fails Refusal.not_merged
  again = board.separate(first, 1)
  expect board.cards[again].description() == reworded
  expect supporters(board, again, :norte) == [eva, flor] and supporters(board, first, :norte) == []
  expect board.are_kept_apart(again, first)
}

test "taking back an answer clears it from every merged proposal" {
  var board = six_people()
  first = add_card(edit board, ana, [bia])
  board.merge(first, add_card(edit board, davi, [bia]))
  board.answer(bia, first, none)
  expect supporters(board, first, :sul) == []
}

test "a card that's kept apart can't be merged once the other has been merged and separated" {
  var board = six_people()
  first = add_card(edit board, ana, [])
  second = add_card(edit board, bia, [])
  local = add_card(edit board, davi, [])
  if each(true, false) {
    board.set_apart(local, second, true)
  } else {
    board.set_apart(second, local, true)
  }

  board.merge(first, second)
  again = board.separate(first, 1)
  expect board.merge(again, local) fails Refusal.kept_apart
}

test "merging a separated card again doesn't repeat the discussion that both sides kept" {
  var board = six_people()
  id = add_card(edit board, ana, [])
  board.merge(id, add_card(edit board, davi, []))
  board.add_note(bia, id, "One tap or two?", true)
  again = board.separate(id, 1)
  board.add_note(eva, again, "Seen in Belém.", false)
  board.set_apart(id, again, false)
  board.merge(id, again)
  expect board.cards[id].notes.map(note => note.text) == ["One tap or two?", "Seen in Belém."]
}

test "an answer from before a merge stays where it is, until it's changed" {
  var board = six_people()
  id = add_card(edit board, ana, [eva, flor])
  for proposer in [bia, davi, davi] { board.merge(id, add_card(edit board, proposer, [])) }
  board.answer(eva, id, :confirms)
  board.answer(flor, id, :differs)
  board.answer(caio, id, :confirms)
  expect board.cards[id].proposals.map(it => it.confirmed_by) == [[eva, caio], [], [], []]
  expect board.cards[id].proposals.map(it => it.differs_for) == [[], [], [flor], []]
}
