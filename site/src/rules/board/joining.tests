import ../fixtures { add_card, ana, bia, caio, davi, eva, mother, publish, six_people, supporters }

test "all of an entry's work goes to the one that stays, and its name is free again" {
  var board = six_people()
  proposed = add_card(edit board, ana, [bia])
  confirmed = add_card(edit board, bia, [ana, davi])
  doubted = add_card(edit board, davi, [])
  board.answer(ana, doubted, :differs)
  for author in [ana, bia, caio, ana] { board.add_note(author, doubted, "Which hand?", true) }
  board.settle_question(ana, doubted, 0)
  board.join_people(ana, caio)
  expect board.community.people.values().map(it => it.name)
    == ["Bia", "Caio", "Davi", "Eva", "Flor"]
  expect board.cards[proposed].proposals
    == [Proposal { proposer: caio, description: mother, confirmed_by: [bia] }]
  expect board.cards[confirmed].proposals[0].confirmed_by == [caio, davi]
  expect board.cards[doubted].proposals[0].differs_for == [caio]
  expect board.cards[doubted].notes.map(it => (it.author, it.kind)) == [
    (caio, :settled_question),
    (bia, :open_question),
    (caio, :open_question),
    (caio, :open_question),
  ]
  expect board.add_person("Ana", :sul) != ana
  expect json.decode<Board>(json.encode(board)) == board
}

test "a sign that both entries confirmed counts them once, even if that puts it on hold" {
  var board = six_people()
  id = add_card(edit board, ana, [bia, caio])
  publish(edit board, id)
  board.join_people(caio, bia)
  expect board.cards[id].proposals[0].confirmed_by == [bia]
  expect board.stage(board.cards[id]) == :proposed
  board.answer(board.add_person("Gabi", :sul), id, :confirms)
  expect board.stage(board.cards[id]) == :published
}

test "nobody counts for their own sign, whichever entry proposed it" {
  var board = six_people()
  id = add_card(edit board, ana, [bia, caio])
  (going, staying) = each((ana, bia), (bia, ana))
  board.join_people(going, staying)
  expect supporters(board, id, :sul) == [caio] and board.stage(board.cards[id]) == :proposed
}

test "a confirmation that a join makes the proposer's own doesn't lock their card" {
  var board = six_people()
  (reworded, withdrawn) = (add_card(edit board, ana, [bia]), add_card(edit board, bia, [ana]))
  vouched_for = add_card(edit board, ana, [bia, caio])
  board.join_people(ana, bia)
  at_the_chin = Description { ..mother, location: "Chin" }
  board.correct(bia, reworded, at_the_chin)
  expect board.cards[reworded].proposals == [Proposal { proposer: bia, description: at_the_chin }]
  board.withdraw(bia, withdrawn)
  expect board.correct(bia, vouched_for, at_the_chin) fails Refusal.locked
  expect board.withdraw(bia, vouched_for) fails Refusal.locked
}

test "answers to two merged descriptions count once, and each stays with its own" {
  var board = six_people()
  id = add_card(edit board, davi, [bia])
  board.merge(id, add_card(edit board, eva, [caio]))
  board.join_people(caio, bia)
  expect supporters(board, id, :sul) == [bia]
  alone = board.separate(id, 1)
  expect supporters(board, id, :sul) == [bia] and supporters(board, alone, :sul) == [bia]
}

test "no answer goes to another region, though proposals and notes can" {
  var board = six_people()
  own = add_card(edit board, ana, [bia, caio])
  board.add_note(ana, own, "From my grandmother.", false)
  other = add_card(edit board, eva, [davi])
  board.answer(ana, other, each(Answer.confirms, :differs))
  expect board.join_people(ana, davi) fails Refusal.answered_elsewhere
  board.answer(ana, other, none)
  board.join_people(ana, davi)
  expect board.community.is_from(davi, :norte) and board.cards[own].was_proposed_by(davi)
  expect supporters(board, own, :sul) == [bia, caio] and supporters(board, other, :norte) == [davi]
}

test "entries that disagree about a card can't be joined until the objection is taken back" {
  var board = six_people()
  _ = add_card(edit board, davi, [ana, bia])
  id = add_card(edit board, each(ana, davi), [])
  if not board.cards[id].was_proposed_by(ana) { board.answer(ana, id, :confirms) }
  board.answer(bia, id, :differs)
  (going, staying) = each((ana, bia), (bia, ana))
  expect board.disputed_cards(going, staying) == [id]
  expect board.join_people(going, staying) fails Refusal.opposite_answers
  board.answer(bia, id, none)
  board.join_people(going, staying)
}

test "a join needs two entries that are on the list" {
  var board = six_people()
  board.remove_person(bia)
  (going, staying) = each((ana, ana), (ana, bia), (bia, ana))
  expect board.join_people(going, staying) fails Refusal.not_two_entries
}

test "the name that goes is remembered, through later joins, a new name and saving" {
  var board = six_people()
  board.join_people(ana, bia)
  board.join_people(bia, caio)
  board.join_people(davi, eva)
  board.rename_person(caio, "Caio Lima")
  expect json.decode<Board>(json.encode(board)).former_names.map((name, heir) => (name, heir))
    == [("ana", caio), ("bia", caio), ("davi", eva)]
}

test "a name is forgotten once someone takes it, or the entry that it was joined to is removed" {
  var board = six_people()
  board.join_people(ana, bia)
  board.join_people(davi, eva)
  match each(0..4) {
    0 => _ = board.add_person(" ANA ", :norte)
    1 => board.rename_person(caio, "Ana")
    2 => board.rename_person(bia, "ana")
    else => board.remove_person(bia)
  }

  expect board.former_names.keys() == ["davi"]
}

test "an old file doesn't bring back the name that went" {
  var board = six_people()
  id = add_card(edit board, ana, [caio])
  file = copy board
  board.join_people(caio, bia)
  expect board.bring_in(file, Choices {}).who[caio] == bia
  expect supporters(board, id, :sul) == [bia] and board.community.people.size == 5
}

test "a joined board's own download changes nothing" {
  var board = six_people()
  id = add_card(edit board, ana, [bia, caio])
  for author in [ana, bia] { board.add_note(author, id, "Ready.", false) }
  board.join_people(ana, bia)
  file = copy board
  _ = board.bring_in(file, Choices {})
  expect board == file and board.cards[id].notes.size == 2
}
