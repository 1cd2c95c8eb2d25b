import ../fixtures { add_card, ana, bia, caio, davi, eva, flor, mother, publish, six_people }

fn stage_of(board: Board, id: CardId) -> Stage { board.stage(board.cards[id]) }

test "a card passes through every stage in turn" {
  var board = six_people()
  id = add_card(edit board, ana, [bia])
  expect board.move(ana, id, :confirmed) fails Refusal.not_confirmed
  board.answer(caio, id, :confirms)
  expect stage_of(board, id) == :confirmed
  expect board.move(ana, id, :proposed) fails Refusal.still_confirmed
  expect board.move(ana, id, :discussed) fails Refusal.no_discussion
  expect board.add_note(bia, id, " ", false) fails Refusal.blank_note
  board.add_note(bia, id, "One tap or two?", true)
  expect board.move(ana, id, :published) fails Refusal.not_discussed
  board.move(ana, id, :discussed)
  expect board.move(ana, id, :published) fails Refusal.open_question
  board.settle_question(bia, id, 0)
  board.move(ana, id, :published)
  expect stage_of(board, id) == :published
}

test "a published sign that loses its region is on hold until it's confirmed again" {
  var board = six_people()
  id = add_card(edit board, ana, [bia, caio])
  publish(edit board, id)
  board.answer(bia, id, none)
  expect stage_of(board, id) == :proposed
  board.answer(bia, id, :confirms)
  expect stage_of(board, id) == :published
}

test "a sign that's reworded while on hold has to be discussed again" {
  var board = six_people()
  id = add_card(edit board, ana, [bia, caio])
  publish(edit board, id)
  for person in [bia, caio] { board.answer(person, id, none) }
  board.correct(ana, id, Description { ..mother, location: "Chin" })
  for person in [bia, caio] { board.answer(person, id, :confirms) }
  expect stage_of(board, id) == :confirmed
}

test "a likely duplicate holds up publication, but a variant doesn't" {
  var board = six_people()
  id = add_card(edit board, ana, [bia, caio])
  _ = add_card(edit board, davi, [], description: Description { ..mother, location: "Chin" })
  twin = add_card(edit board, davi, [])
  expect publish(edit board, id) fails Refusal.has_duplicate
  board.set_apart(twin, id, true)
  board.move(ana, id, :published)
}

test "only a local can unpublish a local sign" {
  var board = six_people()
  id = add_card(edit board, davi, [eva, flor])
  publish(edit board, id)
  expect board.move(ana, id, :discussed) fails Refusal.not_local
  board.move(eva, id, :discussed)
  expect stage_of(board, id) == :discussed
}

test "a merge keeps both discussions, and a published sign stays published" {
  var board = six_people()
  published = add_card(edit board, ana, [bia, caio])
  publish(edit board, published)
  twin = add_card(edit board, davi, [])
  board.add_note(eva, twin, "Seen in Belém.", false)
  board.merge(twin, published)
  expect stage_of(board, twin) == :published
  expect board.cards[twin].notes.map(note => note.text) == ["Seen in Belém.", "We agree."]
}

test "a published description stays published when it's separated, and an undiscussed one undiscussed" {
  var board = six_people()
  widespread = add_card(edit board, ana, [bia, caio])
  local = add_card(edit board, davi, [eva, flor])
  board.set_apart(widespread, local, true)
  publish(edit board, local)
  board.set_apart(widespread, local, false)
  board.merge(widespread, local)
  board.merge(widespread, add_card(edit board, davi, []))
  unconfirmed = board.separate(widespread, 2)
  expect board.cards[unconfirmed].progress() == :undiscussed
  again = board.separate(widespread, 1)
  expect stage_of(board, again) == :published
}

// Returns a board with a published card and its confirmed twin.
fn published_and_confirmed(is_published_older: Bool) -> (Board, CardId, CardId) {
  var board = six_people()
  older = add_card(edit board, ana, [bia, caio])
  newer = add_card(edit board, davi, [eva, flor])
  board.set_apart(older, newer, true)
  publish(edit board, if is_published_older { older } else { newer })
  board.set_apart(older, newer, false)
  (board, older, newer)
}

test "merging and separating gives neither card the other's stage, even by way of a file" {
  (start, older, newer) = published_and_confirmed(each(true, false))
  var board = copy start
  board.merge(older, newer)
  board.add_note(eva, older, "Which hand?", true)
  expect stage_of(board, older) == :published
  if each(true, false) { board = json.decode<Board>(json.encode(board)) }
  again = board.separate(older, 1)
  expect stage_of(board, older) == stage_of(start, older)
  expect stage_of(board, again) == stage_of(start, newer)
}

test "moving a merged card back, or within its column, takes no description forward" {
  (start, older, newer) = published_and_confirmed(true)
  var board = copy start
  board.merge(older, newer)
  board.add_note(eva, older, "Which hand?", true)
  to = each(Stage.published, :discussed, :confirmed)
  board.move(ana, older, to)
  again = board.separate(older, 1)
  expect (stage_of(board, older), stage_of(board, again)) == (to, :confirmed)
}

test "descriptions that were published together stay published apart" {
  var board = six_people()
  id = add_card(edit board, ana, [bia, caio])
  board.merge(id, add_card(edit board, davi, [eva, flor]))
  publish(edit board, id)
  again = board.separate(id, 1)
  expect (stage_of(board, id), stage_of(board, again)) == (:published, :published)
}

test "a sign that's on hold keeps its place through a merge and a separation" {
  var board = six_people()
  older = add_card(edit board, ana, [])
  local = add_card(edit board, davi, [eva, flor])
  board.set_apart(older, local, true)
  publish(edit board, local)
  board.set_apart(older, local, false)
  board.answer(eva, local, none)
  board.merge(older, local)
  again = board.separate(older, 1)
  board.answer(eva, again, :confirms)
  expect stage_of(board, again) == :published
}

test "when two regions' published descriptions share a card, each has to separate it to unpublish" {
  var board = six_people()
  id = add_card(edit board, ana, [bia, caio])
  board.merge(id, add_card(edit board, davi, [eva, flor]))
  publish(edit board, id)
  for person in [ana, davi] {
    expect board.move(person, id, each(Stage.discussed, :confirmed)) fails Refusal.held_elsewhere
  }

  again = board.separate(id, 1)
  board.move(davi, again, :discussed)
  expect (stage_of(board, id), stage_of(board, again)) == (:published, :discussed)
}

test "from any two stages, a merge waits just when it would publish a card past an open question" {
  var board = six_people()
  older = add_card(edit board, ana, [bia, caio])
  newer = add_card(edit board, davi, [eva, flor])
  board.set_apart(older, newer, true)
  var published = 0, questions = 0
  for (id, supporter) in [(older, bia), (newer, eva)] {
    reached = each(Stage.confirmed, :discussed, :published)
    publish(edit board, id)
    board.move(supporter, id, reached)
    if reached == :published { published += 1 }
    is_on_hold = each(false, true)
    if is_on_hold { board.answer(supporter, id, none) }
    if each(false, true) {
      board.add_note(supporter, id, "Which hand?", true)
      questions += 1
    }
  }

  board.set_apart(older, newer, false)
  is_refused = board.merge_obstacle(board.cards[older], board.cards[newer]) is not none
  expect is_refused == (published == 1 and questions > 0)
}

test "neither proposer of a merged card can settle a question, even by way of the other's card" {
  var board = six_people()
  id = add_card(edit board, ana, [bia, caio])
  board.add_note(eva, id, "Which hand?", true)
  board.merge(id, add_card(edit board, davi, []))
  for person in [ana, davi] {
    expect board.settle_question(person, id, 0) fails Refusal.not_asker
  }

  again = board.separate(id, 1)
  board.settle_question(ana, again, 0)
  board.set_apart(id, again, false)
  (kept, folded) = each((id, again), (again, id))
  board.merge(kept, folded)
  expect board.cards[kept].open_questions() == 1
}

// The owner keeps this as a limit, which README.md gives.
test "descriptions that a region confirms only together don't hold their card" {
  var board = six_people()
  gil = board.add_person("Gil", :sul)
  id = add_card(edit board, ana, [bia])
  board.merge(id, add_card(edit board, gil, [caio]))
  publish(edit board, id)
  board.merge(id, add_card(edit board, davi, [eva, flor]))
  board.move(davi, id, :discussed)
  expect stage_of(board, id) == :discussed
}
