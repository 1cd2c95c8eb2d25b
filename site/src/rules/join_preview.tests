import ./fixtures { add_card, ana, bia, caio, davi, eva, six_people }

test "the numbers are of the going entry's work, on each description" {
  var board = six_people()
  merged = add_card(edit board, davi, [ana])
  board.merge(merged, add_card(edit board, eva, [ana]))
  board.answer(ana, add_card(edit board, caio, []), :differs)
  own = add_card(edit board, ana, [caio])
  for author in [ana, bia, caio, ana] { board.add_note(author, own, "Yes.", false) }
  expect of(board, ana, bia)
    == JoinPreview { proposals: 1, answers: 3, notes: 2, recounted: [], unconfirmed: [] }
  expect of(board, bia, ana)
    == JoinPreview { proposals: 0, answers: 0, notes: 1, recounted: [], unconfirmed: [] }
  expect of(board, ana, davi) is none
}

test "a card that loses a confirmation is told from one that loses its region too" {
  var board = six_people()
  gabi = board.add_person("Gabi", :sul)
  _ = add_card(edit board, davi, [ana, caio])
  with_one_to_spare = add_card(edit board, davi, [ana, bia, gabi])
  by_both = add_card(edit board, davi, [ana, bia])
  still_waiting = add_card(edit board, ana, [bia])
  own = add_card(edit board, bia, [ana, caio])
  (going, staying) = each((ana, bia), (bia, ana))
  expect of(board, going, staying)?.recounted == [with_one_to_spare, by_both, still_waiting, own]
  expect of(board, going, staying)?.unconfirmed == [by_both, own]
}
