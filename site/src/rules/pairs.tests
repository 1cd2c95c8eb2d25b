import ./fixtures { add_card, ana, bia, mother, six_people }

fn likenesses(board: Board) -> List<(Int, Int, Likeness)> {
  find(board, overview.summaries(board, [])).map(it => (Int(it.first), Int(it.second), it.likeness))
}

test "each pair is found once, and keeping duplicates apart makes them variants" {
  var board = six_people()
  first = add_card(edit board, ana, [])
  second = add_card(edit board, bia, [])
  _ = add_card(edit board, bia, [], description: Description {
    ..mother,
    meaning: "pai",
    location: "Chin",
  })

  _ = add_card(edit board, bia, [], description: Description {
    ..mother,
    meaning: "sol",
    handshape: "Claw",
    movement: "Rises",
  })

  expect likenesses(board) == [(7, 8, :duplicate), (7, 9, :look_alike), (8, 9, :look_alike)]
  board.set_apart(second, first, true)
  expect likenesses(board)[0] == (7, 8, :close_variant)
}

test "a difference may be only wording if a term is new, or the meanings are spelled or translated alike" {
  known = glossary.starter()
  expect may_be_wording(known, mother, Description { ..mother, location: "Nariz" }, :location)
  expect not may_be_wording(known, mother, Description { ..mother, location: "Chin" }, :location)
  expect may_be_wording(known, mother, Description { ..mother, meaning: "mae" }, :meaning)
  expect not may_be_wording(known, mother, Description { ..mother, meaning: "pai" }, :meaning)
  translated = Description { ..mother, translation: "mother" }
  expect may_be_wording(known, translated, Description { ..translated, meaning: "mamãe" }, :meaning)
}
