import ../fixtures { add_card, ana, bia, caio, davi, eva, mother, six_people }

fn saved_after_a_merge() -> Text {
  var board = six_people()
  first = add_card(edit board, ana, [bia])
  board.change_glossary(it => it.link(:handshape, "Index", "Pointer"))
  reworded = Description { ..mother, handshape: "Pointer" }
  board.merge(first, add_card(edit board, davi, [], description: reworded))
  json.encode(board)
}

test "a board reads back as it was saved" {
  expect json.encode(json.decode<Board>(saved_after_a_merge())) == saved_after_a_merge()
}

test "a file that breaks a rule isn't a board" {
  saved = saved_after_a_merge()
  for (from, to) in [
    (`"handshape":"Pointer"`, `"handshape":"Claw"`),
    (`"name":"Caio"`, `"name":"bia"`),
    (`"required":2`, `"required":0`),
    (`"next_id":9`, `"next_id":7`),
  ] {
    expect saved.contains(from)
    expect json.try_decode<Board>(saved.replace(from, to)) is none
  }

  expect json.try_decode<Board>(`{}`) is none
}

test "a file can't name someone who isn't a contributor, whether or not the id is still to come" {
  var board = six_people()
  first = add_card(edit board, ana, [])
  second = add_card(edit board, davi, [bia])
  board.answer(caio, second, :differs)
  board.add_note(eva, second, "Seen in Belém.", false)
  board.merge(first, second)
  saved = json.encode(board)
  nobody = each(0, Int(first), board.next_id)
  for (from, to) in [
    (`"proposer":4`, "\"proposer\":{nobody}"),
    (`"confirmed_by":[2]`, "\"confirmed_by\":[2,{nobody}]"),
    (`"differs_for":[3]`, "\"differs_for\":[3,{nobody}]"),
    (`"author":5`, "\"author\":{nobody}"),
  ] {
    expect saved.contains(from)
    expect json.try_decode<Board>(saved.replace(from, to)) is none
  }
}

test "a file can't keep a card apart from one that's still to come, but may from one that's gone" {
  var board = six_people()
  first = add_card(edit board, ana, [])
  second = add_card(edit board, davi, [])
  expect board.set_apart(first, CardId(board.next_id), true) fails Refusal.unknown_card
  board.set_apart(first, second, true)
  board.withdraw(davi, second)
  saved = json.encode(board)
  expect saved.contains(`"kept_apart":[[7,8]]`) and json.try_decode<Board>(saved) == board
  for pair in ["[[7,9]]", "[[9,7]]"] {
    expect json.try_decode<Board>(saved.replace("[[7,8]]", pair)) is none
  }
}

test "a file can't remember a name that it lists, or one whose work has gone to nobody" {
  var board = six_people()
  board.join_people(ana, bia)
  saved = json.encode(board)
  expect saved.contains(`{"ana":2}`) and json.try_decode<Board>(saved) == board
  for edited in [`{"caio":2}`, `{"ana":1}`] {
    expect json.try_decode<Board>(saved.replace(`{"ana":2}`, edited)) is none
  }
}

test "a board from before joins were remembered opens with all its work, and remembers none" {
  (saved, field) = (saved_after_a_merge(), `"former_names":{},`)
  expect saved.contains(field)
  expect json.encode(json.decode<Board>(saved.replace(field, ""))) == saved
}

test "a board opens again, whatever names were typed" (names: List<Text>) {
  var board = six_people()
  for name in names {
    _ = board.add_person(name, :sul) catch _ { continue }
  }

  expect json.try_decode<Board>(json.encode(board)) == board
}

test "a board from before descriptions had their own progress keeps each card's" {
  sign = `{"meaning":"mãe","handshape":"Index","location":"Nose","movement":"Taps","expression":"Neutral"}`
  saved = """
    \{"community":\{"people":[[1,\{"name":"Ana","region":"sul"}],[2,\{"name":"Bia","region":"sul"}],
      [3,\{"name":"Caio","region":"sul"}]],"required":1},"glossary":\{"terms":[]},
    "cards":[[4,\{"id":4,"proposals":[\{"proposer":1,"description":{sign},"confirmed_by":[3]},
      \{"proposer":2,"description":{sign},"confirmed_by":[3]}],"notes":[],"progress":"published"}]],
    "kept_apart":[],"next_id":6}
    """
  var board = json.decode<Board>(saved)
  _ = board.separate(CardId(4), 1)
  expect board.cards.map((_, card) => board.stage(card)) == [:published, :published]
}

test "a board from when the apostrophes differed opens, with its merged cards and joined words" {
  form = `"handshape":"Index","location":"Nose","movement":"Taps","expression":"Neutral"`
  saved = """
    \{"community":\{"people":[[1,\{"name":"Ana","region":"sul"}]],"required":2},
    "glossary":\{"terms":[
      [["meaning","caixa d’água"],\{"name":"Caixa d’água","head":"caixa d’água"}],
      [["meaning","reservatório"],\{"name":"reservatório","head":"caixa d’água"}],
      [["meaning","cisterna"],\{"name":"cisterna","head":"cisterna"}],
      [["meaning","caixa d'água"],\{"name":"caixa d'água","head":"cisterna"}],
      [["meaning","nascente"],\{"name":"nascente","head":"olho d’água"}],
      [["meaning","olho d’água"],\{"name":"Olho d’água","head":"olho d’água"}]]},
    "cards":[
      [2,\{"id":2,"proposals":[\{"proposer":1,"description":\{"meaning":"caixa d’água",{form}}},
        \{"proposer":1,"description":\{"meaning":"reservatório",{form}}}]}],
      [3,\{"id":3,"proposals":[\{"proposer":1,"description":\{"meaning":"cisterna",{form}}},
        \{"proposer":1,"description":\{"meaning":"caixa d'água",{form}}}]}]],
    "kept_apart":[],"next_id":4}
    """
  var board = json.decode<Board>(saved)
  board.merge(CardId(2), CardId(3))
  expect board.cards[CardId(2)].proposals.map(it => it.description.meaning)
    == ["caixa d’água", "reservatório", "cisterna", "caixa d'água"]
  expect board.glossary.groups(:meaning).map(it => it.names)
    == [["cisterna", "Caixa d’água", "reservatório"], ["Olho d’água", "nascente"]]
}
