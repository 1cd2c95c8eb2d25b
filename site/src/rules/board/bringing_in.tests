import ../fixtures {
  add_card, ana, bia, brought, caio, davi, eva, flor, mother, publish, six_people,
}

fn first_of(id: CardId) -> Place { Place { card: id, position: 0 } }

// Returns each card's descriptions, as their proposers and meanings.
fn contents(board: Board) -> List<Text> {
  board.cards.map((_, card) => {
    card.proposals
      .map(it => "{board.community.name_of(it.proposer)}'s {it.description.meaning}")
      .join(" + ")
  })
}

test "ids that the two copies gave to different people and cards aren't mixed up" {
  var here = six_people(), file = six_people()
  _ = add_card(edit here, here.add_person("Paula", :sul), [])
  _ = add_card(edit file, file.add_person("Moacir", :norte), [])
  file.set_required(1)
  after = brought(here, file)
  expect contents(after) == ["Paula's mãe", "Moacir's mãe"]
  expect after.community.people.size == 8 and after.community.required == 2
}

test "a description that's here keeps its details, and one in other words is new" {
  var here = six_people()
  id = add_card(edit here, ana, [])
  var file = copy here
  file.correct(ana, id, Description { ..mother, translation: "mum", regions: [:norte] })
  expect brought(here, file) == here
  file.correct(ana, id, Description { ..mother, expression: "NEUTRAL" })
  expect brought(here, file).cards.size == 2 and brought(here, file).cards[id] == here.cards[id]
}

test "a paired person's descriptions are the same ones, and an unpaired person's are new" {
  var here = six_people()
  _ = add_card(edit here, ana, [])
  var file = copy here
  file.rename_person(ana, "Aninha")
  expect contents(brought(here, file)) == ["Ana's mãe", "Aninha's mãe"]
  expect brought(here, file, choices: Choices { pairing: Map.of_pairs([(ana, ana)]) }) == here
}

test "several that fit are paired off in order" {
  var here = six_people()
  ours = [add_card(edit here, ana, []), add_card(edit here, ana, [])]
  var file = six_people()
  _ = add_card(edit file, bia, [])
  theirs = List.filled_by(3, _ => add_card(edit file, ana, []))
  report = here.bring_in(file, Choices {})
  expect theirs.map(id => report.homes[first_of(id)].card) == [ours[0], ours[1], CardId(10)]
}

test "an unticked card stays out, even on a second try when its twin has come in" {
  var file = six_people()
  unwanted = add_card(edit file, ana, [bia])
  _ = add_card(edit file, ana, [caio], description: Description { ..mother, users: "Wanted" })
  choices = Choices { unticked_cards: Set.of([first_of(unwanted)]) }
  after = brought(six_people(), file, choices: choices)
  expect after.cards.map((_, card) => card.description().users) == ["Wanted"]
  expect brought(after, file, choices: choices) == after
}

test "each new description has its own card, and its own progress up to Discussed" {
  var file = six_people()
  id = add_card(edit file, ana, [bia, caio])
  publish(edit file, id)
  file.merge(id, add_card(edit file, davi, [eva, flor]))
  after = brought(six_people(), file)
  expect contents(after) == ["Ana's mãe", "Davi's mãe"]
  expect after.cards.map((_, card) => card.progress()) == [:discussed, :undiscussed]
  expect not after.are_kept_apart(CardId(7), CardId(8))
}

test "cards that the file keeps apart are kept apart just if either is new" {
  var here = six_people()
  (first, second) = (add_card(edit here, ana, []), add_card(edit here, bia, []))
  var file = copy here
  file.merge(second, add_card(edit file, caio, []))
  withdrawn = add_card(edit file, davi, [])
  for other in [second, withdrawn] { file.set_apart(first, other, true) }
  file.withdraw(davi, withdrawn)
  expect brought(here, file).kept_apart == [(first, CardId(9))]
}

// Returns who gave each answer that the preview would list, and what becomes of it.
fn fates(here: Board, file: Board, choices: Choices = Choices {}) -> List<Text> {
  var after = copy here
  after.bring_in(file, choices).verdicts
    .map(it => "{file.community.name_of(it.given.by)} {it.fate.name}")
}

test "an answer goes to its own description, and not to the one that takes its region's" {
  var here = six_people()
  (southern, northern) = (add_card(edit here, ana, []), add_card(edit here, davi, []))
  var file = copy here
  here.merge(southern, northern)
  for id in [southern, northern] { file.answer(eva, id, :confirms) }
  file.answer(bia, northern, :confirms)
  file.answer(flor, southern, :differs)
  proposals = brought(here, file).cards[southern].proposals
  expect proposals.map(it => (it.confirmed_by, it.differs_for))
    == [([eva], [flor]), ([eva, bia], [])]
}

test "an answer is left out if its person had answered the card, proposed it, or gives both" {
  var here = six_people()
  (kept, folded) = (add_card(edit here, ana, [bia, caio]), add_card(edit here, davi, []))
  var file = copy here
  here.merge(kept, folded)
  file.answer(bia, folded, :confirms)
  file.answer(caio, folded, :differs)
  file.answer(davi, kept, :confirms)
  file.answer(eva, kept, :confirms)
  file.answer(eva, folded, :differs)
  expect fates(here, file)
    == ["Davi proposed_here", "Eva contradicted", "Caio answered_here", "Eva contradicted"]
  expect brought(here, file) == here
}

test "a proposer's answer from before a merge isn't listed while it's here too" {
  var here = six_people()
  id = add_card(edit here, ana, [davi])
  here.merge(id, add_card(edit here, davi, []))
  expect fates(here, here) == []
  expect brought(six_people(), here).cards[id].was_confirmed_by(davi)
}

test "an answer that was taken back here is offered again, and can be unticked" {
  var file = six_people()
  id = add_card(edit file, ana, [bia, caio])
  var here = copy file
  for person in [bia, caio] { here.answer(person, id, none) }
  given = FileAnswer { source: first_of(id), by: bia, answer: :confirms }
  choices = Choices { unticked_answers: Set.of([given]) }
  expect fates(here, file, choices: choices) == ["Bia unticked", "Caio added"]
  expect brought(here, file, choices: choices).cards[id].proposals[0].confirmed_by == [caio]
}

test "an answer that a hand-edited file repeats comes in once" {
  var file = six_people()
  id = add_card(edit file, ana, [bia])
  saved = json.encode(file).replace(`"confirmed_by":[2]`, `"confirmed_by":[2,2]`)
  edited = json.decode<Board>(saved)
  expect edited != file and brought(six_people(), edited).cards[id] == file.cards[id]
}

fn texts(board: Board, id: CardId) -> List<Text> { board.cards[id].notes.map(it => it.text) }

test "notes follow a card's own, but for those that it had with the same author and text" {
  var here = six_people()
  id = add_card(edit here, ana, [])
  here.add_note(bia, id, "Shared", false)
  var file = copy here
  here.add_note(bia, id, "Yes", false)
  for (author, text) in [(caio, "Yes"), (bia, "Yes"), (eva, "Again"), (eva, "Again")] {
    file.add_note(author, id, text, false)
  }

  after = brought(here, file)
  expect after.cards[id].notes.map(it => it.author) == [bia, bia, caio, eva, eva]
  expect brought(after, file) == after
}

test "a discussion goes to both cards of a merged one, and comes once from two separated ones" {
  var merged = six_people()
  id = add_card(edit merged, ana, [])
  merged.merge(id, add_card(edit merged, davi, []))
  var separated = copy merged
  other = separated.separate(id, 1)
  var talked = copy merged
  talked.add_note(bia, id, "About both", false)
  expect [id, other].all(it => texts(brought(separated, talked), it) == ["About both"])
  talked.add_note(eva, talked.separate(id, 1), "About one", false)
  expect texts(brought(merged, talked), id) == ["About both", "About one"]
}

test "a question stays open or settled as it is here, and the file's difference is reported" {
  var open = six_people()
  id = add_card(edit open, ana, [])
  open.add_note(bia, id, "Twice?", true)
  var settled = copy open
  settled.settle_question(bia, id, 0)
  for (here, file) in [(open, settled), (settled, open)] {
    var after = copy here
    mismatches = after.bring_in(file, Choices {}).notes.mismatches
    expect after == here
    expect mismatches.map(it => (it.here.note, it.in_file))
      == [(here.cards[id].notes[0], file.cards[id].notes[0].kind)]
  }
}

test "a new question that the file has settled on just one of two cards comes in open" {
  var here = six_people()
  id = add_card(edit here, ana, [])
  here.merge(id, add_card(edit here, davi, []))
  var file = copy here
  file.add_note(bia, id, "Twice?", true)
  _ = file.separate(id, 1)
  file.settle_question(bia, id, 0)
  var after = brought(here, file)
  expect after.cards[id].open_questions() == 1
  expect after.bring_in(copy after, Choices {}).notes.mismatches.is_empty()
}
