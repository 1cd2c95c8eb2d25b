import ../fixtures { add_card, ana, bia, caio, davi, mother, six_people }

test "one person can't be entered twice, however the name is typed" {
  var board = six_people()
  _ = board.add_person("João Lima", :sul)
  expect board.add_person(" joão  LIMA ", :norte) fails Refusal.name_taken
  expect board.rename_person(bia, "ana") fails Refusal.name_taken
  expect board.add_person("  ", :sul) fails Refusal.blank_name
  board.rename_person(ana, "ANA")
  expect board.community.name_of(ana) == "ANA"
}

test "only someone who has taken no part can be removed" {
  var board = six_people()
  id = add_card(edit board, ana, [bia])
  board.add_note(davi, id, "Seen in Belém.", false)
  expect board.remove_person(davi) fails Refusal.person_involved
  expect board.remove_person(ana) fails Refusal.person_involved
  expect board.remove_person(bia) fails Refusal.person_involved
  board.remove_person(caio)
  expect board.propose(caio, mother) fails Refusal.unknown_person
}
