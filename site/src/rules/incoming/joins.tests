import ../board { Choices }
import ../fixtures { add_card, ana, bia, brought, caio, davi, eva, joined, six_people }

test "an answer that the file has under both names comes in once, and is unticked once" {
  var file = six_people()
  id = add_card(edit file, davi, [])
  here = joined(file, ana, bia)
  for person in [ana, bia] { file.answer(person, id, :confirms) }
  var after = copy here
  [verdict] = after.bring_in(file, Choices {}).verdicts else panic("there should be one answer")
  expect after.cards[id].proposals[0].confirmed_by == [bia]
  expect brought(here, file, choices: Choices { unticked_answers: Set.of([verdict.given]) }) == here
}

test "opposite answers under the two names, to cards that are merged here, are both left out" {
  var file = six_people()
  (kept, folded) = (add_card(edit file, davi, []), add_card(edit file, eva, []))
  var here = joined(file, ana, bia)
  here.merge(kept, folded)
  file.answer(ana, kept, :confirms)
  file.answer(bia, folded, :differs)
  expect brought(here, file) == here
}

test "a name is taken as the entry that stays even if the file has never had that entry" {
  var file = six_people()
  _ = add_card(edit file, ana, [bia])
  var here = copy file
  here.join_people(ana, here.add_person("Aninha", each(:sul, :norte)))
  expect brought(here, file) == here
}

test "an entry that was renamed after the join can still be paired with its old name" {
  var file = six_people()
  id = add_card(edit file, davi, [ana, bia])
  var here = joined(file, ana, bia)
  here.rename_person(bia, "Beatriz")
  choices = Choices { pairing: Map.of_pairs([(bia, bia)]) }
  expect brought(here, file, choices: choices) == here
  file.answer(bia, id, :differs)
  expect brought(here, file, choices: choices) fails Refusal.unjoinable_file
}

test "two copies that joined the same two, whichever stayed in each, agree" {
  var start = six_people()
  _ = add_card(edit start, ana, [bia, caio])
  _ = add_card(edit start, davi, [ana])
  here = joined(start, ana, bia)
  expect brought(here, each(here, joined(start, bia, ana))) == here
}

test "a file is refused if the join would take one of its answers to another region" {
  var file = six_people()
  id = add_card(edit file, each(bia, davi), [])
  here = joined(file, ana, davi)
  file.answer(ana, id, :confirms)
  expect brought(here, file) fails Refusal.unjoinable_file
  expect obstacles(here, file, contributors.match_up(here, file, Map()))
    == [Obstacle { going: ana, heir: davi, refusal: :answered_elsewhere, cards: [id] }]
}

test "two names here are one in the file, even if it has joined both to a third" {
  var here = six_people()
  file = joined(joined(here, ana, bia), bia, caio)
  expect still_apart(here, file, contributors.match_up(here, file, Map()))
    == [(ana, bia), (ana, caio), (bia, caio)]
  here.remove_person(caio)
  expect brought(here, file) fails Refusal.joined_in_file
}

test "a join in each copy can add up to two names here that are one person" {
  (here, file) = (joined(six_people(), ana, bia), joined(six_people(), caio, ana))
  expect still_apart(here, file, contributors.match_up(here, file, Map())) == [(caio, bia)]
}

test "an entry that the file joined and then renamed can be paired only with the name that went" {
  var here = six_people()
  _ = add_card(edit here, davi, [ana])
  var file = joined(here, ana, bia)
  file.rename_person(bia, "Beatriz")
  expect brought(here, file, choices: Choices {
    pairing: Map.of_pairs([(bia, bia)]),
  }) fails Refusal.joined_in_file

  expect brought(here, file, choices: Choices { pairing: Map.of_pairs([(bia, ana)]) }) == here
}

test "renaming either of the two lets the file in, as does having just one of them" {
  var here = six_people()
  file = joined(here, ana, bia)
  who = each(ana, bia)
  if each(true, false) { here.rename_person(who, "Someone else") } else { here.remove_person(who) }
  expect brought(here, file) succeeds
}

test "once someone here has taken the name, the file's is theirs" {
  file = six_people()
  var here = joined(file, ana, bia)
  newcomer = here.add_person("Ana", :sul)
  expect here.bring_in(file, Choices {}).who[ana] == newcomer
}
