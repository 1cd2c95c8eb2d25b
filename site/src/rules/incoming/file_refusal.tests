import ../board { Choices }
import ../fixtures { add_card, ana, bia, brought, caio, davi, joined, six_people }
import ./contributors { listing }

fn refusal_for(here: Board, file: Board) -> FileRefusal? {
  find(here, file, contributors.match_up(here, file, Map()))
}

test "a file that has someone in another region is refused" {
  var here = six_people(), file = six_people()
  _ = here.add_person("Paula", :sul)
  _ = file.add_person("paula", :norte)
  expect brought(here, file) fails FileRefusal.other_region(_)
}

test "each name that the boards put in different regions is a clash" {
  here = listing(["Ana", "Bia", "Caio"], northern: ["Caio"])
  file = listing(["Caio", "Bia", "Ana"], northern: ["Ana"])
  expect refusal_for(here, file) == :other_region([
    Clash {
      ours: Person { name: "Caio", region: :norte },
      theirs: Person { name: "Caio", region: :sul },
    },
    Clash {
      ours: Person { name: "Ana", region: :sul },
      theirs: Person { name: "Ana", region: :norte },
    },
  ])
}

test "a file is refused if the join would take one of its answers to another region" {
  var file = six_people()
  id = add_card(edit file, each(bia, davi), [])
  here = joined(file, ana, davi)
  file.answer(ana, id, :confirms)
  expect brought(here, file) fails FileRefusal.unjoinable_file(_)
  expect refusal_for(here, file) == :unjoinable_file([
    Obstacle { going: ana, heir: davi, refusal: :answered_elsewhere, cards: [id] },
  ])
}

test "two names here are one in the file, even if it has joined both to a third" {
  var here = six_people()
  file = joined(joined(here, ana, bia), bia, caio)
  expect refusal_for(here, file) == :joined_in_file([(ana, bia), (ana, caio), (bia, caio)])
  here.remove_person(caio)
  expect brought(here, file) fails FileRefusal.joined_in_file(_)
}

test "a join in each copy can add up to two names here that are one person" {
  (here, file) = (joined(six_people(), ana, bia), joined(six_people(), caio, ana))
  expect refusal_for(here, file) == :joined_in_file([(caio, bia)])
}

test "an entry that the file joined and then renamed can be paired only with the name that went" {
  var here = six_people()
  _ = add_card(edit here, davi, [ana])
  var file = joined(here, ana, bia)
  file.rename_person(bia, "Beatriz")
  expect brought(here, file, choices: Choices {
    pairing: Map.of_pairs([(bia, bia)]),
  }) fails FileRefusal.joined_in_file(_)

  expect brought(here, file, choices: Choices { pairing: Map.of_pairs([(bia, ana)]) }) == here
}

test "renaming either of the two lets the file in, as does having just one of them" {
  var here = six_people()
  file = joined(here, ana, bia)
  who = each(ana, bia)
  if each(true, false) { here.rename_person(who, "Someone else") } else { here.remove_person(who) }
  expect brought(here, file) succeeds
}
