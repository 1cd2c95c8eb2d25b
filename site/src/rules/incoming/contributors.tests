import ../people { Person }

// The ids count up from 1. Everyone is from Sul, but for those whom `northern` names.
fn community(names: [Str], northern: [Str] = []) -> Community {
  var people = Map<PersonId, Person>()
  for at, name in names {
    people[PersonId(at + 1)] = Person {
      name,
      region: if northern.has(name) { :norte } else { :sul },
    }
  }

  Community { people }
}

fn pairs(ids: [(Int, Int)]) -> Pairing { Map.of(ids, it => (PersonId(it.0), PersonId(it.1))) }

test "the same name is the same person, whatever their ids, capitals or spaces" {
  (here, file) =
    (community(["Ana Lúcia", "Bia", "Caio"]), community(["caio", "Davi", "ANA  LÚCIA"]))
  expect pair_up(here, file, Pairing()) == pairs([(1, 3), (3, 1)])
  expect clashes(here, file).is_empty()
}

test "each name that the boards put in different regions is a clash" {
  here = community(["Ana", "Bia", "Caio"], northern: ["Caio"])
  expect clashes(here, community(["Caio", "Bia", "Ana"], northern: ["Ana"]))
    == pairs([(1, 3), (3, 1)])
}

test "a pair is suggested where one name differs only in accents or apostrophes" {
  here = community(["Otávio", "Joana D’Arc", "Sant'Ana", "Luzia"])
  file = community(["Luiza", "Santana", "joana d'arc", "Otavio"])
  expect suggested(here, file) == pairs([(2, 3), (3, 2), (4, 1)])
}

test "no pair is suggested across regions, with someone who is taken, or when several fit" {
  for (here, file) in [
    (community(["Otávio"], northern: ["Otávio"]), community(["Otavio"])),
    (community(["Otávio"]), community(["Otavio", "Otávio"])),
    (community(["Otávio", "Otàvio"]), community(["Otavio"])),
    (community(["Otávio"]), community(["Otavio", "Otàvio"])),
  ] {
    expect suggested(here, file).is_empty()
  }

  // Here the other name that would fit is taken.
  expect suggested(community(["Otávio", "Otàvio"]), community(["Otavio", "Otávio"]))
    == pairs([(1, 2)])
}

test "the editor can pair someone only with a free contributor from their region" {
  here = community(["Ana", "José", "Davi"], northern: ["Davi"])
  file = community(["Ana", "Zé", "Zeca"])
  expect pair_up(here, file, pairs([(2, 2), (3, 2)])) == pairs([(1, 1), (2, 2)])
  for unfit in [(2, 1), (2, 3), (2, 9), (1, 2), (9, 2)] {
    expect pair_up(here, file, pairs([unfit])) == pairs([(1, 1)])
  }
}

test "anyone who isn't paired is added, with an id that's new here" {
  var here = community(["Ana", "José"]), next_id = 7
  file = community(["Moacir", "Zé", "Ana"], northern: ["Moacir"])
  pairing = pair_up(here, file, pairs([(2, 2)]))
  expect admit(edit here, edit next_id, file, pairing) == pairs([(1, 7), (2, 2), (3, 1)])
  expect here.people.map((_, it) => it.name) == ["Ana", "José", "Moacir"]
  expect here.is_from(PersonId(7), :norte) and next_id == 8
}
