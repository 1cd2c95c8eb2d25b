import ./joins

// The ids count up from 1. Everyone is from Sul, but for those whom `northern` names.
fn listing(names: [Str], northern: [Str] = []) -> Board {
  var board = Board()
  for name in names {
    _ = board.add_person(name, if northern.has(name) { :norte } else { :sul })
  }

  board
}

fn pairs(ids: [(Int, Int)]) -> Pairing { Map.of(ids, it => (PersonId(it.0), PersonId(it.1))) }

// Returns who the file's people are here, leaving out the newcomers.
fn paired(here: Board, file: Board, chosen: Pairing) -> Pairing {
  var pairing = Pairing()
  for id, found in match_up(here, file, chosen) {
    if found.entry() is some(entry) { pairing[id] = entry }
  }

  pairing
}

fn clashes(here: Board, file: Board) -> Pairing {
  Map.of_pairs(joins.clashes(here, file, match_up(here, file, Pairing())))
}

test "the same name is the same person, whatever their ids, capitals or spaces" {
  (here, file) = (listing(["Ana Lúcia", "Bia", "Caio"]), listing(["caio", "Davi", "ANA  LÚCIA"]))
  expect paired(here, file, Pairing()) == pairs([(1, 3), (3, 1)])
  expect clashes(here, file).is_empty()
}

test "each name that the boards put in different regions is a clash" {
  here = listing(["Ana", "Bia", "Caio"], northern: ["Caio"])
  expect clashes(here, listing(["Caio", "Bia", "Ana"], northern: ["Ana"]))
    == pairs([(1, 3), (3, 1)])
}

test "a pair is suggested where one name differs only in accents or apostrophes" {
  here = listing(["Otávio", "Joana D’Arc", "Sant'Ana", "Luzia"])
  file = listing(["Luiza", "Santana", "joana d'arc", "Otavio"])
  expect suggested(here, file) == pairs([(2, 3), (3, 2), (4, 1)])
}

test "no pair is suggested across regions, with someone who is taken, or when several fit" {
  for (here, file) in [
    (listing(["Otávio"], northern: ["Otávio"]), listing(["Otavio"])),
    (listing(["Otávio"]), listing(["Otavio", "Otávio"])),
    (listing(["Otávio", "Otàvio"]), listing(["Otavio"])),
    (listing(["Otávio"]), listing(["Otavio", "Otàvio"])),
  ] {
    expect suggested(here, file).is_empty()
  }

  // Here the other name that would fit is taken.
  expect suggested(listing(["Otávio", "Otàvio"]), listing(["Otavio", "Otávio"])) == pairs([(1, 2)])
}

test "the editor can pair someone only with a free contributor from their region" {
  here = listing(["Ana", "José", "Davi"], northern: ["Davi"])
  file = listing(["Ana", "Zé", "Zeca"])
  expect paired(here, file, pairs([(2, 2), (3, 2)])) == pairs([(1, 1), (2, 2)])
  for unfit in [(2, 1), (2, 3), (2, 9), (1, 2), (9, 2)] {
    expect paired(here, file, pairs([unfit])) == pairs([(1, 1)])
  }
}

test "anyone who isn't paired is added, with an id that's new here" {
  (before, file) =
    (listing(["Ana", "José"]), listing(["Moacir", "Zé", "Ana"], northern: ["Moacir"]))
  matches = match_up(before, file, pairs([(2, 2)]))
  var here = copy before.community, next_id = 7
  expect admit(edit here, edit next_id, file.community, matches) == pairs([(1, 7), (2, 2), (3, 1)])
  expect here.people.map((_, it) => it.name) == ["Ana", "José", "Moacir"]
  expect here.is_from(PersonId(7), :norte) and next_id == 8
}

test "a person's match says why it's theirs, and an heir is still free to be chosen" {
  var here = listing(["Ana", "Bia", "Caio", "Davi"])
  here.join_people(PersonId(1), PersonId(2))
  file = listing(["Ana", "Beatriz", "Caio", "Eva"])
  matches = match_up(here, file, pairs([(2, 2)]))
  expect matches.values()
    == [:heir(PersonId(2)), :chosen(PersonId(2)), :namesake(PersonId(3)), :newcomer]
  expect candidates(here, file, matches, PersonId(2)) == [PersonId(2), PersonId(4)]
  expect candidates(here, file, matches, PersonId(4)) == [PersonId(4)]
}
