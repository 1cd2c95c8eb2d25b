import ../board { Choices }
import ../fixtures { add_card, ana, bia, brought, caio, davi, eva, joined, six_people }
import ./file_refusal { FileRefusal }

// The ids count up from 1. Everyone is from Sul, but for those whom `northern` names.
pub fn listing(names: [Str], northern: [Str] = []) -> Board {
  var board = Board()
  for name in names {
    _ = board.add_person(name, if northern.has(name) { :norte } else { :sul })
  }

  board
}

fn pairs(ids: [(Int, Int)]) -> Pairing { Map.of(ids, it => (PersonId(it.0), PersonId(it.1))) }

// Returns who the file's people are here, leaving out the newcomers.
fn paired(here: Board, file: Board, chosen: Pairing) -> Pairing {
  var pairing = Pairing()
  for id, found in match_up(here, file, chosen) {
    if found.entry() is some(entry) { pairing[id] = entry }
  }

  pairing
}

test "the same name is the same person, whatever their ids, capitals or spaces" {
  (here, file) = (listing(["Ana Lúcia", "Bia", "Caio"]), listing(["caio", "Davi", "ANA  LÚCIA"]))
  expect paired(here, file, Pairing()) == pairs([(1, 3), (3, 1)])
  expect brought(here, file) succeeds
}

test "a pair is suggested where one name differs only in accents or apostrophes" {
  here = listing(["Otávio", "Joana D’Arc", "Sant'Ana", "Luzia"])
  file = listing(["Luiza", "Santana", "joana d'arc", "Otavio"])
  expect suggested(here, file) == pairs([(2, 3), (3, 2), (4, 1)])
}

test "no pair is suggested across regions, with someone who is taken, or when several fit" {
  for (here, file) in [
    (listing(["Otávio"], northern: ["Otávio"]), listing(["Otavio"])),
    (listing(["Otávio"]), listing(["Otavio", "Otávio"])),
    (listing(["Otávio", "Otàvio"]), listing(["Otavio"])),
    (listing(["Otávio"]), listing(["Otavio", "Otàvio"])),
  ] {
    expect suggested(here, file).is_empty()
  }

  // Here the other name that would fit is taken.
  expect suggested(listing(["Otávio", "Otàvio"]), listing(["Otavio", "Otávio"])) == pairs([(1, 2)])
}

test "the editor can pair someone only with a free contributor from their region" {
  here = listing(["Ana", "José", "Davi"], northern: ["Davi"])
  file = listing(["Ana", "Zé", "Zeca"])
  expect paired(here, file, pairs([(2, 2), (3, 2)])) == pairs([(1, 1), (2, 2)])
  for unfit in [(2, 1), (2, 3), (2, 9), (1, 2), (9, 2)] {
    expect paired(here, file, pairs([unfit])) == pairs([(1, 1)])
  }
}

test "anyone who isn't paired is added, with an id that's new here" {
  (before, file) =
    (listing(["Ana", "José"]), listing(["Moacir", "Zé", "Ana"], northern: ["Moacir"]))
  matches = match_up(before, file, pairs([(2, 2)]))
  var here = copy before.community, next_id = 7
  expect admit(edit here, edit next_id, file.community, matches) == pairs([(1, 7), (2, 2), (3, 1)])
  expect here.people.map((_, it) => it.name) == ["Ana", "José", "Moacir"]
  expect here.is_from(PersonId(7), :norte) and next_id == 8
}

test "a person's match says why it's theirs, and an heir is still free to be chosen" {
  var here = listing(["Ana", "Bia", "Caio", "Davi"])
  here.join_people(PersonId(1), PersonId(2))
  file = listing(["Ana", "Beatriz", "Caio", "Eva"])
  matches = match_up(here, file, pairs([(2, 2)]))
  expect matches.values()
    == [:heir(PersonId(2)), :chosen(PersonId(2)), :namesake(PersonId(3)), :newcomer]
  expect candidates(here, file, matches, PersonId(2)) == [PersonId(2), PersonId(4)]
  expect candidates(here, file, matches, PersonId(4)) == [PersonId(4)]
}

test "an answer that the file has under both names comes in once, and is unticked once" {
  var file = six_people()
  id = add_card(edit file, davi, [])
  here = joined(file, ana, bia)
  for person in [ana, bia] { file.answer(person, id, :confirms) }
  var after = copy here
  [verdict] = after.bring_in(file, Choices {}).verdicts else panic("there should be one answer")
  expect after.cards[id].proposals[0].confirmed_by == [bia]
  expect brought(here, file, choices: Choices { unticked_answers: Set.of([verdict.given]) }) == here
}

test "opposite answers under the two names, to cards that are merged here, are both left out" {
  var file = six_people()
  (kept, folded) = (add_card(edit file, davi, []), add_card(edit file, eva, []))
  var here = joined(file, ana, bia)
  here.merge(kept, folded)
  file.answer(ana, kept, :confirms)
  file.answer(bia, folded, :differs)
  expect brought(here, file) == here
}

test "a name is taken as the entry that stays even if the file has never had that entry" {
  var file = six_people()
  _ = add_card(edit file, ana, [bia])
  var here = copy file
  here.join_people(ana, here.add_person("Aninha", each(:sul, :norte)))
  expect brought(here, file) == here
}

test "an entry that was renamed after the join can still be paired with its old name" {
  var file = six_people()
  id = add_card(edit file, davi, [ana, bia])
  var here = joined(file, ana, bia)
  here.rename_person(bia, "Beatriz")
  choices = Choices { pairing: Map.of_pairs([(bia, bia)]) }
  expect brought(here, file, choices: choices) == here
  file.answer(bia, id, :differs)
  expect brought(here, file, choices: choices) fails FileRefusal.unjoinable_file(_)
}

test "two copies that joined the same two, whichever stayed in each, agree" {
  var start = six_people()
  _ = add_card(edit start, ana, [bia, caio])
  _ = add_card(edit start, davi, [ana])
  here = joined(start, ana, bia)
  expect brought(here, each(here, joined(start, bia, ana))) == here
}

test "once someone here has taken the name, the file's is theirs" {
  file = six_people()
  var here = joined(file, ana, bia)
  newcomer = here.add_person("Ana", :sul)
  expect here.bring_in(file, Choices {}).who[ana] == newcomer
}
