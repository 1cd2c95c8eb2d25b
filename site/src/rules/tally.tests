import ./card { CardId, Proposal }
import ./description { Description }
import ./people { Person }

const ana = PersonId(1)
const bia = PersonId(2)
const caio = PersonId(3)
const davi = PersonId(4)
const eva = PersonId(5)

// Ana, Bia and Caio are from Sul, and Davi and Eva from Norte.
fn five_people() -> Community {
  var community = Community {}
  for id in [ana, bia, caio] {
    community.people[id] = Person { name: "{Int(id)}", region: :sul }
  }

  for id in [davi, eva] {
    community.people[id] = Person { name: "{Int(id)}", region: :norte }
  }

  community
}

fn proposal(proposer: PersonId, confirmed_by: List<PersonId>) -> Proposal {
  description = Description {
    meaning: "mãe",
    handshape: "index",
    location: "nose",
    movement: "tap",
    expression: "neutral",
    regions: [:sul],
  }

  Proposal { proposer, description, confirmed_by }
}

fn regions_of(proposals: List<Proposal>) -> List<Region> {
  confirmed_regions(five_people(), Card { id: CardId(1), proposals })
}

expect regions_of([proposal(ana, [bia, caio])]) == [:sul]
expect regions_of([proposal(ana, [bia, caio, davi, eva])]) == [:norte, :sul]

test "people from different regions don't add up" {
  expect regions_of([proposal(ana, [bia, davi])]) == []
}

test "a proposer's own confirmation doesn't count, even on a duplicate" {
  expect regions_of([proposal(ana, [ana, bia])]) == []
  expect regions_of([proposal(ana, [bia, caio]), proposal(bia, [])]) == []
}

test "someone who confirmed twice counts once" {
  expect regions_of([proposal(ana, [bia, bia])]) == []
  expect regions_of([proposal(ana, [bia]), proposal(davi, [bia])]) == []
  expect regions_of([proposal(ana, [bia]), proposal(davi, [caio])]) == [:sul]
}

test "input is awaited only where the sign is reported and not yet confirmed" {
  community = five_people()
  expect awaited(community, Card { id: CardId(1), proposals: [proposal(ana, [])] }) == [bia, caio]
  expect awaited(community, Card { id: CardId(1), proposals: [proposal(ana, [bia, caio])] }) == []
  expect awaited(community, Card { id: CardId(1), proposals: [proposal(ana, [bia, davi])] })
    == [eva, caio]
}

test "a region runs short of people once someone says that they sign it differently" {
  card = Card {
    id: CardId(1),
    proposals: [Proposal { ..proposal(ana, [bia]), differs_for: [caio] }],
  }

  sul = standing(five_people(), card, :sul)
  expect (sul.missing, sul.shortfall()) == (1, 1)
  expect sul.differing == [caio] and sul.unasked.is_empty()
}
