import ./card { CardId, Proposal }
import ./fixtures { ana, bia, caio, davi, eva, flor, mother, six_people }

fn proposal(proposer: PersonId, confirmed_by: List<PersonId>) -> Proposal {
  Proposal { proposer, description: mother, confirmed_by }
}

fn regions_of(proposals: List<Proposal>) -> List<Region> {
  confirmed_regions(six_people().community, Card { id: CardId(1), proposals })
}

expect regions_of([proposal(ana, [bia, caio])]) == [:sul]
expect regions_of([proposal(ana, [bia, caio, davi, eva])]) == [:norte, :sul]

test "people from different regions don't add up" {
  expect regions_of([proposal(ana, [bia, davi])]) == []
}

test "a proposer's own confirmation doesn't count, even on a duplicate" {
  expect regions_of([proposal(ana, [ana, bia])]) == []
  expect regions_of([proposal(ana, [bia, caio]), proposal(bia, [])]) == []
}

test "someone who confirmed twice counts once" {
  expect regions_of([proposal(ana, [bia, bia])]) == []
  expect regions_of([proposal(ana, [bia]), proposal(davi, [bia])]) == []
  expect regions_of([proposal(ana, [bia]), proposal(davi, [caio])]) == [:sul]
}

test "input is awaited only where the sign is reported and not yet confirmed" {
  community = six_people().community
  expect awaited(community, Card { id: CardId(1), proposals: [proposal(ana, [])] }) == [bia, caio]
  expect awaited(community, Card { id: CardId(1), proposals: [proposal(ana, [bia, caio])] }) == []
  expect awaited(community, Card { id: CardId(1), proposals: [proposal(ana, [bia, davi])] })
    == [eva, flor, caio]
}

test "a region runs short of people once someone says that they sign it differently" {
  card = Card {
    id: CardId(1),
    proposals: [Proposal { ..proposal(ana, [bia]), differs_for: [caio] }],
  }

  sul = standing(six_people().community, card, :sul)
  expect (sul.missing, sul.shortfall()) == (1, 1)
  expect sul.differing == [caio] and sul.unasked.is_empty()
}
