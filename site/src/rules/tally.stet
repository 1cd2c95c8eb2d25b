// Works out where a sign is confirmed, and whose input is still needed. Nothing here is stored, so
// no count can go out of date.
import ./card { Card, changes_only_progress }
import ./people { Community, PersonId, Region }

// Returns the contributors whose confirmations count for a region. It goes through the people and
// not through the confirmations, so one who confirmed several merged proposals is met only once.
pub fn supporters(community: Community, card: Card, region: Region) -> List<PersonId> {
  claim every later in 0..result.size {
    every earlier in 0..later { result[earlier] != result[later] }
  }

  claim every id in result {
    community.people.get(id)?.region == region
      and (any proposal in card.proposals { proposal.confirmed_by.has(id) })
      and (every proposal in card.proposals { proposal.proposer != id })
  }

  // Nobody who should count is left out.
  claim every id, person in community.people {
    if person.region == region
        and (any proposal in card.proposals { proposal.confirmed_by.has(id) })
        and (every proposal in card.proposals { proposal.proposer != id }) {
      result.has(id)
    }
  }

  community.people.keys().filter(id => counts_for(community, card, region, id))
}

fn counts_for(community: Community, card: Card, region: Region, id: PersonId) -> Bool {
  community.is_from(id, region) and card.was_confirmed_by(id) and not card.was_proposed_by(id)
}

pub fn is_confirmed_in(community: Community, card: Card, region: Region) -> Bool {
  supporters(community, card, region).size >= community.required
}

pub fn confirmed_regions(community: Community, card: Card) -> List<Region> {
  claim every region: Region {
    result.has(region) == (supporters(community, card, region).size >= community.required)
  }

  Region.all.filter(region => is_confirmed_in(community, card, region))
}

// How a sign stands in one region.
pub data Standing {
  key region: Region,
  supporters: List<PersonId>,
  // These people said that they don't sign it this way.
  differing: List<PersonId>,
  // These people could still add a confirmation.
  unasked: List<PersonId>,
  // A sign is reported in a region if a proposal names it, or someone from there confirms it.
  is_reported: Bool,
  missing: Int,
}

spec fn is_reported_in(community: Community, card: Card, region: Region) -> Bool {
  supporters(community, card, region).size > 0
    or (any proposal in card.proposals { proposal.description.regions.has(region) })
}

pub spec fn has_no_part_in(card: Card, id: PersonId) -> Bool {
  every it in card.proposals {
    it.proposer != id and not it.confirmed_by.has(id) and not it.differs_for.has(id)
  }
}

// Whether someone has yet to answer, and is from where the sign is reported but not yet confirmed.
pub spec fn is_needed(community: Community, card: Card, id: PersonId) -> Bool {
  community.people.get(id) is some(person)
    and has_no_part_in(card, id)
    and is_reported_in(community, card, person.region)
    and supporters(community, card, person.region).size < community.required
}

pub fn standing(community: Community, card: Card, region: Region) -> Standing {
  claim (result.missing == 0) == is_confirmed_in(community, card, region)
  claim result.region == region and result.supporters == supporters(community, card, region)
  claim result.missing == max(community.required - result.supporters.size, 0)
  claim result.is_reported == is_reported_in(community, card, region)
  claim every id: PersonId {
    result.unasked.has(id)
      == (community.people.get(id)?.region == region and has_no_part_in(card, id))
  }

  counted = supporters(community, card, region)
  locals = community.people_from(region).filter(id => not card.was_proposed_by(id))
  prove every id: PersonId {
    has_no_part_in(card, id) == (not card.was_proposed_by(id) and card.answer_of(id) is none)
  }

  prove every id: PersonId {
    locals.has(id) == (community.is_from(id, region) and not card.was_proposed_by(id))
  }

  is_named = card.proposals.any(proposal => proposal.description.regions.has(region))
  Standing {
    region,
    differing: locals.filter(id => card.answer_of(id) == :differs),
    unasked: locals.filter(id => card.answer_of(id) is none),
    is_reported: is_named or not counted.is_empty(),
    missing: max(community.required - counted.size, 0),
    supporters: counted,
  }
}

pub fn standings(community: Community, card: Card) -> List<Standing> {
  claim result.size == Region.all.size
  claim every region: Region { result[Int(region)] == standing(community, card, region) }

  Region.all.map(region => standing(community, card, region))
}

pub fn Standing.is_confirmed(self) -> Bool { @missing == 0 }

pub fn Standing.is_waiting(self) -> Bool { @is_reported and @missing > 0 }

// Whether the region can't do without any of those who are left.
pub fn Standing.needs_everyone(self) -> Bool { @missing >= @unasked.size }

// How many people the region would lack even if all who are left confirmed.
pub fn Standing.shortfall(self) -> Int { max(@missing - @unasked.size, 0) }

// Returns everyone whose answer could help to confirm the sign where it's still waiting.
pub fn awaited(community: Community, card: Card) -> List<PersonId> {
  claim every id: PersonId { result.has(id) == is_needed(community, card, id) }

  standings(community, card).filter(it => it.is_waiting()).flat_map(it => it.unasked)
}

// After a merge, a region's count is the number of people from there who confirmed either card and
// proposed neither. Someone who confirmed both is one person.
pub proof fn merging_counts_nobody_twice(
  community: Community,
  first: Card,
  second: Card,
  region: Region,
) {
  claim supporters(community, first.merged_with(second), region).size
    == community.people.keys().count(id => {
      community.is_from(id, region)
        and (first.was_confirmed_by(id) or second.was_confirmed_by(id))
        and not (first.was_proposed_by(id) or second.was_proposed_by(id))
    })
}

// Moving a card from one column to another can't confirm it anywhere, or cost it a region.
pub proof fn moving_changes_no_count(community: Community, before: Card, after: Card) {
  require changes_only_progress(before, after)
  claim every region: Region {
    supporters(community, after, region) == supporters(community, before, region)
  }

  prove every region: Region {
    supporters(community, after, region) == supporters(community, before, region)
  } by {
    filter_same(
      community.people.keys(),
      id => counts_for(community, after, region, id),
      id => counts_for(community, before, region, id),
    )
  }
}
