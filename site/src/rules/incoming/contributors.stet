// Works out who a file's people are on the board that it's brought into.
import text_search
import ../people { Community, PersonId, Region, name_key }

// This goes from a person's id in the file to their id here.
pub type Pairing = Map<PersonId, PersonId>

pub spec fn are_namesakes(here: Community, file: Community, id: PersonId, owner: PersonId) -> Bool {
  file.people.get(id) is some(theirs)
    and here.people.get(owner) is some(ours)
    and name_key(theirs.name) == name_key(ours.name)
}

pub spec fn is_one_to_one(pairing: Pairing) -> Bool {
  every id, partner in pairing {
    every other, taken in pairing { id == other or partner != taken }
  }
}

pub spec fn keeps_regions(here: Community, file: Community, pairing: Pairing) -> Bool {
  every id, partner in pairing {
    file.people.get(id) is some(person) and here.is_from(partner, person.region)
  }
}

// Pairs those who have the same name on both boards.
pub fn namesakes(here: Community, file: Community) -> Pairing {
  claim every id, owner in result { are_namesakes(here, file, id, owner) }
  claim every id, _ in file.people {
    every owner, _ in here.people { not are_namesakes(here, file, id, owner) or result.has(id) }
  }

  var owners = Map<Text, PersonId>(), pairing = Pairing()
  for id, person in here.people {
    invariant every key, owner in owners {
      here.people.get(owner) is some(it) and name_key(it.name) == key
    }

    invariant every done, it in here.people { _rest.has(done) or owners.has(name_key(it.name)) }

    owners[name_key(person.name)] = id
  }

  for id, person in file.people {
    invariant every done, owner in pairing { are_namesakes(here, file, done, owner) }
    invariant every done, it in file.people {
      _rest.has(done) or pairing.has(done) or not owners.has(name_key(it.name))
    }

    if owners.get(name_key(person.name)) is some(owner) { pairing[id] = owner }
  }

  pairing
}

// Returns the namesakes whom the two boards put in different regions.
pub fn clashes(here: Community, file: Community) -> Pairing {
  claim result.is_empty() == keeps_regions(here, file, namesakes(here, file))

  namesakes(here, file).filter((id, owner) => not here.is_from(owner, file.people[id].region))
}

// Returns a region's contributors here who are paired with nobody.
pub fn unpaired(here: Community, pairing: Pairing, region: Region) -> List<PersonId> {
  taken = Set.of(pairing.values())
  here.people_from(region).filter(id => not taken.has(id))
}

// Pairs the namesakes, and then those whom the editor chose. A choice that doesn't fit is passed
// over, since another tab can change the people while a preview is open.
pub fn pair_up(here: Community, file: Community, chosen: Pairing) -> Pairing {
  spec same = namesakes(here, file)

  claim every id, owner in same { result.get(id) == owner }
  claim every id, partner in result { same.get(id) == partner or chosen.get(id) == partner }
  claim if is_one_to_one(same) { is_one_to_one(result) }
  claim if keeps_regions(here, file, same) { keeps_regions(here, file, result) }

  var pairing = namesakes(here, file)
  for id, partner in chosen {
    person = file.people.get(id) else continue
    if not pairing.has(id) and unpaired(here, pairing, person.region).has(partner) {
      pairing[id] = partner
    }
  }

  pairing
}

const apostrophes = "'’‘ʼ`´"

fn loose_key(name: Str) -> Text {
  var bare = ""
  for char in name.chars {
    if not apostrophes.chars.any(mark => mark == char) { bare.push_char(char) }
  }

  text_search.fold(name_key(bare))
}

// Groups people by their region and their name without accents or apostrophes.
fn by_loose_name(community: Community, except: [PersonId]) -> Map<(Region, Text), List<PersonId>> {
  var groups = Map<(Region, Text), List<PersonId>>()
  for id, person in community.people {
    if not except.has(id) {
      groups.get_or_insert((person.region, loose_key(person.name)), []).push(id)
    }
  }

  groups
}

// Pairs names that differ only in accents or apostrophes, where each board has just one that fits.
pub fn suggested(here: Community, file: Community) -> Pairing {
  same = namesakes(here, file)
  candidates = by_loose_name(here, same.values())
  var pairing = Pairing()
  for name, ids in by_loose_name(file, same.keys()) {
    if ids is [id] and candidates.get(name) is some([partner]) { pairing[id] = partner }
  }

  pairing
}

spec fn shares_no_newcomer(who: Pairing, pairing: Pairing) -> Bool {
  every id, now in who {
    every other, taken in who { id == other or now != taken or pairing.has(id) }
  }
}

// Adds those of a file's people who aren't paired, and returns who every one of them is here.
pub fn admit(
  edit here: Community,
  edit next_id: Int,
  file: Community,
  pairing: Pairing,
) -> Pairing {
  proved require every id, _ in here.people { Int(id) < next_id }
  proved require every _, partner in pairing { here.people.has(partner) }
  claim here.required == old here.required and next_id >= old next_id
  claim every id, person in old here.people { here.people.get(id) == person }
  claim shares_no_newcomer(result, pairing)
  claim every id, person in file.people {
    result.get(id) is some(now)
      and if pairing.has(id) {
        pairing[id] == now
      } else {
        not (old here.people).has(now) and here.people.get(now) == person
      }
  }

  var who = Pairing()
  for id, person in file.people {
    invariant next_id >= old next_id and (every it, _ in here.people { Int(it) < next_id })
    invariant every it, was in old here.people { here.people.get(it) == was }
    invariant every done, _ in file.people { _rest.has(done) or who.has(done) }
    invariant every done, now in who {
      file.people.get(done) is some(it)
        and if pairing.has(done) {
          pairing[done] == now
        } else {
          Int(now) >= old next_id and here.people.get(now) == it
        }
    }

    invariant shares_no_newcomer(who, pairing)

    if pairing.get(id) is some(partner) {
      who[id] = partner
    } else {
      who[id] = PersonId(next_id)
      here.people[PersonId(next_id)] = person
      next_id += 1
    }
  }

  who
}
