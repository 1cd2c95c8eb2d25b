// Works out who a file's people are on the board that it's brought into.
import text_search
import ../board { compared_name }
import ../people { Community, PersonId, Region }

// This goes from a person's id in the file to their id here.
pub type Pairing = Map<PersonId, PersonId>

// Pairs those who have the same name on both boards.
pub fn namesakes(here: Community, file: Community) -> Pairing {
  var owners = Map<Text, PersonId>(), pairing = Pairing()
  for id, person in here.people { owners[compared_name(person.name)] = id }
  for id, person in file.people {
    if owners.get(compared_name(person.name)) is some(owner) { pairing[id] = owner }
  }

  pairing
}

// Returns the namesakes whom the two boards put in different regions.
pub fn clashes(here: Community, file: Community) -> Pairing {
  namesakes(here, file).filter((id, owner) => not here.is_from(owner, file.people[id].region))
}

// Returns a region's contributors here who are paired with nobody.
pub fn unpaired(here: Community, pairing: Pairing, region: Region) -> List<PersonId> {
  taken = Set.of(pairing.values())
  here.people_from(region).filter(id => not taken.has(id))
}

// Pairs the namesakes, and then those whom the editor chose. A choice that doesn't fit is passed
// over, since another tab can change the people while a preview is open.
pub fn pair_up(here: Community, file: Community, chosen: Pairing) -> Pairing {
  var pairing = namesakes(here, file)
  for id, partner in chosen {
    person = file.people.get(id) else continue
    if not pairing.has(id) and unpaired(here, pairing, person.region).has(partner) {
      pairing[id] = partner
    }
  }

  pairing
}

const apostrophes = "'’‘ʼ`´"

fn loose_key(name: Str) -> Text {
  var bare = ""
  for char in name.chars {
    if not apostrophes.chars.any(mark => mark == char) { bare.push_char(char) }
  }

  text_search.fold(compared_name(bare))
}

// Groups people by their region and their name without accents or apostrophes.
fn by_loose_name(community: Community, except: [PersonId]) -> Map<(Region, Text), List<PersonId>> {
  var groups = Map<(Region, Text), List<PersonId>>()
  for id, person in community.people {
    if not except.has(id) {
      groups.get_or_insert((person.region, loose_key(person.name)), []).push(id)
    }
  }

  groups
}

// Pairs names that differ only in accents or apostrophes, where each board has just one that fits.
pub fn suggested(here: Community, file: Community) -> Pairing {
  same = namesakes(here, file)
  candidates = by_loose_name(here, same.values())
  var pairing = Pairing()
  for name, ids in by_loose_name(file, same.keys()) {
    if ids is [id] and candidates.get(name) is some([partner]) { pairing[id] = partner }
  }

  pairing
}

// Adds those of a file's people who aren't paired, and returns who every one of them is here.
pub fn admit(
  edit here: Community,
  edit next_id: Int,
  file: Community,
  pairing: Pairing,
) -> Pairing {
  var who = Pairing()
  for id, person in file.people {
    if pairing.get(id) is some(partner) {
      who[id] = partner
    } else {
      who[id] = PersonId(next_id)
      here.people[PersonId(next_id)] = person
      next_id += 1
    }
  }

  who
}
