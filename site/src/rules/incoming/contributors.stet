// Works out who a file's people are on the board that it's brought into.
import text_search
import ../board { Board }
import ../people { Community, Person, PersonId, Region, name_key }

// This goes from a person's id in the file to their id here.
pub type Pairing = Map<PersonId, PersonId>

// Who one of a file's people is here. It's the first of these that fits.
pub type Match =
  // Their name was joined away here, and this entry has its work.
  | heir(PersonId)
  // This entry has their name.
  | namesake(PersonId)
  // The editor has paired them with this entry.
  | chosen(PersonId)
  | newcomer

// This has each of a file's people, by their id there.
pub type Matches = Map<PersonId, Match>

// Returns the entry here that they are, or none for a newcomer.
pub fn Match.entry(self) -> PersonId? {
  match self {
    :heir(id) | :namesake(id) | :chosen(id) => id
    :newcomer => none
  }
}

// Whether their name leaves it to the editor to say who they are.
pub fn Match.is_open(self) -> Bool { self is :chosen(_) | :newcomer }

// Returns the entry that nobody else can now be paired with. A name that was joined away doesn't
// use up its heir, who may be in the file too, under a name that's since been changed here.
fn Match.used_up(self) -> PersonId? {
  if self is :heir(_) { none } else { @entry() }
}

// A choice that doesn't fit is passed over, since another tab can change the people while a preview
// is open.
pub fn match_up(here: Board, file: Board, chosen: Pairing) -> Matches {
  claim all_fit(here, file.community, chosen, result)
  claim is_one_to_one(result)
  claim every id, partner in chosen { not is_overlooked(here, file, result, id, partner) }

  same = namesakes(here.community, file.community)
  var matches = Matches()
  for id, person in file.community.people {
    invariant every done, found in matches {
      file.community.people.get(done) is some(it)
        and found is not :chosen(_)
        and fits(here, it, chosen.get(done), found)
    }

    invariant every done, _ in file.community.people { _rest.has(done) or matches.has(done) }

    matches[id] = if here.former_names.get(name_key(person.name)) is some(heir) {
      :heir(heir)
    } else if same.get(id) is some(owner) {
      :namesake(owner)
    } else {
      :newcomer
    }
  }

  for id, partner in chosen {
    invariant all_fit(here, file.community, chosen, matches) and is_one_to_one(matches)
    invariant every done, it in chosen {
      _rest.has(done) or not is_overlooked(here, file, matches, done, it)
    }

    if matches.get(id) == :newcomer and candidates(here, file, matches, id).has(partner) {
      matches[id] = :chosen(partner)
    }
  }

  matches
}

// Returns whom the editor can pair one of a file's people with: the contributors here from their
// region whom nobody else has used up.
pub fn candidates(here: Board, file: Board, matches: Matches, id: PersonId) -> List<PersonId> {
  claim every it: PersonId {
    result.has(it)
      == (here.community.is_from(it, file.community.people[id].region)
        and (every other, found in matches { other == id or found.used_up() != it }))
  }

  var taken = Set<PersonId>()
  for other, found in matches {
    invariant every it: PersonId {
      taken.has(it)
        == (any done, was in matches { not _rest.has(done) and done != id and was.used_up() == it })
    }

    if other != id and found.used_up() is some(entry) { taken.add(entry) }
  }

  here.community.people_from(file.community.people[id].region).filter(it => not taken.has(it))
}

spec fn is_unknown(here: Board, name: Str) -> Bool {
  not here.former_names.has(name_key(name))
    and (every _, ours in here.community.people { name_key(ours.name) != name_key(name) })
}

spec fn fits(here: Board, person: Person, choice: PersonId?, found: Match) -> Bool {
  match found {
    :heir(id) => here.former_names.get(name_key(person.name)) == id
    :namesake(id) => {
      here.community.people.get(id) is some(ours) and name_key(ours.name) == name_key(person.name)
    }
    :chosen(id) => {
      is_unknown(here, person.name) and choice == id and here.community.is_from(id, person.region)
    }
    :newcomer => is_unknown(here, person.name)
  }
}

// Whether each of a file's people has a match that fits, and nobody else has one.
spec fn all_fit(here: Board, file: Community, chosen: Pairing, matches: Matches) -> Bool {
  (every id, _ in matches { file.people.has(id) })
    and (every id, person in file.people {
      matches.get(id) is some(found) and fits(here, person, chosen.get(id), found)
    })
}

spec fn is_one_to_one(matches: Matches) -> Bool {
  every id, one in matches {
    every other_id, other in matches {
      id == other_id
        or one is :heir(_) | :newcomer
        or other is :heir(_)
        or one.entry() != other.entry()
    }
  }
}

// Whether someone is left a newcomer, though an entry is from their region and free.
spec fn is_overlooked(
  here: Board,
  file: Board,
  matches: Matches,
  id: PersonId,
  entry: PersonId,
) -> Bool {
  matches.get(id) == :newcomer
    and file.community.people.get(id) is some(person)
    and here.community.is_from(entry, person.region)
    and (every _, other in matches { other != :namesake(entry) and other != :chosen(entry) })
}

spec fn are_namesakes(here: Community, file: Community, id: PersonId, owner: PersonId) -> Bool {
  file.people.get(id) is some(theirs)
    and here.people.get(owner) is some(ours)
    and name_key(theirs.name) == name_key(ours.name)
}

// Pairs those who have the same name on both boards.
fn namesakes(here: Community, file: Community) -> Pairing {
  claim every id, owner in result { are_namesakes(here, file, id, owner) }
  claim every id, _ in file.people {
    every owner, _ in here.people { not are_namesakes(here, file, id, owner) or result.has(id) }
  }

  var owners = Map<Text, PersonId>(), pairing = Pairing()
  for id, person in here.people {
    invariant every key, owner in owners {
      here.people.get(owner) is some(it) and name_key(it.name) == key
    }

    invariant every done, it in here.people { _rest.has(done) or owners.has(name_key(it.name)) }

    owners[name_key(person.name)] = id
  }

  for id, person in file.people {
    invariant every done, owner in pairing { are_namesakes(here, file, done, owner) }
    invariant every done, it in file.people {
      _rest.has(done) or pairing.has(done) or not owners.has(name_key(it.name))
    }

    if owners.get(name_key(person.name)) is some(owner) { pairing[id] = owner }
  }

  pairing
}

const apostrophes = "'’‘ʼ`´"

fn loose_key(name: Str) -> Text {
  var bare = ""
  for char in name.chars {
    if not apostrophes.chars.any(mark => mark == char) { bare.push_char(char) }
  }

  text_search.fold(name_key(bare))
}

// Groups people by their region and their name without accents or apostrophes.
fn by_loose_name(community: Community, except: [PersonId]) -> Map<(Region, Text), List<PersonId>> {
  var groups = Map<(Region, Text), List<PersonId>>()
  for id, person in community.people {
    if not except.has(id) {
      groups.get_or_insert((person.region, loose_key(person.name)), []).push(id)
    }
  }

  groups
}

// Pairs names that differ only in accents or apostrophes, where each board has just one that fits.
pub fn suggested(here: Board, file: Board) -> Pairing {
  same = namesakes(here.community, file.community)
  fitting = by_loose_name(here.community, same.values())
  var pairing = Pairing()
  for name, ids in by_loose_name(file.community, same.keys()) {
    if ids is [id] and fitting.get(name) is some([partner]) { pairing[id] = partner }
  }

  pairing
}

spec fn shares_no_newcomer(who: Pairing, matches: Matches) -> Bool {
  every id, now in who {
    every other, taken in who { id == other or now != taken or matches.get(id) != :newcomer }
  }
}

// Adds the newcomers, and returns who every one of them is here.
pub fn admit(
  edit here: Community,
  edit next_id: Int,
  file: Community,
  matches: Matches,
) -> Pairing {
  proved require every id, _ in here.people { Int(id) < next_id }
  proved require every id, _ in file.people {
    matches.get(id) is some(found) and (if found.entry() is some(entry) { here.people.has(entry) })
  }

  claim here.required == old here.required and next_id >= old next_id
  claim every id, person in old here.people { here.people.get(id) == person }
  claim shares_no_newcomer(result, matches)
  claim every id, person in file.people {
    result.get(id) is some(now)
      and if matches[id].entry() is some(entry) {
        entry == now
      } else {
        not (old here.people).has(now) and here.people.get(now) == person
      }
  }

  var who = Pairing()
  for id, person in file.people {
    invariant next_id >= old next_id and (every it, _ in here.people { Int(it) < next_id })
    invariant every it, was in old here.people { here.people.get(it) == was }
    invariant every done, _ in file.people { _rest.has(done) or who.has(done) }
    invariant every done, now in who {
      file.people.get(done) is some(it)
        and if matches[done].entry() is some(entry) {
          entry == now
        } else {
          Int(now) >= old next_id and here.people.get(now) == it
        }
    }

    invariant shares_no_newcomer(who, matches)

    if matches[id].entry() is some(entry) {
      who[id] = entry
    } else {
      who[id] = PersonId(next_id)
      here.people[PersonId(next_id)] = person
      next_id += 1
    }
  }

  who
}
