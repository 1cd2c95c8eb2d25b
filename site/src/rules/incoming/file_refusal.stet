// Works out why a file can't be brought in, once it's known who its people are.
import ../board { Board }
import ../card { Card, CardId }
import ../people { Person, PersonId, name_key }
import ../refusal { Refusal }
import ./contributors { Matches }

// One name, as each board has it.
pub data Clash { ours: Person, theirs: Person }

// Why one of the file's people can't be joined there to their heir, and the file's cards that are
// in the way.
pub data Obstacle { going: PersonId, heir: PersonId, refusal: Refusal, cards: List<CardId> }

// Each case has all the people who stop the file in that way.
pub type FileRefusal =
  // The two boards put these names in different regions.
  | other_region(List<Clash>)
  // The file has each of these pairs of entries here as one person.
  | joined_in_file(List<(PersonId, PersonId)>)
  // These joins were made here, and would be refused in the file.
  | unjoinable_file(List<Obstacle>)

pub fn FileRefusal.refusal(self) -> Refusal {
  match self {
    :other_region(_) => :other_region
    :joined_in_file(_) => :joined_in_file
    :unjoinable_file(_) => :unjoinable_file
  }
}

// Returns the first of the three that applies, or none if the file can come in.
pub fn find(here: Board, file: Board, matches: Matches) -> FileRefusal? {
  claim (result is none)
    == not (has_namesake_elsewhere(here, file, matches)
      or has_joined_two_of(file, here, matches)
      or is_blocked(here, file, matches))

  in_two_regions = clashes(here, file, matches)
  if not in_two_regions.is_empty() { return :other_region(in_two_regions) }
  pairs = still_apart(here, file, matches)
  if not pairs.is_empty() { return :joined_in_file(pairs) }
  refused_joins = obstacles(here, file, matches)
  if not refused_joins.is_empty() { return :unjoinable_file(refused_joins) }
  none
}

pub spec fn has_namesake_elsewhere(here: Board, file: Board, matches: Matches) -> Bool {
  any id, person in file.community.people {
    matches.get(id) is some(:namesake(owner)) and not here.community.is_from(owner, person.region)
  }
}

fn clashes(here: Board, file: Board, matches: Matches) -> List<Clash> {
  claim result.is_empty() == not has_namesake_elsewhere(here, file, matches)

  var found = List<Clash>()
  for id, theirs in file.community.people {
    if matches[id] is :namesake(owner) and not here.community.is_from(owner, theirs.region) {
      found.push(Clash { ours: here.community.people[owner], theirs })
    }
  }

  found
}

// Whether a name is an entry's own, or one that was joined to it.
spec fn goes_by(board: Board, id: PersonId, name: Str) -> Bool {
  board.former_names.get(name_key(name)) == id
    or (board.community.people.get(id) is some(it) and name_key(it.name) == name_key(name))
}

// Whether the file has joined away a name that's listed here, to someone who is another entry here.
pub spec fn has_joined_two_of(file: Board, here: Board, matches: Matches) -> Bool {
  any first, one in here.community.people {
    any second, other in here.community.people {
      first != second
        and file.former_names.get(name_key(one.name)) is some(entry)
        and (goes_by(file, entry, other.name)
          or goes_by(here, second, file.community.people[entry].name)
          or matches.get(entry)?.entry() == second)
    }
  }
}

// Returns the pairs of entries here that the file has as one person, with a name that it has joined
// away first.
fn still_apart(here: Board, file: Board, matches: Matches) -> List<(PersonId, PersonId)> {
  claim result.is_empty() == not has_joined_two_of(file, here, matches)

  var found = List<(PersonId, PersonId)>()
  for going, person in here.community.people {
    entry = file.former_names.get(name_key(person.name)) else continue
    file_name = name_key(file.community.people[entry].name)
    for staying, other in here.community.people {
      name = name_key(other.name)
      is_same = name == file_name
        or file.former_names.get(name) == entry
        or here.former_names.get(file_name) == staying
        or matches.get(entry)?.entry() == staying
      if is_same and going != staying and not found.has((staying, going)) {
        found.push((going, staying))
      }
    }
  }

  found
}

// Whether making this board's joins in the file would take an answer to another region, or give one
// person opposite answers.
pub spec fn is_blocked(here: Board, file: Board, matches: Matches) -> Bool {
  any going, _ in matches {
    takes_answer_elsewhere(here, file, matches, going) or disagrees_with_self(file, matches, going)
  }
}

// An answer to a description of their own doesn't count, under whichever of their names from that
// region they proposed it.
spec fn takes_answer_elsewhere(
  here: Board,
  file: Board,
  matches: Matches,
  going: PersonId,
) -> Bool {
  matches.get(going) is some(:heir(heir))
    and file.community.people.get(going) is some(person)
    and not here.community.is_from(heir, person.region)
    and (any _, card in file.cards {
      any it in card.proposals {
        (it.confirmed_by.has(going) or it.differs_for.has(going))
          and not (matches.get(it.proposer) == :heir(heir)
            and file.community.is_from(it.proposer, person.region))
      }
    })
}

spec fn disagrees_with_self(file: Board, matches: Matches, going: PersonId) -> Bool {
  any other, found in matches {
    other != going
      and matches.get(going) is some(:heir(heir))
      and found.entry() == heir
      and (any _, card in file.cards { board.disagree(card, going, other) })
  }
}

// Returns what would stop this board's joins from being made in the file.
fn obstacles(here: Board, file: Board, matches: Matches) -> List<Obstacle> {
  claim result.is_empty() == not is_blocked(here, file, matches)

  var found = List<Obstacle>()
  for going, matched in matches {
    invariant found.is_empty() == (every done, _ in matches {
      _rest.has(done)
        or not (takes_answer_elsewhere(here, file, matches, done)
          or disagrees_with_self(file, matches, done))
    })

    :heir(heir) = matched else continue
    answered = answered_elsewhere(here, file, matches, going, heir)
    disputed = answered_both_ways(file, matches, going, heir)
    if not answered.is_empty() {
      found.push(Obstacle { going, heir, refusal: :answered_elsewhere, cards: answered })
    } else if not disputed.is_empty() {
      found.push(Obstacle { going, heir, refusal: :opposite_answers, cards: disputed })
    }
  }

  found
}

fn answered_elsewhere(
  here: Board,
  file: Board,
  matches: Matches,
  going: PersonId,
  heir: PersonId,
) -> List<CardId> {
  proved require matches.get(going) == :heir(heir)
  claim result.is_empty() == not takes_answer_elsewhere(here, file, matches, going)

  region = file.community.people[going].region
  if here.community.is_from(heir, region) { return [] }
  file.cards.keys().filter(id => file.cards[id].proposals.any(it => {
    it.was_answered_by(going)
      and not (matches.get(it.proposer) == :heir(heir)
        and file.community.is_from(it.proposer, region))
  }))
}

// Returns the file's cards on which a name disagrees with any other that's the same entry here.
fn answered_both_ways(
  file: Board,
  matches: Matches,
  going: PersonId,
  heir: PersonId,
) -> List<CardId> {
  proved require matches.get(going) == :heir(heir)
  claim result.is_empty() == not disagrees_with_self(file, matches, going)

  other_names = matches.keys().filter(other => other != going and matches[other].entry() == heir)
  file.cards.keys().filter(id => is_disputed_with(file.cards[id], going, other_names))
}

fn is_disputed_with(card: Card, going: PersonId, others: [PersonId]) -> Bool {
  claim result == (any other in others { board.disagree(card, going, other) })

  others.any(other => board.is_disputed(card, going, other))
}
