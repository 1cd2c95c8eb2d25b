// Runs random sessions on the board and on a plain model that's written from the brief alone.
import ./board { Board }
import ./card { CardId }
import ./description { Description }
import ./fixtures { mother, six_people }
import ./people { PersonId, Region }
import ./tally

type Who = Int where 1 <= it <= 6
type Slot = Int where 0 <= it <= 2
type Place = nose | chin
type Few = Int where 1 <= it <= 3

type Step =
  | propose(Who, Place)
  | confirm(Who, Slot)
  | take_back(Who, Slot)
  | merge(Slot, Slot)
  | demand(Few)

data Sign { id: CardId, place: Place, proposers: Set<Int>, confirmers: Set<Int> = Set() }

// People 1 to 3 are from Sul, and 4 to 6 from Norte.
fn Sign.regions(self, required: Int) -> List<Region> {
  counted = @confirmers.difference(@proposers)
  var regions = List<Region>()
  if counted.count(who => who >= 4) >= required { regions.push(:norte) }
  if counted.count(who => who <= 3) >= required { regions.push(:sul) }
  regions
}

data Session { board: Board, signs: List<Sign> = [], required: Int = 2 }

fn Session.propose(edit self, who: Int, place: Place) {
  id = @board.propose(PersonId(who), Description { ..mother, location: place.name })
  @signs.push(Sign { id, place, proposers: Set.of([who]) })
}

fn Session.answer(edit self, who: Int, slot: Int, confirms: Bool) {
  edit sign = @signs.get(slot) else return
  @board.answer(PersonId(who), sign.id, if confirms { :confirms } else { none }) catch _ {
    expect sign.proposers.has(who)
    return
  }

  expect not sign.proposers.has(who)
  if confirms { sign.confirmers.add(who) } else { sign.confirmers.swap_remove(who) }
}

fn Session.merge(edit self, kept_slot: Int, folded_slot: Int) {
  kept = copy (@signs.get(kept_slot) else return)
  folded = copy (@signs.get(folded_slot) else return)
  merged = Sign {
    ..kept,
    proposers: kept.proposers.union(folded.proposers),
    confirmers: kept.confirmers.union(folded.confirmers),
  }

  before = kept.regions(@required) + folded.regions(@required)
  is_allowed = kept_slot != folded_slot
    and kept.place == folded.place
    and before.all(region => merged.regions(@required).has(region))
  @board.merge(kept.id, folded.id) catch _ {
    expect not is_allowed
    return
  }

  expect is_allowed
  @signs[kept_slot] = merged
  _ = @signs.remove(folded_slot)
}

test "the board confirms and merges as the model does" (steps: List<Step>) {
  var session = Session { board: six_people() }
  for (who, place) in [(1, Place.nose), (4, :nose), (2, :chin)] { session.propose(who, place) }
  for step in steps {
    match step {
      :propose(who, place) => session.propose(who, place)
      :confirm(who, slot) => session.answer(who, slot, true)
      :take_back(who, slot) => session.answer(who, slot, false)
      :merge(kept, folded) => session.merge(kept, folded)
      :demand(count) => {
        session.board.set_required(count)
        session.required = count
      }
    }

    expect session.board.cards.size == session.signs.size
    for sign in session.signs {
      found = tally.confirmed_regions(session.board.community, session.board.cards[sign.id])
      expect found == sign.regions(session.required)
    }
  }
}
