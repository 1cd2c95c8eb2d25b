// Who you are. You choose that, and otherwise only a join changes it.
import json { Json }
import storage
import ./example
import ./rules/people { PersonId, name_key }
import ./state
import ./workspace { Workspace }

data Identity { person: PersonId? = none, copy_id: Text = "" }
Identity is Json

live chosen = storage.slot("identity", Identity { person: example.first_person })

// The contributor who is at the keyboard, if they're on this board.
pub live me: PersonId? = if @chosen.value.copy_id == state.workspace.copy_id
    and @chosen.value.person is some(id)
    and state.community.people.has(id) {
  id
} else {
  none
}

pub data Join { going: PersonId, staying: PersonId }

// The joins that have made you someone else, since you last chose who you are.
var followed = Set<Join>()

pub fn act_as(person: PersonId?) {
  @followed.clear()
  @chosen.set(on_this_board(person))
}

// A join has been made or redone. If you were the entry that went, you're now the one that stays.
pub fn follow(join: Join) {
  if @chosen.value == on_this_board(join.going) {
    @followed.add(join)
    @chosen.set(on_this_board(join.staying))
  }
}

// A join has been undone. If it made you who you are, you're the entry that you were again.
pub fn unfollow(join: Join) {
  if @followed.has(join) and @me == join.staying { @chosen.set(on_this_board(join.going)) }
}

fn on_this_board(person: PersonId?) -> Identity {
  Identity { person, copy_id: state.workspace.copy_id }
}

// Returns the join that one step made, if it made one. Only a join leaves a board remembering a
// name that was on its list.
pub fn join_between(before: Workspace, after: Workspace) -> Join? {
  if before.copy_id != after.copy_id { return none }
  for going, person in before.board.community.people {
    if after.board.former_names.get(name_key(person.name)) is some(staying) {
      return Join { going, staying }
    }
  }

  none
}
