// The board that's open, which is saved in the browser, and who is working on it.
import json { Json }
import page
import storage
import extra/undo
import widgets/toasts
import ./example
import ./rules/board { Board, Stage }
import ./rules/card { CardId }
import ./rules/overview { Summary }
import ./rules/pairs { Relative }
import ./rules/people { PersonId }
import ./rules/refusal { Refusal }
import ./workspace { Workspace, example_workspace, read_workspace }

data Identity { person: PersonId? = none, copy_id: Text = "" }
Identity is Json

pub const undo_steps = 50

data Join { going: PersonId, staying: PersonId }

// A step of Undo knows the join that made it, if one did, since that can change who you are.
data Version { workspace: Workspace, made_by: Join? }

var history = undo.History<Version>.new(max_steps: undo_steps)
var made_by: Join? = none

// The joins that have made you someone else, since you last chose who you are.
var followed = Set<Join>()

// Undoing past another tab's change would erase that change.
live store = storage.slot(
  "workspace",
  example_workspace(),
  from_text: read_workspace,
  on.outside_change: @history.clear(),
)

live identity = storage.slot("identity", Identity { person: example.first_person })

pub live workspace = @store.value
pub live is_unreadable = @store.is_unreadable
pub live board = @workspace.board
pub live community = @board.community
pub live glossary = @board.glossary
pub live vocabulary = overview.vocabulary(@board)
pub live summaries = overview.summaries(@board, @workspace.order)
pub live similar_pairs = pairs.find(@board, @summaries)
live relatives = pairs.relatives(@similar_pairs)
pub live can_undo = @history.can_undo()
pub live can_redo = @history.can_redo()

// The contributor who is at the keyboard, if they're on this board.
pub live me: PersonId? = if @identity.value.copy_id == @workspace.copy_id
    and @identity.value.person is some(id)
    and @community.people.has(id) {
  id
} else {
  none
}

pub data CardKey { copy_id: Text, id: CardId }

pub fn key_of(id: CardId) -> CardKey { CardKey { copy_id: @workspace.copy_id, id } }

pub fn act_as(person: PersonId?) {
  @followed.clear()
  set_identity(person)
}

fn set_identity(person: PersonId?) {
  @identity.set(Identity { person, copy_id: @workspace.copy_id })
}

pub fn summary_of(id: CardId) -> Summary? { @summaries.first_where(summary => summary.id == id) }

pub fn relatives_of(id: CardId) -> List<Relative> { @relatives.get(id) else [] }

// Makes a change as one step that can be undone.
fn save<E>(make_change: pure fn(edit Workspace) fails E) fails E {
  before = @store.change(it => {
    was = copy it
    make_change(edit it)
    was
  })

  if before != @store.value {
    @history.record(Version { workspace: before, made_by: @made_by.take() })
  }
}

// If the board refuses the change, this says why and returns false.
pub fn change(make_change: pure fn(edit Board) fails Refusal) -> ignorable Bool {
  save(it => make_change(edit it.board)) catch refusal {
    toasts.show(refusal.message, kind: :warning)
    return false
  }

  true
}

// This is for a change that's made in someone's name.
pub fn change_as_me(make_change: pure fn(edit Board, PersonId) fails Refusal) -> ignorable Bool {
  person = @me
  change(board => make_change(edit board, person else fail Refusal.unknown_person))
}

// This and `drop` leave it to their caller to say why a move was refused.
pub fn move(id: CardId, to: Stage) {
  person = @me
  save(it => it.board.move(person else fail Refusal.unknown_person, id, to))
}

// Puts a dragged card in a column, ahead of another card or else at the end.
pub fn drop(id: CardId, to: Stage, before: CardId?) {
  var order = @summaries.map(summary => summary.id).filter(other => other != id)
  order.insert(order.find_where(other => other == before) else order.size, id)
  person = @me
  save(it => {
    it.board.move(person else fail Refusal.unknown_person, id, to)
    it.order = order
  })
}

pub fn join_people(going: PersonId, staying: PersonId) -> Bool {
  was = copy @me
  if not change(board => board.join_people(going, staying)) { return false }
  @made_by = Join { going, staying }
  follow_join(was)
  true
}

fn follow_join(was: PersonId?) {
  if @made_by is some(join) and was == join.going {
    @followed.add(join)
    set_identity(join.staying)
  }
}

pub fn replace_workspace(replacement: Workspace) {
  copy_id = page.uuid()
  save(it => it = Workspace { ..replacement, copy_id })
}

fn restore(take version: Version) {
  if version.workspace.copy_id == @workspace.copy_id {
    version.workspace.board.retire_ids_of(@board)
  }

  @store.set(version.workspace)
  @made_by = version.made_by
}

pub fn undo() {
  undone = copy @made_by
  var version = Version { workspace: @workspace, made_by: @made_by }
  if not @history.undo(edit version) { return }
  restore(version)
  if undone is some(join) and @followed.has(join) and @me == join.staying {
    set_identity(join.going)
  }
}

pub fn redo() {
  was = copy @me
  var version = Version { workspace: @workspace, made_by: @made_by }
  if not @history.redo(edit version) { return }
  restore(version)
  follow_join(was)
}
