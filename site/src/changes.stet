// Every change to the board that's open is made here, as one step that can be undone.
import page
import widgets/toasts
import ./history
import ./identity { Join }
import ./rules/board { Board, Stage }
import ./rules/card { CardId }
import ./rules/people { PersonId }
import ./rules/refusal { Refusal }
import ./state
import ./workspace { Workspace }

fn take_step<E>(make_change: pure fn(edit Workspace) fails E) fails E {
  before = state.save(make_change)
  if before != state.workspace { history.record(before) }
}

// If the board refuses the change, this says why and returns false.
pub fn make(make_change: pure fn(edit Board) fails Refusal) -> ignorable Bool {
  take_step(it => make_change(edit it.board)) catch refusal {
    toasts.show(refusal.message, kind: :warning)
    return false
  }

  true
}

// This is for a change that's made in someone's name.
pub fn make_as_me(make_change: pure fn(edit Board, PersonId) fails Refusal) -> ignorable Bool {
  person = identity.me
  make(board => make_change(edit board, person else fail Refusal.unknown_person))
}

// This and `drop` leave it to their caller to say why a move was refused.
pub fn move(id: CardId, to: Stage) {
  person = identity.me
  take_step(it => it.board.move(person else fail Refusal.unknown_person, id, to))
}

// Puts a dragged card in a column, ahead of another card or else at the end.
pub fn drop(id: CardId, to: Stage, before: CardId?) {
  var order = state.summaries.map(summary => summary.id).filter(other => other != id)
  order.insert(order.find_where(other => other == before) else order.size, id)
  person = identity.me
  take_step(it => {
    it.board.move(person else fail Refusal.unknown_person, id, to)
    it.order = order
  })
}

pub fn join_people(going: PersonId, staying: PersonId) -> Bool {
  if not make(board => board.join_people(going, staying)) { return false }
  identity.follow(Join { going, staying })
  true
}

pub fn replace_workspace(replacement: Workspace) {
  copy_id = page.uuid()
  take_step(it => it = Workspace { ..replacement, copy_id })
}

pub fn undo() {
  earlier = history.step_back(state.workspace) else return
  undone = identity.join_between(earlier, state.workspace)
  state.restore(earlier)
  if undone is some(join) { identity.unfollow(join) }
}

pub fn redo() {
  later = history.step_forward(state.workspace) else return
  redone = identity.join_between(state.workspace, later)
  state.restore(later)
  if redone is some(join) { identity.follow(join) }
}
