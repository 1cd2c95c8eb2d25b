// The versions of the board that Undo and Redo go to. They last until the page is reloaded.
import extra/undo
import ./workspace { Workspace }

pub const most_steps = 50

var versions = undo.History<Workspace>.new(max_steps: most_steps)

pub live can_undo = @versions.can_undo()
pub live can_redo = @versions.can_redo()

pub fn record(take before: Workspace) { @versions.record(before) }

pub fn clear() { @versions.clear() }

// Returns the version before the current one, which is kept for Redo.
pub fn step_back(take current: Workspace) -> Workspace? {
  if @versions.undo(edit current) { current } else { none }
}

// Returns the version after the current one, which is kept for Undo.
pub fn step_forward(take current: Workspace) -> Workspace? {
  if @versions.redo(edit current) { current } else { none }
}
