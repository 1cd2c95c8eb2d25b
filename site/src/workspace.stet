// What the browser saves, and what a board file holds.
import json { Json }
import ./example
import ./rules/board { Board }
import ./rules/card { CardId }

pub data Workspace {
  board: Board,
  // The cards as they were last arranged by dragging.
  order: List<CardId> = [],
  is_example: Bool = false,
  // On another board, or another copy of this one, the same ids are other people and other cards.
  // So each board that's opened gets a new one of these, which is remembered along with any id.
  copy_id: Text = "",
}

pub Workspace is Json

// Reads a file, or what the browser has saved.
pub fn read_workspace(text: Str) -> Workspace? {
  found = try json.try_decode<Workspace>(text)
  if found.board.has_ids_to_spare() { found } else { none }
}

pub fn empty_workspace() -> Workspace { Workspace { board: Board() } }

pub fn example_workspace() -> Workspace { Workspace { board: example.board(), is_example: true } }
