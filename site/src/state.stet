// The board that's open, which is saved in the browser.
import json { Json }
import storage
import ./example
import ./rules/board { Board }
import ./rules/overview

data Workspace { board: Board }
Workspace is Json

live store = storage.slot("workspace", Workspace { board: example.board() })

pub live board = @store.value.board
pub live community = @board.community
pub live glossary = @board.glossary
pub live summaries = overview.summaries(@board)
