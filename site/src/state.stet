// The board that's open, as it's saved in the browser, and what's worked out from it. The views
// read this, and change it through changes.stet.
import storage
import ./history
import ./rules/card { CardId }
import ./rules/overview { Summary }
import ./rules/pairs { Relative }
import ./workspace { Workspace, example_workspace, read_workspace }

// Undoing past another tab's change would erase that change.
live store = storage.slot(
  "workspace",
  example_workspace(),
  from_text: read_workspace,
  on.outside_change: history.clear(),
)

pub live workspace = @store.value
pub live is_unreadable = @store.is_unreadable
pub live board = @workspace.board
pub live community = @board.community
pub live glossary = @board.glossary
pub live vocabulary = overview.vocabulary(@board)
pub live summaries = overview.summaries(@board, @workspace.order)
pub live similar_pairs = pairs.find(@board, @summaries)
live relatives = pairs.relatives(@similar_pairs)

pub data CardKey { copy_id: Text, id: CardId }

pub fn key_of(id: CardId) -> CardKey { CardKey { copy_id: @workspace.copy_id, id } }

pub fn summary_of(id: CardId) -> Summary? { @summaries.first_where(summary => summary.id == id) }

pub fn relatives_of(id: CardId) -> List<Relative> { @relatives.get(id) else [] }

// Changes the newest saved version, and returns it as it was.
pub fn save<E>(make_change: pure fn(edit Workspace) fails E) -> Workspace fails E {
  @store.change(it => {
    was = copy it
    make_change(edit it)
    was
  })
}

// Puts another version in this one's place, for Undo or Redo.
pub fn restore(take version: Workspace) {
  if version.copy_id == @workspace.copy_id { version.board.retire_ids_of(@board) }
  @store.set(version)
}
