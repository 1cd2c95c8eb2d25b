// What's been typed on each card and not yet sent. It's saved in the browser, apart from the board.
import json { Json }
import storage
import ./rules/card { CardId }
import ./state { CardKey }

pub data UnsentNote { text: Text = "", is_question: Bool = false }

data UnsentNotes { by_card: Map<CardKey, UnsentNote> = Map() }
UnsentNotes is Json

live notes = storage.slot("unsent-notes", UnsentNotes {})

pub fn on_card(id: CardId) -> UnsentNote {
  @notes.value.by_card.get(state.key_of(id)) else UnsentNote {}
}

pub fn set(id: CardId, typed: UnsentNote) {
  card = state.key_of(id)
  @notes.change(it => {
    if typed == UnsentNote {} { _ = it.by_card.swap_remove(card) } else { it.by_card[card] = typed }
  })
}

// When two cards are merged, so is what's been typed on them.
pub fn merge(kept: CardId, folded: CardId) {
  both = [on_card(kept), on_card(folded)].filter(it => not it.text.is_blank())
  text = both.map(it => it.text).join("\n\n")
  set(kept, UnsentNote { text, is_question: both.any(it => it.is_question) })
  set(folded, UnsentNote {})
}
