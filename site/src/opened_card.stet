// The card whose sheet is open.
import ./rules/card { CardId }
import ./state { CardKey }

var opened: CardKey? = none

// This is none once the card has gone, or the board has been replaced.
pub live summary = state.summaries.first_where(it => state.key_of(it.id) == @opened)

pub fn open(id: CardId) { @opened = state.key_of(id) }

pub fn close() { @opened = none }
