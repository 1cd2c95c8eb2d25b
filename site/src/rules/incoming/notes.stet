// Takes a file's notes to each card here that has one of their card's descriptions.
import ../card { Card, CardId, Note, NoteKind }
import ./contributors { Pairing }
import ./descriptions { Cards, Homes, homes_of }

// The card and the note's author are named as they are here.
pub data CardNote { card: CardId, note: Note }

// A note that a card has here, and which is of another kind in the file.
pub data Mismatch { here: CardNote, in_file: NoteKind }

pub data Findings { added: List<CardNote> = [], mismatches: Set<Mismatch> = Set() }

// Returns how a discussion has a note's author and text, if it does. A question that it has both
// ways is still open.
fn kind_in(discussion: [Note], note: Note) -> NoteKind? {
  kinds: List<NoteKind> = [:open_question, :settled_question, :comment]
  kinds.first_where(kind => discussion.has(Note { ..note, kind }))
}

pub fn find(cards: Cards, file: Cards, who: Pairing, homes: Homes) -> Findings {
  var found = Findings {}, sent = Set<CardNote>()
  for _, theirs in file {
    discussion = theirs.notes.map(note => Note { ..note, author: who[note.author] })
    for card in homes_of(homes, theirs) {
      var lacking = List<CardNote>()
      for note in discussion {
        kind = kind_in(cards[card].notes, note) else {
          lacking.push(CardNote { card, note })
          continue
        }

        if kind != note.kind and kind_in(discussion, note) == note.kind {
          here = CardNote { card, note: Note { ..note, kind } }
          found.mismatches.add(Mismatch { here, in_file: note.kind })
        }
      }

      // As in a merge, two cards that share a discussion don't bring it twice.
      found.added += lacking.filter(it => not sent.has(it))
      sent.extend(lacking)
    }
  }

  found
}

pub spec fn keeps_notes(was: Card, now: Card) -> Bool {
  now.notes.size >= was.notes.size and (every at, note in was.notes { now.notes[at] == note })
}

pub fn add(edit cards: Cards, added: [CardNote]) {
  claim every id, _ in cards { (old cards).has(id) }
  claim every id, card in old cards {
    cards.get(id) is some(now) and now.proposals == card.proposals and keeps_notes(card, now)
  }

  for it in added { cards[it.card].notes.push(it.note) }
}
