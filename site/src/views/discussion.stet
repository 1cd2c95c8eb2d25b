// The notes and questions on a card.
import avatar { Avatar }
import ../changes
import ../identity
import ../rules/card { Card, CardId, Note }
import ../rules/overview { Summary }
import ../state
import ../unsent_notes { UnsentNote }

pub view Discussion(summary: Summary) {
  live typed = unsent_notes.on_card(summary.id)

  fn add_note() {
    (id, note) = (summary.id, @typed)
    if changes.make_as_me((board, me) => board.add_note(me, id, note.text, note.is_question)) {
      unsent_notes.set(id, UnsentNote {})
    }
  }

  <ul class="notes" tabindex="-1">
    for position, note in summary.card.notes key position {
      <NoteRow card={summary.card} note={note} on.settle={settle(summary.id, position)}/>
    }
  </ul>
  <form on.submit={add_note()}>
    <textarea
      aria-label="Your note"
      placeholder="What should the editors know about this sign?"
      maxlength="1000"
      value={@typed.text}
      on.input={unsent_notes.set(summary.id, UnsentNote { ..@typed, text: value })}
    ></textarea>
    <div class="row">
      <label>
        <input
          type="checkbox"
          checked={@typed.is_question}
          on.change={unsent_notes.set(summary.id, UnsentNote { ..@typed, is_question: checked })}
        />
        "This is a question to settle"
      </label>
      <button class="end" disabled={@typed.text.is_blank()}>"Add note"</button>
    </div>
  </form>
}

fn settle(id: CardId, position: Int) {
  changes.make_as_me((board, me) => board.settle_question(me, id, position))
}

view NoteRow(card: Card, note: Note, on.settle) {
  live author = state.community.name_of(note.author)
  live is_for_others = identity.me is some(me) and not card.lets_settle(me, note)

  <li>
    <Avatar name={@author}/>
    <div>
      <strong>{@author}</strong>
      match note.kind {
        :comment => {}
        :open_question => <span class="badge warning">"Open question"</span>
        :settled_question => <span class="badge success">"Settled"</span>
      }
      <p>{note.text}</p>
      if note.kind == :open_question and @is_for_others {
        <small class="muted">
          "You proposed this sign, so only {@author} or a contributor who didn't propose it can settle this."
        </small>
      }
    </div>
    if note.kind == :open_question {
      <button class="small" disabled={@is_for_others} on.click={on.settle()}>"Settle"</button>
    }
  </li>
}
