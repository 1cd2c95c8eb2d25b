// The notes on a card, and the steps that take it to publication.
import avatar { Avatar }
import ../rules/board { Stage }
import ../rules/card { Card, CardId, Note }
import ../rules/overview { Summary }
import ../rules/refusal { Refusal }
import ../state
import ../unsent_notes { UnsentNote }
import ./wording

pub view Discussion(summary: Summary) {
  live typed = unsent_notes.on_card(summary.id)

  fn add_note() {
    (id, note) = (summary.id, @typed)
    if state.change_as_me((board, me) => board.add_note(me, id, note.text, note.is_question)) {
      unsent_notes.set(id, UnsentNote {})
    }
  }

  <ul class="notes" tabindex="-1">
    for position, note in summary.card.notes key position {
      <NoteRow card={summary.card} note={note} on.settle={settle(summary.id, position)}/>
    }
  </ul>
  <form on.submit={add_note()}>
    <textarea
      aria-label="Your note"
      placeholder="What should the editors know about this sign?"
      maxlength="1000"
      value={@typed.text}
      on.input={unsent_notes.set(summary.id, UnsentNote { ..@typed, text: value })}
    ></textarea>
    <div class="row">
      <label>
        <input
          type="checkbox"
          checked={@typed.is_question}
          on.change={unsent_notes.set(summary.id, UnsentNote { ..@typed, is_question: checked })}
        />
        "This is a question to settle"
      </label>
      <button class="end" disabled={@typed.text.is_blank()}>"Add note"</button>
    </div>
  </form>
}

fn settle(id: CardId, position: Int) {
  state.change_as_me((board, me) => board.settle_question(me, id, position))
}

view NoteRow(card: Card, note: Note, on.settle) {
  live author = state.community.name_of(note.author)
  live is_for_others = state.me is some(me) and not card.lets_settle(me, note)

  <li>
    <Avatar name={@author}/>
    <div>
      <strong>{@author}</strong>
      match note.kind {
        :comment => {}
        :open_question => <span class="badge warning">"Open question"</span>
        :settled_question => <span class="badge success">"Settled"</span>
      }
      <p>{note.text}</p>
      if note.kind == :open_question and @is_for_others {
        <small class="muted">
          "You proposed this sign, so only {@author} or a contributor who didn't propose it can settle this."
        </small>
      }
    </div>
    if note.kind == :open_question {
      <button class="small" disabled={@is_for_others} on.click={on.settle()}>"Settle"</button>
    }
  </li>
}

data Step { label: Text, to: Stage }

table forward(stage: Stage) -> Step? {
  :confirmed => Step { label: "Mark as discussed", to: :discussed }
  :discussed => Step { label: "Publish", to: :published }
  else       => none
}

table backward(stage: Stage) -> Step? {
  :discussed => Step { label: "Reopen the discussion", to: :confirmed }
  :published => Step { label: "Unpublish", to: :discussed }
  else       => none
}

fn obstacle(summary: Summary, to: Stage) -> Refusal? {
  state.board.move_obstacle(state.me else return :unknown_person, summary.card, to)
}

// Each step has a place of its own, so that a double click can't take two.
pub view NextStep(summary: Summary) {
  <ol class="steps">
    for stage in Stage.all {
      <li
        class.is-reached={Int(stage) <= Int(summary.stage)}
        aria-current={if stage == summary.stage { "step" }}
      >
        <span>{stage.label}</span>
        if forward(summary.stage) is some(step) and step.to == stage {
          <button
            class="primary small"
            disabled={obstacle(summary, stage) is not none}
            on.click={state.move(summary.id, stage)}
          >
            {step.label}
          </button>
        } else if backward(summary.stage) is some(step) and step.to == stage {
          <button class="link small" on.click={state.move(summary.id, stage)}>{step.label}</button>
        }
      </li>
    }
  </ol>
  <p class="advice" role="status">{advice(summary)}</p>
}

fn advice(summary: Summary) -> Text {
  if summary.is_on_hold() {
    return "This is on hold. It returns to where it was once a region confirms it again."
  }

  if summary.stage == :proposed {
    people = state.community.required.with_noun("contributor")
    return "It moves on by itself once it's confirmed by {people} from one region, not counting a proposer."
  }

  if obstacle(summary, :discussed) == :held_elsewhere {
    return wording.refused_move(:held_elsewhere, summary.id)
  }

  step =
    forward(summary.stage) else return "It's in the dictionary for each region that confirms it."
  obstacle(summary, step.to)?.message else "It's ready for the next step."
}
