// Proposing a sign, beside the cards that it resembles.
import icons { Icon }
import widgets/dialog
import widgets/toasts
import ../changes
import ../opened_card
import ../rules/pairs
import ../state
import ./draft { DraftForm }
import ./related { RelativeRow }
import ./who { WhoPicker }

const most_relatives = 4

var is_proposing = false

pub view ProposeButton() {
  <button class="primary" on.click={begin()}>
    <Icon name={icons.plus}/>
    if draft.typed.meaning.is_blank() { "Propose a sign" } else { "Finish your proposal" }
  </button>
}

fn begin() {
  draft.start_if_blank()
  @is_proposing = true
}

fn finish() {
  draft.clear()
  @is_proposing = false
}

pub view ProposeDialog() {
  if @is_proposing {
    <dialog.Dialog class="sign-dialog" aria-label="Propose a sign" on.close={@is_proposing = false}>
      <div class="heading"><h2>"Propose a sign"</h2><WhoPicker label="Proposed by"/></div>
      <DraftForm on.send={propose()}>
        view advice() { <Resemblances/> }
        view buttons() {
          <button type="button" class="ghost" on.click={finish()}>"Discard"</button>
          <button class="primary">"Add to the board"</button>
        }
      </DraftForm>
    </dialog.Dialog>
  }
}

view Resemblances() {
  live relatives = pairs.resembling(state.board, state.summaries, draft.typed)

  if @relatives.is_empty() {
    <p class="muted">
      "Pick a term, or type your own words. Cards that resemble this one will show here."
    </p>
  } else if @relatives[0].likeness == :duplicate {
    <p class="alert warning">
      "This sign seems to be on the board already. You could open it and confirm it instead."
    </p>
  }
  <ul class="plain-list">
    for relative in @relatives[..min(most_relatives, @relatives.size)] {
      other = state.summary_of(relative.id) else continue
      <RelativeRow
        summary={other}
        likeness={relative.likeness}
        on.open={
          @is_proposing = false
          opened_card.open(value)
        }
      />
    }
  </ul>
}

fn propose() {
  description = draft.typed.trimmed()
  if changes.make_as_me((board, me) => { _ = board.propose(me, description) }) {
    finish()
    toasts.show("“{description.meaning}” is on the board.", kind: :success)
    opened_card.open(state.board.cards.keys().last() else return)
  }
}
