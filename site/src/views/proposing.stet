// Proposing a sign, and correcting or withdrawing one's own.
import icons { Icon }
import json { Json }
import storage
import widgets/dialog
import widgets/toasts
import ../changes
import ../identity
import ../opened_card
import ../rules/card { CardId }
import ../rules/description { Description }
import ../rules/overview { Summary }
import ../rules/pairs
import ../rules/people { Person }
import ../rules/refusal { Refusal }
import ../state
import ./related { RelativeRow }
import ./sign_form { SignForm }
import ./who { WhoPicker }

const most_relatives = 4
const blank = Description { meaning: "", handshape: "", location: "", movement: "", expression: "" }

var is_proposing = false

// The draft outlasts its dialog and the page, so that a look at another card or a reload doesn't
// lose it. The form edits a var, which is saved as it changes.
live saved_draft = storage.slot("draft", blank, on.outside_change: take_saved_draft())

var draft: Description = @saved_draft.value

fn take_saved_draft() { @draft = @saved_draft.value }

task save_draft {
  restart on @draft

  if @draft != @saved_draft.value { @saved_draft.set(@draft) }
}

// Whom the form last had under "Proposed by". That's whoever you are, so it can also change while
// the form is closed.
data Proposer { person: Person? = none }
Proposer is Json

live last_proposer = storage.slot("draft-proposer", Proposer {})
live proposer: Person? = if identity.me is some(me) { state.community.people[me] } else { none }

// The regions follow the proposer, unless someone has chosen others.
task follow_proposer {
  run while @is_proposing
  restart on @proposer

  previous = @last_proposer.value.person
  if previous == @proposer { return }
  if @proposer is some(person) and @draft.regions.all(region => region == previous?.region) {
    @draft.regions = [person.region]
  }

  @last_proposer.set(Proposer { person: @proposer })
}

pub view ProposeButton() {
  <button class="primary" on.click={begin()}>
    <Icon name={icons.plus}/>
    if @draft.meaning.is_blank() { "Propose a sign" } else { "Finish your proposal" }
  </button>
}

fn begin() {
  if Description { ..@draft, regions: [] } == blank and identity.me is some(me) {
    @draft.regions = [state.community.people[me].region]
  }

  @is_proposing = true
}

pub view ProposeDialog() {
  if @is_proposing {
    <dialog.Dialog class="sign-dialog" aria-label="Propose a sign" on.close={@is_proposing = false}>
      <div class="heading"><h2>"Propose a sign"</h2><WhoPicker label="Proposed by"/></div>
      <SignForm draft={edit @draft} is_locked={false} on.send={propose()}>
        view advice() { <Resemblances/> }
        view buttons() {
          <button type="button" class="ghost" on.click={(@draft, @is_proposing) = (blank, false)}>
            "Discard"
          </button>
          <button class="primary">"Add to the board"</button>
        }
      </SignForm>
    </dialog.Dialog>
  }
}

view Resemblances() {
  live relatives = pairs.resembling(state.board, state.summaries, @draft)

  if @relatives.is_empty() {
    <p class="muted">
      "Pick a term, or type your own words. Cards that resemble this one will show here."
    </p>
  } else if @relatives[0].likeness == :duplicate {
    <p class="alert warning">
      "This sign seems to be on the board already. You could open it and confirm it instead."
    </p>
  }
  <ul class="plain-list">
    for relative in @relatives[..min(most_relatives, @relatives.size)] {
      other = state.summary_of(relative.id) else continue
      <RelativeRow
        summary={other}
        likeness={relative.likeness}
        on.open={
          @is_proposing = false
          opened_card.open(value)
        }
      />
    }
  </ul>
}

fn propose() {
  description = @draft.trimmed()
  if changes.make_as_me((board, me) => { _ = board.propose(me, description) }) {
    (@draft, @is_proposing) = (blank, false)
    toasts.show("“{description.meaning}” is on the board.", kind: :success)
    opened_card.open(state.board.cards.keys().last() else return)
  }
}

// These show on a card for the person who proposed it.
pub view ProposerButtons(summary: Summary) {
  var is_correcting = false

  if summary.card.proposals[0].proposer == identity.me {
    <div class="row proposer-buttons">
      <button on.click={@is_correcting = true}><Icon name={icons.pencil}/>"Correct"</button>
      if not summary.card.is_locked() {
        <button on.click={withdraw(summary.id)}><Icon name={icons.trash_2}/>"Withdraw"</button>
      }
    </div>
  }
  if @is_correcting {
    <CorrectDialog summary={summary} on.close={@is_correcting = false}/>
  }
}

view CorrectDialog(summary: Summary, on.close) {
  var opened = summary.description
  var correction = summary.description

  live is_locked = summary.card.is_locked()

  fn save() {
    (id, before, after) = (summary.id, @opened.trimmed(), @correction.trimmed())
    is_saved = changes.make_as_me((board, me) => {
      current = board.cards.get(id)?.description() else fail Refusal.unknown_card
      board.correct(me, id, current.with_edits(before, after))
    })

    if is_saved { on.close() }
  }

  <dialog.AlertDialog class="sign-dialog" aria-label="Correct this card" on.close={on.close()}>
    <h2>"Correct this card"</h2>
    <SignForm draft={edit @correction} is_locked={@is_locked} on.send={save()}>
      view advice() {
        if @is_locked {
          <p>
            "Others have vouched for this sign, so its meaning and four parts stay as they are."
          </p>
        }
      }
      view buttons() {
        <button type="button" class="ghost" on.click={on.close()}>"Cancel"</button>
        <button class="primary">"Save"</button>
      }
    </SignForm>
  </dialog.AlertDialog>
}

action withdraw(id: CardId) {
  skip if running

  if await dialog.confirm(
    "Withdraw this card?",
    detail: "Its discussion goes with it.",
    accept: "Withdraw it",
    is_destructive: true,
  ) {
    if changes.make_as_me((board, me) => board.withdraw(me, id)) { opened_card.close() }
  }
}
