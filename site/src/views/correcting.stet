// The form in which a proposer corrects their own card.
import widgets/dialog
import ../changes
import ../rules/overview { Summary }
import ../rules/refusal { Refusal }
import ./sign_form { SignForm }

pub view CorrectDialog(summary: Summary, on.close) {
  var opened = summary.description
  var correction = summary.description

  live is_locked = summary.card.is_locked()

  fn save() {
    (id, before, after) = (summary.id, @opened.trimmed(), @correction.trimmed())
    is_saved = changes.make_as_me((board, me) => {
      current = board.cards.get(id)?.description() else fail Refusal.unknown_card
      board.correct(me, id, current.with_edits(before, after))
    })

    if is_saved { on.close() }
  }

  <dialog.AlertDialog class="sign-dialog" aria-label="Correct this card" on.close={on.close()}>
    <h2>"Correct this card"</h2>
    <SignForm draft={edit @correction} is_locked={@is_locked} on.send={save()}>
      view advice() {
        if @is_locked {
          <p>
            "Others have vouched for this sign, so its meaning and four parts stay as they are."
          </p>
        }
      }
      view buttons() {
        <button type="button" class="ghost" on.click={on.close()}>"Cancel"</button>
        <button class="primary">"Save"</button>
      }
    </SignForm>
  </dialog.AlertDialog>
}
