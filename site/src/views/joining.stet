// Asks which entry is the same person as another, says what joining them would do, and joins them.
import widgets/dialog
import widgets/toasts
import ../changes
import ../rules/card { CardId }
import ../rules/join_preview { JoinPreview }
import ../rules/people { PersonId, Region }
import ../rules/refusal { Refusal }
import ../state
import ./wording

const most_titles = 8

pub view JoinDialog(going: PersonId, on.close) {
  var staying: PersonId? = none

  live preview = if @staying is some(id) { join_preview.of(state.board, going, id) } else { none }
  live home = state.community.people.get(going)?.region

  fn join() {
    kept = @staying else return
    message = "{name(going)} is joined to {name(kept)}."
    if not changes.join_people(going, kept) { return }
    toasts.show(message, kind: :success)
    on.close()
  }

  <dialog.AlertDialog class="join" aria-label="Join two entries" on.close={on.close()}>
    <h2>"{name(going)} is the same person as…"</h2>
    <label>
      "The entry that stays"
      <select
        value={
          if @staying is some(id) and state.community.people.has(id) { "{Int(id)}" } else { "" }
        }
        on.change={@staying = value.to_int().map(number => PersonId(number))}
      >
        <option value="">"Choose a name"</option>
        for region in Region.all.sorted_by(region => region != @home) {
          for id in state.community.people_from(region) if id != going key Int(id) {
            <option value="{Int(id)}">"{name(id)} · {region.label}"</option>
          }
        }
      </select>
    </label>
    <div class="outcome" role="status">
      if @staying is some(kept) {
        if @preview is some(preview) {
          <Question going={going} staying={kept} preview={preview}/>
        } else if state.board.join_obstacle(going, kept) is some(refusal) {
          <Obstacle going={going} staying={kept} refusal={refusal}/>
        }
      }
    </div>
    <footer>
      <button class="ghost" on.click={on.close()}>"Cancel"</button>
      <button class="primary" disabled={@preview is none} on.click={join()}>"Join them"</button>
    </footer>
  </dialog.AlertDialog>
}

view Question(going: PersonId, staying: PersonId, preview: JoinPreview) {
  region = state.community.people.get(staying)?.region else return

  <p><strong>"Join {name(going)} to {name(staying)}?"</strong></p>
  <p>"{moving(preview)} will move to {name(staying)}, and {name(going)} will leave the list."</p>
  if not preview.recounted.is_empty() {
    <p>
      "One person counts once, and never for their own sign. So {preview.recounted.size.with_noun("card")} will have one confirmation fewer: {titles(preview.recounted)}."
    </p>
  }
  if not preview.unconfirmed.is_empty() {
    <p class="alert warning">
      "{region.label} will no longer confirm {titles(preview.unconfirmed)}. A card that's left with no region goes back to Proposed, and is in no dictionary until it's confirmed again."
    </p>
  }
}

view Obstacle(going: PersonId, staying: PersonId, refusal: Refusal) {
  <p class="alert danger">"{name(going)} can't be joined to {name(staying)}. {refusal.message}"</p>
  if refusal == :answered_elsewhere {
    <p>"{name(going)}'s answers would have to be taken back first."</p>
  } else if refusal == :opposite_answers {
    <p>
      "If they are one person, first take back an answer on {titles(state.board.disputed_cards(going, staying))}."
    </p>
  }
}

fn name(id: PersonId) -> Text { state.community.name_of(id) }

fn moving(preview: JoinPreview) -> Text {
  counts: List<(Int, Str)> = [
    (preview.proposals, "proposal"),
    (preview.answers, "answer"),
    (preview.notes, "note"),
  ]

  work = counts.filter(it => it.0 > 0).map(it => it.0.with_noun(it.1))
  if work.is_empty() { "No proposals, answers or notes" } else { wording.listed(work) }
}

fn titles(cards: [CardId]) -> Text {
  var shown = cards[..min(most_titles, cards.size)].filter_map(id => state.summary_of(id)?.title())
  if cards.size > most_titles {
    shown.push("{(cards.size - most_titles).with_commas()} more")
  }

  wording.listed(shown)
}
