// The part of a card's sheet that shows who stands behind the sign, and takes an answer.
import icons { Icon }
import widgets/toasts
import ../changes
import ../identity
import ../rules/card { Answer, CardId }
import ../rules/overview { Summary }
import ../rules/tally { Standing }
import ../state
import ./region_map { RegionMap }
import ./who { WhoPicker }
import ./wording

pub view Confirmations(summary: Summary) {
  <div class="where">
    <RegionMap standings={summary.standings}/>
    <ul class="standings">
      for standing in summary.standings
          if standing.is_reported or not standing.differing.is_empty() {
        <StandingRow standing={standing}/>
      }
    </ul>
  </div>
}

view StandingRow(standing: Standing) {
  <li data-region={standing.region.code}>
    <strong>{standing.region.label}</strong>
    if standing.is_confirmed() {
      <span class="status success">"Confirmed"</span>
    } else if standing.is_reported {
      <span class="status warning">"{standing.supporters.size} of {state.community.required}"</span>
    }
    if not standing.supporters.is_empty() {
      <p>"Confirmed by {wording.names(standing.supporters)}."</p>
    }
    if not standing.differing.is_empty() {
      <p>"Signed differently by {wording.names(standing.differing)}."</p>
    }
    if standing.is_waiting() { <p class="need">{need(standing)}</p> }
  </li>
}

fn need(standing: Standing) -> Text {
  if standing.shortfall() == 0 {
    conjunction = if standing.needs_everyone() { "and" } else { "or" }
    return "Needs {standing.missing} more: ask {wording.names(standing.unasked, conjunction: conjunction)}."
  }

  newcomers = "{standing.shortfall().with_noun("new contributor")} from there"
  "Needs {wording.listed(standing.unasked.map(id => state.community.name_of(id)) + [newcomers])}."
}

pub view AnswerBox(summary: Summary) {
  live mine: Answer? = if identity.me is some(me) { summary.card.answer_of(me) } else { none }

  <div class="answer">
    <WhoPicker label="Answering as"/>
    if identity.me is some(me) and summary.card.was_proposed_by(me) {
      <p>"You proposed this sign, so others have to confirm it."</p>
    } else {
      <div class="row">
        <button
          id="confirm"
          aria-pressed={@mine == :confirms}
          on.click={answer(summary.id, :confirms)}
        >
          <Icon name={icons.check}/>"I sign it this way"
        </button>
        <button aria-pressed={@mine == :differs} on.click={answer(summary.id, :differs)}>
          "Not this way"
        </button>
        if @mine is not none {
          <button
            class="link"
            on.click={
              answer(summary.id, none)
              Window.focus("confirm")
            }
          >
            "Take it back"
          </button>
        }
      </div>
    }
  </div>
}

fn answer(id: CardId, given: Answer?) {
  before = copy (state.summary_of(id) else return).confirmed_in
  if not changes.make_as_me((board, me) => board.answer(me, id, given)) { return }
  after = state.summary_of(id) else return
  for region in after.confirmed_in.filter(region => not before.has(region)) {
    toasts.show("“{after.description.meaning}” is now confirmed in {region.label}.", kind: :success)
  }
}
