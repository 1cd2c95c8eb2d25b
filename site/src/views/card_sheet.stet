// One card in full, in a sheet at the side of the page.
import icons { Icon }
import widgets/dialog
import widgets/toasts
import ../changes
import ../identity
import ../opened_card
import ../rules/card { CardId }
import ../rules/description { form_parts }
import ../rules/overview { Summary }
import ../state
import ./confirmations { AnswerBox, Confirmations }
import ./correcting { CorrectDialog }
import ./discussion { Discussion }
import ./moving { NextStep }
import ./related { RelativeRow }
import ./sketch { Sketch }
import ./withdrawing { WithdrawButton }
import ./wording

pub view CardSheet(summary: Summary) {
  <dialog.Sheet
    side={:right}
    class="card-sheet"
    aria-label={summary.title()}
    on.close={opened_card.close()}
  >
    <div class="title">
      <h2>
        <span lang="pt-BR">{summary.description.meaning}</span>
        <small>{summary.description.translation}</small>
      </h2>
      <span class="badge stage">{summary.stage.label}</span>
      <button class="ghost icon" aria-label="Close" on.click={opened_card.close()}>
        <Icon name={icons.x}/>
      </button>
    </div>
    <Overview summary={summary}/>
    <ProposerButtons summary={summary}/>
    if summary.card.proposals.size > 1 { <Merged summary={summary}/> }
    <section>
      <h3>"Where it's confirmed"</h3>
      <Confirmations summary={summary}/>
      <AnswerBox summary={summary}/>
    </section>
    <section>
      <h3>"Discussion"</h3>
      <Discussion summary={summary}/>
    </section>
    <section>
      <h3>"Toward publication"</h3>
      <NextStep summary={summary}/>
    </section>
    if not state.relatives_of(summary.id).is_empty() { <Related summary={summary}/> }
  </dialog.Sheet>
}

view Overview(summary: Summary) {
  <div class="picture"><Sketch description={summary.description}/></div>
  <dl class="facts">
    for part in form_parts {
      <div><dt>{part.label}</dt><dd>{summary.description.words(part)}</dd></div>
    }
    if not summary.description.users.is_empty() {
      <div><dt>"Who uses it"</dt><dd>{summary.description.users}</dd></div>
    }
    <div>
      <dt>"Proposed by"</dt><dd>{state.community.name_of(summary.card.proposals[0].proposer)}</dd>
    </div>
  </dl>
}

// These show on a card for the person who proposed it.
view ProposerButtons(summary: Summary) {
  var is_correcting = false

  if summary.card.proposals[0].proposer == identity.me {
    <div class="row proposer-buttons">
      <button on.click={@is_correcting = true}><Icon name={icons.pencil}/>"Correct"</button>
      if not summary.card.is_locked() { <WithdrawButton id={summary.id}/> }
    </div>
  }
  if @is_correcting {
    <CorrectDialog summary={summary} on.close={@is_correcting = false}/>
  }
}

view Related(summary: Summary) {
  <section>
    <div class="row">
      <h3>"Related cards"</h3>
      if state.relatives_of(summary.id).any(it => it.likeness == :duplicate) {
        <a class="end" href="?screen=compare" on.click={opened_card.close()}>"Review duplicates"</a>
      }
    </div>
    <ul class="plain-list">
      for relative in state.relatives_of(summary.id) {
        other = state.summary_of(relative.id) else continue
        <RelativeRow
          summary={other}
          likeness={relative.likeness}
          on.open={opened_card.open(value)}
        />
      }
    </ul>
  </section>
}

view Merged(summary: Summary) {
  <section>
    <h3>"Also described as"</h3>
    // The rows are all new once one has gone, or a double click would separate the next one too.
    for position, proposal in summary.card.proposals
        key "{position}/{summary.card.proposals.size}" {
      if position == 0 { continue }
      proposer = state.community.name_of(proposal.proposer)
      <div class="merged">
        <p>
          <strong lang="pt-BR">{proposal.description.meaning}</strong>
          ": {wording.form(proposal.description)}"
          <small>
            "Proposed by {proposer} for {wording.regions(proposal.description.regions)}. {proposal.description.users}"
          </small>
        </p>
        <button
          class="small"
          aria-label="Separate {proposer}'s description"
          on.click={separate(summary.id, position)}
        >
          "Separate"
        </button>
      </div>
    }
  </section>
}

fn separate(id: CardId, position: Int) {
  if changes.make(board => { _ = board.separate(id, position) }) {
    toasts.show("It has its own card again, with the answers that belong to it.")
  }
}
