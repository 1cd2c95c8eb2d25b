// The four columns.
import ../rules/board { Stage }
import ../state
import ./tile { Tile }

table hint(stage: Stage) -> Str {
  :proposed  => "Waiting for a region to confirm"
  :confirmed => "Ready to be talked over"
  :discussed => "Settle questions, then publish"
  :published => "In the dictionary"
}

pub view BoardScreen() {
  live lists = Stage.all.map(stage => state.summaries.filter(summary => summary.stage == stage))

  <div class="lanes">
    for at, stage in Stage.all key stage {
      <section class="lane lane-{stage.name}" aria-label={stage.label}>
        <h2>{stage.label} <span class="count">"{@lists[at].size}"</span></h2>
        <p class="hint">{hint(stage)}</p>
        <ul class="cards">
          for summary in @lists[at] { <li><Tile summary={summary}/></li> }
        </ul>
      </section>
    }
  </div>
}
