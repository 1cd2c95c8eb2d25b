// The four columns, and the filters above them.
import extra/sortable
import ../identity
import ../rules/board { Stage }
import ../rules/overview { Summary }
import ../rules/people { Region }
import ../rules/search { Search }
import ../state
import ./moving
import ./proposing { ProposeButton }
import ./region_picker { RegionPicker }
import ./tile { Tile }

table hint(stage: Stage) -> Str {
  :proposed  => "Waiting for a region to confirm"
  :confirmed => "Ready to be talked over"
  :discussed => "Settle questions, then publish"
  :published => "In the dictionary"
}

pub view BoardScreen() {
  var search = ""
  var region: Region? = none
  var only_mine = false

  live is_filtered = not @search.is_blank() or @region is not none or @only_mine
  live sought = Search(state.board, @search)
  live shown = state.summaries.filter(summary => {
    @sought.finds(summary)
      and (if @region is some(region) { summary.reported_in().has(region) } else { true })
      and (not @only_mine or awaits_me(summary))
  })

  live lists = Stage.all.map(stage => @shown.filter(summary => summary.stage == stage))
  live lanes = sortable.board(
    @lists,
    summary => summary.id,
    summary => summary.title(),
    on.move: moving.drop(value.id, Stage.all[value.to.list], value.before),
  )

  <div class="heading">
    <hgroup>
      <h1>"Signs on their way to the dictionary"</h1>
      <p>
        "A region confirms a sign once {state.community.required.with_noun("person", "people")} from there, besides its proposer, {if state.community.required == 1 { "signs" } else { "sign" }} it that way."
      </p>
    </hgroup>
    <ProposeButton/>
  </div>
  <div class="row filters">
    <input
      type="search"
      aria-label="Search"
      placeholder="Search a meaning or a term"
      value={edit @search}
    />
    <RegionPicker region={edit @region}/>
    <button aria-pressed={@only_mine} on.click={@only_mine = not @only_mine}>
      "Waiting for me ({state.summaries.count(summary => awaits_me(summary))})"
    </button>
  </div>
  <div class="lanes">
    for at, stage in Stage.all key stage {
      <section class="lane lane-{stage.name}" aria-label={stage.label}>
        <h2>{stage.label} <span class="count">"{@lists[at].size}"</span></h2>
        <p class="hint">{hint(stage)}</p>
        if @lists[at].is_empty() {
          <p class="nothing">
            if @is_filtered { "No cards match." } else { "No cards here yet." }
          </p>
        }
        <sortable.Column board={@lanes} index={at} label={stage.label} class="cards">
          view row(summary) { <Tile summary={summary}/> }
        </sortable.Column>
      </section>
    }
  </div>
}

fn awaits_me(summary: Summary) -> Bool { summary.awaited.has(identity.me else return false) }
