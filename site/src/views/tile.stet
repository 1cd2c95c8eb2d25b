// A card as it appears in a column of the board.
import icons { Icon }
import ../opened_card
import ../rules/overview { Summary }
import ../rules/tally { Standing }
import ../state
import ./related { Flags }
import ./sketch { Sketch }
import ./wording

pub view Tile(summary: Summary) {
  <article class="tile" aria-label={summary.title()} on.click={opened_card.open(summary.id)}>
    <div class="picture"><Sketch description={summary.description}/></div>
    // A press on this button reaches the card's own handler, so the keys can open it too.
    <h3>
      <button class="plain opener" lang="pt-BR" aria-label="Open {summary.title()}">
        {summary.description.meaning}
      </button>
      <small>{summary.description.translation}</small>
    </h3>
    <p class="form">{wording.form(summary.description)}</p>
    <RegionChips standings={summary.standings}/>
    <Flags summary={summary}/>
    <Needs summary={summary}/>
  </article>
}

view Needs(summary: Summary) {
  live waiting = summary.standings.filter(standing => standing.is_waiting())
  live conjunction = if @waiting.all(it => it.needs_everyone()) { "and" } else { "or" }
  live short = @waiting.filter(it => it.shortfall() > 0).map(it => it.region)

  if not summary.awaited.is_empty() {
    <p class="awaited">"Ask {wording.names(summary.awaited, conjunction: @conjunction)}"</p>
  }
  if not @short.is_empty() {
    <p class="awaited">"Too few people left to ask in {wording.regions(@short)}"</p>
  }
}

pub view RegionChips(standings: [Standing]) {
  <div class="regions">
    for standing in standings if standing.is_reported {
      if standing.is_confirmed() {
        <span class="region is-confirmed">
          <Icon name={icons.check}/>
          {standing.region.label}
          <span class="sr-only">" confirmed"</span>
        </span>
      } else {
        <span class="region">
          "{standing.region.label} {standing.supporters.size}/{state.community.required}"
        </span>
      }
    }
  </div>
}
