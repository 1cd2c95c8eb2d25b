// Two cards side by side, with what can be decided about them.
import icons { Icon }
import widgets/dialog
import widgets/toasts
import ../changes
import ../opened_card
import ../rules/card { CardId }
import ../rules/description { Description, Part }
import ../rules/likeness { Likeness }
import ../rules/overview { Summary }
import ../rules/pairs
import ../rules/tally
import ../state
import ../unsent_notes
import ./sketch { Sketch }
import ./tile { RegionChips }
import ./wording

pub view PairCard(first: Summary, second: Summary, likeness: Likeness) {
  live differences = Part.all.filter(part => first.signature.differs(second.signature, part))

  <article class="pair" aria-label="{first.title()} and {second.title()}">
    <Side summary={first} differences={@differences}/>
    <Side summary={second} differences={@differences}/>
    <div class="verdict">
      if likeness == :duplicate {
        <MergeOffer first={first} second={second}/>
      } else if @differences.is_empty() {
        <p>"These read alike, but were kept apart as different signs."</p>
        <button on.click={set_apart(first.id, second.id, false)}>"Reconsider"</button>
      } else {
        <p>
          "They differ in {wording.listed(@differences.map(part => part.label.lower_ascii()))}."
        </p>
        for part in @differences
            if pairs.may_be_wording(state.glossary, first.description, second.description, part) {
          <button on.click={link(part, first.description, second.description)}>
            "Same {part.label.lower_ascii()}, other words"
          </button>
        }
      }
    </div>
  </article>
}

view Side(summary: Summary, differences: [Part]) {
  <div class="side">
    <button
      class="plain picture"
      aria-label="Open {summary.title()}"
      on.click={opened_card.open(summary.id)}
    >
      <Sketch description={summary.description}/>
    </button>
    <dl>
      for part in Part.all {
        <div class.differs={differences.has(part)}>
          <dt>{part.label}</dt>
          <dd>{summary.description.words(part)}</dd>
        </div>
      }
    </dl>
    <RegionChips standings={summary.standings}/>
  </div>
}

view MergeOffer(first: Summary, second: Summary) {
  live obstacle = state.board.merge_obstacle(first.card, second.card)
  live merged = first.card.merged_with(second.card)
  live proposers = state.community.people.keys()
    .filter(id => @merged.was_proposed_by(id) and @merged.was_confirmed_by(id))
  live standings = tally.standings(state.community, @merged)
  live in_both = @standings
    .flat_map(standing => standing.supporters)
    .filter(id => first.card.was_confirmed_by(id) and second.card.was_confirmed_by(id))

  <div class="preview">
    <strong>"After a merge"</strong>
    <RegionChips standings={@standings}/>
    if not @in_both.is_empty() {
      <p>"{wording.names(@in_both)} confirmed both, and will count once."</p>
    }
    if not @proposers.is_empty() {
      <p>"{wording.names(@proposers)} proposed one, and will no longer count."</p>
    }
    if @obstacle is some(refusal) { <p class="warning">{refusal.message}</p> }
  </div>
  <button on.click={set_apart(first.id, second.id, true)}>"Keep apart"</button>
  <button class="primary" disabled={@obstacle is not none} on.click={merge(first.id, second.id)}>
    <Icon name={icons.merge}/>"Merge"
  </button>
}

// The merged card opens, which shows the result, and keeps a double click from merging the next
// pair.
fn merge(kept: CardId, folded: CardId) {
  if changes.make(board => board.merge(kept, folded)) {
    unsent_notes.merge(kept, folded)
    toasts.show("Merged. Both descriptions are on this card.", kind: :success)
    opened_card.open(kept)
  }
}

fn set_apart(first: CardId, second: CardId, is_apart: Bool) {
  if not changes.make(board => board.set_apart(first, second, is_apart)) { return }
  toasts.show(
    if is_apart {
      "They're now listed as close variants."
    } else {
      "They're now listed as likely duplicates."
    }
  )
}

action link(part: Part, first: Description, second: Description) {
  skip if running

  (usual, other) = (first.words(part), second.words(part))
  detail = "The glossary will treat them as one on every card. If they differ at all, leave them as they are."
  if await dialog.confirm(
    "Does “{other}” mean the same as “{usual}”?",
    detail: detail,
    accept: "They're the same",
  ) {
    changes.make(board => board.change_glossary(glossary => glossary.link(part, usual, other)))
  }
}
