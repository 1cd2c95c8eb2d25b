// Moving a card to another column, by the buttons on its sheet or by dragging it.
import widgets/toasts
import ../changes
import ../identity
import ../rules/board { Stage }
import ../rules/card { CardId }
import ../rules/overview { Summary }
import ../rules/refusal { Refusal }
import ../rules/tally
import ../state
import ./wording

data Step { label: Text, to: Stage }

table forward(stage: Stage) -> Step? {
  :confirmed => Step { label: "Mark as discussed", to: :discussed }
  :discussed => Step { label: "Publish", to: :published }
  else       => none
}

table backward(stage: Stage) -> Step? {
  :discussed => Step { label: "Reopen the discussion", to: :confirmed }
  :published => Step { label: "Unpublish", to: :discussed }
  else       => none
}

fn obstacle(summary: Summary, to: Stage) -> Refusal? {
  state.board.move_obstacle(identity.me else return :unknown_person, summary.card, to)
}

// Each step has a place of its own, so that a double click can't take two.
pub view NextStep(summary: Summary) {
  <ol class="steps">
    for stage in Stage.all {
      <li
        class.is-reached={Int(stage) <= Int(summary.stage)}
        aria-current={if stage == summary.stage { "step" }}
      >
        <span>{stage.label}</span>
        if forward(summary.stage) is some(step) and step.to == stage {
          <button
            class="primary small"
            disabled={obstacle(summary, stage) is not none}
            on.click={move(summary.id, stage)}
          >
            {step.label}
          </button>
        } else if backward(summary.stage) is some(step) and step.to == stage {
          <button class="link small" on.click={move(summary.id, stage)}>{step.label}</button>
        }
      </li>
    }
  </ol>
  <p class="advice" role="status">{advice(summary)}</p>
}

fn advice(summary: Summary) -> Text {
  if summary.is_on_hold() {
    return "This is on hold. It returns to where it was once a region confirms it again."
  }

  if summary.stage == :proposed {
    people = state.community.required.with_noun("contributor")
    return "It moves on by itself once it's confirmed by {people} from one region, not counting a proposer."
  }

  if obstacle(summary, :discussed) == :held_elsewhere {
    return explain(:held_elsewhere, summary.id)
  }

  step =
    forward(summary.stage) else return "It's in the dictionary for each region that confirms it."
  obstacle(summary, step.to)?.message else "It's ready for the next step."
}

fn move(id: CardId, to: Stage) {
  changes.move(id, to) catch refusal { toasts.show(explain(refusal, id), kind: :warning) }
}

pub fn drop(id: CardId, to: Stage, before: CardId?) {
  changes.drop(id, to, before) catch refusal { toasts.show(explain(refusal, id), kind: :warning) }
}

// Says why I can't move a card, and names the description if one holds it.
fn explain(refusal: Refusal, id: CardId) -> Text {
  if refusal == :held_elsewhere
      and identity.me is some(me)
      and state.board.cards.get(id) is some(card)
      and state.board.holder(card, state.community.people[me].region) is some(alone) {
    proposer = state.community.name_of(alone.proposals[0].proposer)
    places = wording.regions(tally.confirmed_regions(state.community, alone))
    return "{proposer}'s description, “{alone.description().meaning}”, is published and by itself is confirmed only in {places}, so you can't unpublish this card. It can be separated."
  }

  refusal.message
}
