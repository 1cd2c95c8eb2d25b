// The proposal that's being written. It's saved in the browser, so that a look at another card or a
// reload doesn't lose it.
import json { Json }
import storage
import ../identity
import ../rules/description { Description }
import ../rules/people { Person }
import ../state
import ./sign_form { SignForm }

const blank = Description { meaning: "", handshape: "", location: "", movement: "", expression: "" }

live saved = storage.slot("draft", blank, on.outside_change: take_saved())

// The form edits this, and it's saved as it changes.
pub var typed: Description = @saved.value

fn take_saved() { @typed = @saved.value }

task save {
  restart on @typed

  if @typed != @saved.value { @saved.set(@typed) }
}

pub fn clear() { @typed = blank }

live proposer: Person? = if identity.me is some(me) { state.community.people[me] } else { none }

// Whom the form last had under "Proposed by". That's whoever you are, so it can also change while
// the form is closed.
data Proposer { person: Person? = none }
Proposer is Json

live last_proposer = storage.slot("draft-proposer", Proposer {})

// The proposer's region is ticked for them at two times, and neither covers the other. This is the
// first: a draft with nothing typed is a new one, so it opens with just their region, whatever was
// left ticked, and even if they were the last proposer too.
pub fn start_if_blank() {
  if Description { ..@typed, regions: [] } == blank and @proposer is some(person) {
    @typed.regions = [person.region]
  }
}

// This is the second: a draft that passes to someone else may be half written, so it takes their
// region only if no region is ticked, or just the last proposer's.
fn follow_proposer() {
  previous = @last_proposer.value.person
  if previous == @proposer { return }
  if @proposer is some(person) and @typed.regions.all(region => region == previous?.region) {
    @typed.regions = [person.region]
  }

  @last_proposer.set(Proposer { person: @proposer })
}

pub view DraftForm(on.send, advice: view(), buttons: view()) {
  task follow {
    restart on @proposer

    follow_proposer()
  }

  <SignForm
    draft={edit @typed}
    is_locked={false}
    advice={advice}
    buttons={buttons}
    on.send={on.send()}
  />
}
