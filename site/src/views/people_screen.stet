// Who contributes, whether each region has enough people, and how many it takes to confirm a sign.
import widgets/dialog
import ../changes
import ../identity
import ../rules/people { Community, Region, Required }
import ../rules/tally
import ../state
import ./people_table { PeopleTable }

pub view PeopleScreen() {
  <div class="heading">
    <hgroup>
      <h1>"Contributors"</h1>
      <p>"Each person speaks for the one region that they're from."</p>
    </hgroup>
    <RequiredPicker/>
  </div>
  <dl class="coverage">
    for region in Region.all {
      size = state.community.people_from(region).size
      <div data-region={region.code}>
        <dt>{region.label}</dt>
        <dd class="size">{size.with_noun("person", "people")}</dd>
        <dd>
          "{state.summaries.count(it => it.confirmed_in.has(region)).with_noun("sign")} confirmed, {state.summaries.count(it => it.is_waiting_in(region))} waiting"
        </dd>
        if size <= state.community.required {
          <dd class="warning">
            "Needs {state.community.required + 1 - size} more to confirm its own proposals"
          </dd>
        }
      </div>
    }
  </dl>
  <AddPerson/>
  <PeopleTable/>
}

view AddPerson() {
  var name = ""
  var region: Region? = none

  fn add() {
    (typed, from) = (@name, @region else return)
    if not changes.make(board => { _ = board.add_person(typed, from) }) { return }
    @name = ""

    // Whoever starts a board is asked to add themselves first.
    if state.community.people.keys() is [founder] { identity.act_as(founder) }
  }

  <form class="add" on.submit={add()}>
    <label>"Name or name sign" <input maxlength="60" value={edit @name}/></label>
    <label>
      "From"
      <select value={@region?.name else ""} on.change={@region = Region.from_name(value)}>
        <option value="">"Choose a region"</option>
        for choice in Region.all { <option value={choice.name}>{choice.label}</option> }
      </select>
    </label>
    <button class="primary" disabled={@name.is_blank() or @region is none}>
      "Add contributor"
    </button>
  </form>
}

view RequiredPicker() {
  live required = state.community.required

  <div class="row" role="group" aria-label="Confirmations needed in a region">
    "Confirmations needed in a region"
    <button
      class="icon"
      aria-label="Need fewer"
      disabled={Required.of(@required - 1) is none}
      on.click={set_required(@required - 1)}
    >
      "−"
    </button>
    <output class="required">"{@required}"</output>
    <button
      class="icon"
      aria-label="Need more"
      disabled={Required.of(@required + 1) is none}
      on.click={set_required(@required + 1)}
    >
      "+"
    </button>
  </div>
}

action set_required(number: Int) {
  skip if running

  required = Required.of(number) else return
  community = Community { ..state.community, required }
  losing = state.summaries.count(
    it => tally.confirmed_regions(community, it.card).size < it.confirmed_in.size
  )
  if losing > 0 {
    detail = "{losing.with_noun("card")} would lose a confirmed region until more people answer. Any left with none go back to Proposed."
    if not await dialog.confirm(
      "Require {number} confirmations?",
      detail: detail,
      accept: "Require {number}",
    ) {
      return
    }
  }

  changes.make(board => board.set_required(required))
}
