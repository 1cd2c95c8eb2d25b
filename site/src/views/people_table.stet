// Each contributor, with the cards that are waiting for them.
import avatar { Avatar }
import fields
import icons { Icon }
import extra/data_table
import widgets/dialog
import widgets/menus
import ../changes
import ../opened_card
import ../rules/people { PersonId }
import ../state
import ./joining { JoinDialog }

const most_links = 6

pub data Row { id: Int, name: Text, region: Text, proposed: Int, confirmed: Int, waiting: Int }
pub Row is fields.Fields

live rows = state.community.people.map((id, person) => Row {
  id: Int(id),
  name: person.name,
  region: person.region.label,
  proposed: state.summaries.count(it => it.card.was_proposed_by(id)),
  confirmed: state.summaries.count(
    it => it.card.was_confirmed_by(id) and not it.card.was_proposed_by(id)
  ),
  waiting: state.summaries.count(it => it.awaited.has(id)),
})

pub view PeopleTable() {
  var renaming: PersonId? = none
  var joining: PersonId? = none

  live columns = [
    data_table.column("name", "Name"),
    data_table.column("region", "Region"),
    data_table.column("proposed", "Proposed", width: 120, numeric: true),
    data_table.column("confirmed", "Confirmed", width: 130, numeric: true),
    data_table.column("waiting", "Input needed on"),
    data_table.actions_column("Change"),
  ]

  live table = data_table.table(@rows, row => "{row.id}", @columns, is_paged: false)

  <data_table.Table table={@table} label="Contributors" empty="Nobody yet. Add yourself first.">
    view cell(row, field) {
      match field {
        "name" => <span class="name"><Avatar name={row.name}/>{row.name}</span>
        "waiting" => <Waiting person={PersonId(row.id)}/>
        "actions" => <menus.Menu class="ghost icon" aria-label="Change {row.name}">
          view label() { <Icon name={icons.ellipsis}/> }
          <menus.MenuItem on.click={@renaming = PersonId(row.id)}>"Rename"</menus.MenuItem>
          <menus.MenuItem on.click={@joining = PersonId(row.id)}>"Same person as…"</menus.MenuItem>
          <menus.MenuItem on.click={remove(PersonId(row.id))}>"Remove"</menus.MenuItem>
        </menus.Menu>
        else => "{@table.cell_text(row, field)}"
      }
    }
  </data_table.Table>
  if @renaming is some(person) {
    <RenameDialog person={person} on.close={@renaming = none}/>
  }
  if @joining is some(person) { <JoinDialog going={person} on.close={@joining = none}/> }
}

fn remove(person: PersonId) { changes.make(board => board.remove_person(person)) }

view Waiting(person: PersonId) {
  live cards = state.summaries.filter(it => it.awaited.has(person))

  <span class="waiting" data-person={state.community.name_of(person)}>
    for summary in @cards[..min(most_links, @cards.size)] {
      <button class="small" on.click={opened_card.open(summary.id)}>
        {summary.description.meaning}
      </button>
    }
    if @cards.size > most_links {
      <span class="muted">"and {@cards.size - most_links} more"</span>
    }
    if @cards.is_empty() { <span class="muted">"Nothing"</span> }
  </span>
}

view RenameDialog(person: PersonId, on.close) {
  var opened = state.community.name_of(person)
  var name = state.community.name_of(person)

  fn rename() {
    (id, typed) = (person, @name)

    // A name that wasn't edited here may have been changed in another tab.
    if typed == @opened or changes.make(board => board.rename_person(id, typed)) { on.close() }
  }

  <dialog.Dialog aria-label="Rename" on.close={on.close()}>
    <form on.submit={rename()}>
      <label>"New name" <input maxlength="60" value={edit @name}/></label>
      <footer>
        <button type="button" class="ghost" on.click={on.close()}>"Cancel"</button>
        <button class="primary">"Save"</button>
      </footer>
    </form>
  </dialog.Dialog>
}
