// Chooses which contributor the page acts for, as when one screen goes round a table.
import ../identity
import ../rules/people { PersonId, Region }
import ../state

pub view WhoPicker(label: Str) {
  live chosen = if identity.me is some(id) { "{Int(id)}" } else { "" }

  <label class="who">
    <span>{label}</span>
    <select value={@chosen} on.change={identity.act_as(value.to_int().map(id => PersonId(id)))}>
      if identity.me is none { <option value="">"Choose your name"</option> }
      for region in Region.all {
        for id in state.community.people_from(region) key Int(id) {
          <option value="{Int(id)}">"{state.community.name_of(id)} · {region.label}"</option>
        }
      }
    </select>
  </label>
}
