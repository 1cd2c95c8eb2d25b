// Chooses one region to look at, or none for them all.
import ../rules/people { Region }

pub view RegionPicker(edit region: Region?) {
  <select
    aria-label="Region"
    value={@region?.name else ""}
    on.change={@region = Region.from_name(value)}
  >
    <option value="">"All regions"</option>
    for choice in Region.all { <option value={choice.name}>{choice.label}</option> }
  </select>
}
