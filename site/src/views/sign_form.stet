// The fields that describe a sign, beside a sketch of it.
import ../rules/board
import ../rules/description { Description, Part }
import ../rules/people { Region }
import ./sketch { Sketch }
import ./term_field { TermField }
import ./wording

// `advice` goes under the sketch.
pub view SignForm(
  edit draft: Description,
  is_locked: Bool,
  on.send,
  advice: view(),
  buttons: view(),
) {
  var was_tried = false

  fn tick(region: Region, is_ticked: Bool) {
    @draft.regions =
      Region.all.filter(it => if it == region { is_ticked } else { @draft.regions.has(it) })
  }

  <form on.submit={if board.is_complete(@draft) { on.send() } else { @was_tried = true }}>
    <div class="fields">
      <TermField part={:meaning} words={edit @draft.meaning} is_locked={is_locked}/>
      <label>"In English (optional)" <input maxlength="80" value={edit @draft.translation}/></label>
      <TermField part={:handshape} words={edit @draft.handshape} is_locked={is_locked}/>
      <TermField part={:location} words={edit @draft.location} is_locked={is_locked}/>
      <TermField part={:movement} words={edit @draft.movement} is_locked={is_locked}/>
      <TermField part={:expression} words={edit @draft.expression} is_locked={is_locked}/>
      <fieldset>
        <legend>"Where it's used"</legend>
        for region in Region.all {
          <label>
            <input
              type="checkbox"
              checked={@draft.regions.has(region)}
              on.change={tick(region, checked)}
            />
            {region.label}
          </label>
        }
      </fieldset>
      <label class="users">
        "Who uses it (optional)"
        <input
          maxlength="120"
          placeholder="Older signers, one school, everyone…"
          value={edit @draft.users}
        />
      </label>
    </div>
    <aside>
      <div class="picture"><Sketch description={@draft}/></div>
      advice()
    </aside>
    <footer>
      if @was_tried and not board.is_complete(@draft) {
        <p class="danger" role="alert">"Still to fill in: {wording.listed(missing(@draft))}."</p>
      }
      buttons()
    </footer>
  </form>
}

fn missing(draft: Description) -> List<Text> {
  var labels = board.blank_parts(draft).map(part => part.label.lower_ascii())
  if draft.regions.is_empty() { labels.push("where it's used") }
  labels
}
