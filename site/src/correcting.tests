// A form that's left open mustn't undo what another tab has saved meanwhile.
import test_tabs { BrowserTab, css, open_tab, role }
import ./helpers { confirm_as, propose_sign, stored_board, toast }

with test_tabs

// Marina proposes rio, and opens Correct on it in two tabs.
fn two_forms() -> (BrowserTab, BrowserTab) {
  first = open_tab("/")
  propose_sign(first, ["rio", "Flat hand", "Chest", "Waves", "Neutral"])
  second = open_tab("/")
  second.click("Open rio (SE)")
  for tab in [first, second] { tab.click("Correct") }
  (first, second)
}

fn enter(tab: BrowserTab, label: Str, text: Str) {
  tab.type(role(:field, label), text)

  // This closes the field's list of terms.
  tab.focus("Who uses it (optional)")
}

fn location_and_translation(tab: BrowserTab) -> (Text, List<Text>) {
  (tab.texts(css(".facts dd"))[1], tab.texts(css(".card-sheet h2 small")))
}

test "saving a translation keeps the location that another tab has corrected" {
  (first, second) = two_forms()
  enter(first, "Location", "Chin")
  first.click("Save")
  enter(second, "In English (optional)", "river")
  second.click("Save")
  for tab in [first, second] { expect location_and_translation(tab) == ("Chin", ["river"]) }
}

test "once the other tab's words are confirmed, a translation is saved and a rewording isn't" {
  (first, second) = two_forms()
  is_reworded = each(false, true)
  if is_reworded { enter(second, "Movement", "Rises") }
  enter(second, "In English (optional)", "river")
  enter(first, "Location", "Chin")
  first.click("Save")
  confirm_as(first, ["Kenji"], "Sudeste")
  first.type("Answering as", "Marina · Sudeste")
  second.click("Save")
  expect toast(second, "Others have confirmed this description.") == is_reworded
  expect first.texts(css(".facts dd"))[1..3] == ["Chin", "Waves"]
  expect first.has_text(css(".card-sheet h2"), "river") == not is_reworded
}

// Each field's label and how it's proposed, and then what the first and the second form make it.
const fields: List<(Str, [Str; 3])> = [
  ("Meaning", ["rio", "riacho", "igarapé"]),
  ("Handshape", ["Flat hand", "Claw", "Fist"]),
  ("Location", ["Chest", "Chin", "Nose"]),
  ("Movement", ["Waves", "Rises", "Twists"]),
  ("Facial expression", ["Neutral", "Smile", "Frown"]),
  ("In English (optional)", ["", "river", "creek"]),
  ("Who uses it (optional)", ["", "Fishers", "Children"]),
  ("Where it's used", ["Sudeste", "Norte Sudeste", "Sudeste Sul"]),
]

fn saved_fields(tab: BrowserTab) -> List<Text> {
  it = stored_board(tab).cards.values().last()?.description() else panic("there's no card")
  regions = it.regions.map(region => Text(region.label)).join(" ")
  [
    it.meaning,
    it.handshape,
    it.location,
    it.movement,
    it.expression,
    it.translation,
    it.users,
    regions,
  ]
}

// Over the four runs, each field is edited in neither form, the first, the second and both.
test "each field is as the last form that edited it has it, or else as it was" {
  set_time_limit(60s)
  (first, second) = two_forms()
  turn = each(0..4)
  var expected = fields.map(it => Text(it.1[0]))
  for (form, tab, region) in [(1, first, "Norte"), (2, second, "Sul")] {
    for at, (label, values) in fields {
      if ((at + turn) % 4) & form == 0 { continue }
      if label == "Where it's used" { tab.click(region) } else { enter(tab, label, values[form]) }
      expected[at] = values[form]
    }

    tab.click("Save")
    expect saved_fields(tab) == expected
  }
}

test "saving a name that wasn't edited keeps the one that another tab has given" {
  (first, second) = (open_tab("/?screen=people"), open_tab("/?screen=people"))
  for tab in [first, second] {
    for label in ["Change Marina", "Rename"] { tab.click(label) }
  }

  first.type("New name", "Marina Alves")
  for tab in [first, second] { tab.click("Save") }
  expect first.count(css("[data-person='Marina Alves']")) == 1 and second.count(css("dialog")) == 0
}
