import test_tabs { BrowserTab, css, open_tab, role }
import ../helpers { confirm_as, correct, describe, propose_sign, standing, stored_board, toast }

with test_tabs

test "a proposer can correct a card" {
  tab = open_tab("/")
  propose_sign(tab, ["sool", "Claw", "Temple", "Rises", "Smile"])
  correct(tab, ["sol", "Claw", "Temple", "Rises", "Smile"])
  expect tab.texts(css("dialog h2 [lang]")) == ["sol"]
}

test "once it's confirmed, only its details can be corrected, and only by its proposer" {
  tab = open_tab("/")
  tab.click("Open desculpa (SE)")
  expect not tab.is_visible("Correct")
  tab.type("Answering as", "Kenji · Sudeste")
  expect not tab.is_visible("Withdraw")
  tab.click("Correct")
  expect tab.count(css("input[readonly]")) == 5
  tab.click("Sul")
  tab.click("Save")
  expect standing(tab, "S")[0] == "0 of 2" and standing(tab, "SE")[0] == "1 of 2"
}

test "“Not this way” outlasts a correction that reads alike, and goes when the sign changes" {
  set_time_limit(120s)
  tab = open_tab("/")
  propose_sign(tab, ["chuva", "Fist", "Chest", "Rises", "Neutral"])
  tab.type("Answering as", "Kenji · Sudeste")
  tab.click("Not this way")
  tab.type("Answering as", "Marina · Sudeste")
  objected: List<Text> = [
    "0 of 2",
    "Signed differently by Kenji.",
    "Needs 2 more: ask Otávio and Bianca.",
  ]
  correct(tab, ["Chuva", "Fist", "Chest", "Rises", "Neutral"])
  expect tab.texts(css("dialog h2 [lang]")) == ["Chuva"] and standing(tab, "SE") == objected
  correct(tab, ["Chuva", "Letter S", "Chest", "Rises", "Neutral"])
  expect tab.texts(css(".facts dd"))[0] == "Letter S" and standing(tab, "SE") == objected
  correct(tab, ["Chuva", "Letter S", "Chin", "Rises", "Neutral"])
  expect standing(tab, "SE") == ["0 of 2", "Needs 2 more: ask Otávio, Bianca or Kenji."]
}

test "the Correct button stands clear of the text above it" {
  tab = open_tab("/")
  tab.resize(each(390, 1360), 900)
  tab.type("You are", "Kenji · Sudeste")
  tab.click("Open desculpa (SE)")
  facts = tab.bounding_box(css(".facts"))
  expect tab.bounding_box("Correct").y >= facts.y + facts.height + 8.0
}

test "the heading “Correct this card” stands clear of the label below it" {
  tab = open_tab("/")
  tab.resize(each(360, 1200), 800)
  tab.type("You are", "Kenji · Sudeste")
  tab.click("Open desculpa (SE)")
  tab.click("Correct")
  heading = tab.bounding_box(css(".sign-dialog h2"))
  expect tab.bounding_box(css(".sign-dialog form")).y >= heading.y + heading.height + 12.0
}

test "a sign can't be reworded by a form that was opened before another tab confirmed it" {
  tab = open_tab("/")
  propose_sign(tab, ["rio", "Flat hand", "Chest", "Waves", "Neutral"])
  tab.click("Correct")
  describe(tab, ["rio", "Flat hand", "Chin", "Waves", "Neutral"])
  other = open_tab("/")
  other.type("You are", "Kenji · Sudeste")
  other.click("Open rio (SE)")
  other.click("I sign it this way")
  other.type("Answering as", "Marina · Sudeste")
  tab.click("Save")
  expect toast(tab, "Others have confirmed this description.")
  expect other.texts(css(".facts dd"))[1] == "Chest"
  expect standing(other, "SE")[1] == "Confirmed by Kenji."
}

// Marina proposes rio, and opens Correct on it in two tabs. Saving one of these forms mustn't undo
// what the other has saved meanwhile.
fn two_forms() -> (BrowserTab, BrowserTab) {
  first = open_tab("/")
  propose_sign(first, ["rio", "Flat hand", "Chest", "Waves", "Neutral"])
  second = open_tab("/")
  second.click("Open rio (SE)")
  for tab in [first, second] { tab.click("Correct") }
  (first, second)
}

fn enter(tab: BrowserTab, label: Str, text: Str) {
  tab.type(role(:field, label), text)

  // This closes the field's list of terms.
  tab.focus("Who uses it (optional)")
}

fn location_and_translation(tab: BrowserTab) -> (Text, List<Text>) {
  (tab.texts(css(".facts dd"))[1], tab.texts(css(".card-sheet h2 small")))
}

test "saving a translation keeps the location that another tab has corrected" {
  (first, second) = two_forms()
  enter(first, "Location", "Chin")
  first.click("Save")
  enter(second, "In English (optional)", "river")
  second.click("Save")
  for tab in [first, second] { expect location_and_translation(tab) == ("Chin", ["river"]) }
}

test "once the other tab's words are confirmed, a translation is saved and a rewording isn't" {
  (first, second) = two_forms()
  is_reworded = each(false, true)
  if is_reworded { enter(second, "Movement", "Rises") }
  enter(second, "In English (optional)", "river")
  enter(first, "Location", "Chin")
  first.click("Save")
  confirm_as(first, ["Kenji"], "Sudeste")
  first.type("Answering as", "Marina · Sudeste")
  second.click("Save")
  expect toast(second, "Others have confirmed this description.") == is_reworded
  expect first.texts(css(".facts dd"))[1..3] == ["Chin", "Waves"]
  expect first.has_text(css(".card-sheet h2"), "river") == not is_reworded
}

// Each field's label and how it's proposed, and then what the first and the second form make it.
const fields: List<(Str, [Str; 3])> = [
  ("Meaning", ["rio", "riacho", "igarapé"]),
  ("Handshape", ["Flat hand", "Claw", "Fist"]),
  ("Location", ["Chest", "Chin", "Nose"]),
  ("Movement", ["Waves", "Rises", "Twists"]),
  ("Facial expression", ["Neutral", "Smile", "Frown"]),
  ("In English (optional)", ["", "river", "creek"]),
  ("Who uses it (optional)", ["", "Fishers", "Children"]),
  ("Where it's used", ["Sudeste", "Norte Sudeste", "Sudeste Sul"]),
]

fn saved_fields(tab: BrowserTab) -> List<Text> {
  it = stored_board(tab).cards.values().last()?.description() else panic("there's no card")
  regions = it.regions.map(region => Text(region.label)).join(" ")
  [
    it.meaning,
    it.handshape,
    it.location,
    it.movement,
    it.expression,
    it.translation,
    it.users,
    regions,
  ]
}

// Over the four runs, each field is edited in neither form, the first, the second and both.
test "each field is as the last form that edited it has it, or else as it was" {
  set_time_limit(60s)
  (first, second) = two_forms()
  turn = each(0..4)
  var expected = fields.map(it => Text(it.1[0]))
  for (form, tab, region) in [(1, first, "Norte"), (2, second, "Sul")] {
    for at, (label, values) in fields {
      if ((at + turn) % 4) & form == 0 { continue }
      if label == "Where it's used" { tab.click(region) } else { enter(tab, label, values[form]) }
      expected[at] = values[form]
    }

    tab.click("Save")
    expect saved_fields(tab) == expected
  }
}
