import test_tabs { BrowserTab, css, open_tab, role }
import ../helpers { propose_sign, toast }

with test_tabs

fn term(tab: BrowserTab, name: Str) -> List<Text> {
  tab.texts(css("[aria-label='Edit {name}'] .about > *"))
}

fn add_name(tab: BrowserTab, name: Str) {
  tab.type("Other names for it", name)
  tab.press("enter")
}

test "a term counts the cards that use any of its names" {
  tab = open_tab("/?screen=glossary")
  expect term(tab, "Fist") == ["Fist", "or Letter S", "3 cards"]
  expect term(tab, "Claw") == ["Claw", "Not used yet"]
  tab.click(role(:tab, "Meaning"))
  expect term(tab, "mandioca") == ["mandioca", "or macaxeira, aipim", "2 cards"]
}

test "the community's own word can take the place of the usual one" {
  tab = open_tab("/?screen=glossary")
  tab.click("Edit Claw")
  add_name(tab, "Onça")
  tab.click("Make Onça the usual name")
  tab.click(css(".chip-remove"))
  tab.click("Done")
  expect term(tab, "Onça") == ["Onça", "Not used yet"] and term(tab, "Claw") == []
}

test "a word from a card is in the glossary, and can be given a drawing" {
  tab = open_tab("/")
  propose_sign(tab, ["onça", "Paw", "Cheek", "Circles", "Frown"])
  tab.visit("/?screen=glossary")
  tab.click("Edit Paw")
  tab.click("Draw as Claw")
  tab.visit("/")
  expect tab.attribute(css(".tile[aria-label='onça (SE)'] [data-hand]"), "data-hand") == "claw"
}

test "two places that are drawn differently can't be joined to make a variant a duplicate" {
  tab = open_tab("/?screen=glossary")
  tab.click(role(:tab, "Location"))
  tab.click("Edit Chin")
  add_name(tab, "chest")
  expect toast(tab, "Those terms have different drawings")
  expect term(tab, "Chin") == ["Chin", "3 cards"]
}

test "a name that a merged card rests on can't be taken away" {
  tab = open_tab("/?screen=compare")
  tab.click("Merge")
  tab.visit("/?screen=glossary")
  tab.click("Edit Letter C")
  tab.click(css(".chip-remove"))
  expect toast(tab, "Separate that card first.")
  expect term(tab, "Letter C")[1] == "or Cup hand"
}

// Proposes signs that differ only in their meanings, and opens the last one's in the glossary.
fn edit_last_of(meanings: [Str]) -> BrowserTab {
  tab = open_tab("/")
  for meaning in meanings {
    propose_sign(tab, [meaning, "Fist", "Chin", "Taps twice", "Neutral"])
    tab.click("Close")
  }

  for target in ["Glossary", role(:tab, "Meaning"), "Edit {meanings[meanings.size - 1]}"] {
    tab.click(target)
  }

  tab
}

test "Enter adds the name that was typed, and not a word that has it inside" {
  set_time_limit(60s)
  tab = edit_last_of(["país", "papai"])
  add_name(tab, "pai")
  tab.click("Done")
  expect term(tab, "papai") == ["papai", "or pai", "1 card"]
  expect term(tab, "país") == ["país", "1 card"]
  tab.click("Board")
  expect tab.texts(css(".tile[aria-label='papai (SE)'] .badge")) == ["Look-alike"]
}

test "Enter adds the word that was typed, even if a longer one is suggested first" {
  set_time_limit(60s)
  tab = edit_last_of(["solteiro", "sol", "astro"])
  add_name(tab, "sol")
  tab.click("Done")
  expect term(tab, "astro") == ["astro", "or sol", "2 cards"]
  expect term(tab, "solteiro") == ["solteiro", "1 card"]
}

test "Enter in the empty field and a click on Done add nothing, but the arrows choose a word" {
  set_time_limit(60s)
  tab = open_tab("/?screen=glossary")
  (width, height) = each((1200, 800), (360, 640))
  tab.resize(width, height)
  for target in [role(:tab, "Meaning"), "Edit verde", "Other names for it"] { tab.click(target) }
  tab.press("enter")
  tab.click("Other names for it")
  expect tab.is_visible(role(:option, "pequi"))
  done = tab.bounding_box("Done")
  tab.point_at("Done", done.width / 2.0, done.height / 2.0)
  tab.pointer_down()
  tab.pointer_up()
  expect tab.count(css("dialog")) == 0 and tab.is_disabled("Undo")
  expect term(tab, "verde") == ["verde", "2 cards"]
  tab.click("Edit verde")
  tab.type("Other names for it", "pequ")
  for key in ["down", "enter"] { tab.press(key) }
  expect term(tab, "verde") == ["verde", "or pequi", "3 cards"]
}
