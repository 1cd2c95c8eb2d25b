import test_tabs { BrowserTab, css, open_tab, role }
import ../helpers { propose_sign, toast }

with test_tabs

fn term(tab: BrowserTab, name: Str) -> List<Text> {
  tab.texts(css("[aria-label='Edit {name}'] .about > *"))
}

fn add_name(tab: BrowserTab, name: Str) {
  tab.type("Other names for it", name)
  tab.press("enter")
}

test "a term counts the cards that use any of its names" {
  tab = open_tab("/?screen=glossary")
  expect term(tab, "Fist") == ["Fist", "or Letter S", "3 cards"]
  expect term(tab, "Claw") == ["Claw", "Not used yet"]
  tab.click(role(:tab, "Meaning"))
  expect term(tab, "mandioca") == ["mandioca", "or macaxeira, aipim", "2 cards"]
}

test "the community's own word can take the place of the usual one" {
  tab = open_tab("/?screen=glossary")
  tab.click("Edit Claw")
  add_name(tab, "Onça")
  tab.click("Make Onça the usual name")
  tab.click(css(".chip-remove"))
  tab.click("Done")
  expect term(tab, "Onça") == ["Onça", "Not used yet"] and term(tab, "Claw") == []
}

test "a word from a card is in the glossary, and can be given a drawing" {
  tab = open_tab("/")
  propose_sign(tab, ["onça", "Paw", "Cheek", "Circles", "Frown"])
  tab.visit("/?screen=glossary")
  tab.click("Edit Paw")
  tab.click("Draw as Claw")
  tab.visit("/")
  expect tab.attribute(css(".tile[aria-label='onça (SE)'] [data-hand]"), "data-hand") == "claw"
}

test "two places that are drawn differently can't be joined to make a variant a duplicate" {
  tab = open_tab("/?screen=glossary")
  tab.click(role(:tab, "Location"))
  tab.click("Edit Chin")
  add_name(tab, "chest")
  expect toast(tab, "Those terms have different drawings")
  expect term(tab, "Chin") == ["Chin", "3 cards"]
}

test "a name that a merged card rests on can't be taken away" {
  tab = open_tab("/?screen=compare")
  tab.click("Merge")
  tab.visit("/?screen=glossary")
  tab.click("Edit Letter C")
  tab.click(css(".chip-remove"))
  expect toast(tab, "Separate that card first.")
  expect term(tab, "Letter C")[1] == "or Cup hand"
}
