import test_tabs { open_tab, role }
import ../helpers { term }

with test_tabs

test "a term counts the cards that use any of its names" {
  tab = open_tab("/?screen=glossary")
  expect term(tab, "Fist") == ["Fist", "or Letter S", "3 cards"]
  expect term(tab, "Claw") == ["Claw", "Not used yet"]
  tab.click(role(:tab, "Meaning"))
  expect term(tab, "mandioca") == ["mandioca", "or macaxeira, aipim", "2 cards"]
}
