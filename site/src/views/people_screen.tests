import test_tabs { BrowserTab, css, open_tab }
import ../helpers { add_contributor, chips, counts, lane, toast }

with test_tabs

fn coverage(tab: BrowserTab, code: Str) -> List<Text> { tab.texts(css("[data-region={code}] dd")) }

test "each region and each person has its figures" {
  tab = open_tab("/?screen=people")
  expect coverage(tab, "NE") == ["4 people", "3 signs confirmed, 3 waiting"]
  expect coverage(tab, "CO")
    == ["2 people", "1 sign confirmed, 4 waiting", "Needs 1 more to confirm its own proposals"]
  expect tab.texts(css("tr:has([data-person=Luzia]) td"))[1..4] == ["Nordeste", "1", "2"]
  expect tab.texts(css("[data-person=Luzia] button")) == ["mandioca", "macaxeira"]
}

test "a newcomer is asked about the signs that their region couldn't confirm" {
  tab = open_tab("/?screen=people")
  add_contributor(tab, "Cora", "Centro-Oeste")
  expect coverage(tab, "CO").size == 2
  expect tab.texts(css("[data-person=Cora] button")) == ["mãe", "mandioca", "macaxeira", "pequi"]
}

test "a name that's taken is refused, and stays in the field" {
  tab = open_tab("/?screen=people")
  add_contributor(tab, "heitor", "Centro-Oeste")
  expect toast(tab, "Someone has that name already.")
  expect tab.value("Name or name sign") == "heitor" and coverage(tab, "CO")[0] == "2 people"
}

test "requiring more warns of what it costs, and requiring fewer brings the cards back" {
  tab = open_tab("/?screen=people")
  tab.click("Need more")
  expect tab.has_text(css("dialog"), "8 cards would lose a confirmed region")
  tab.click("Require 3")
  tab.visit("/")
  expect lane(tab, "proposed").size == 12 and lane(tab, "published") == ["mãe"]
  expect chips(tab, "mãe (S)") == ["Sul 2/3"]
  tab.visit("/?screen=people")
  tab.click("Need fewer")
  tab.click("Board")
  expect counts(tab) == ["5", "3", "2", "3"]
}
