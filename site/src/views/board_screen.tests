import test_tabs { BrowserTab, css, open_tab }
import ../helpers { drag_onto, lane, toast }

with test_tabs

fn meanings(tab: BrowserTab) -> List<Text> { tab.texts(css(".opener")) }

test "a search finds meanings, translations and terms, in any of the community's words" {
  tab = open_tab("/")
  tab.type("Search", "MAE")
  expect meanings(tab) == ["mãe", "mãe"]
  tab.type("Search", "green chest")
  expect meanings(tab) == ["verde"]
  tab.type("Search", "aipim")
  expect meanings(tab) == ["macaxeira", "mandioca"]
  tab.type("Search", "fist")
  expect meanings(tab) == ["laranja", "sábado", "aprender"]
  expect tab.texts(css(".lane-confirmed .nothing")) == ["No cards match."]
}

test "the board can be narrowed to a region, or to what waits for me" {
  tab = open_tab("/")
  tab.type("Region", "Sul")
  expect meanings(tab) == ["laranja", "chimarrão", "mãe", "aprender"]
  tab.type("Region", "All regions")
  tab.click("Waiting for me (2)")
  expect meanings(tab) == ["desculpa", "laranja"]
  tab.type("You are", "Heitor · Centro-Oeste")
  expect meanings(tab) == ["macaxeira", "mãe"]
}

test "dragging publishes a card that's ready, and puts it where it was dropped" {
  tab = open_tab("/")
  tab.resize(1360, 900)
  drag_onto(tab, "sábado (NE, SE)", "mãe (S)")
  expect tab.count(css("dialog")) == 0
  tab.reload()
  expect lane(tab, "published") == ["mãe", "sábado", "mãe", "aprender"]
}

test "dragging can't stand in for a confirmation" {
  tab = open_tab("/")
  tab.resize(1360, 900)
  drag_onto(tab, "desculpa (SE)", "verde (SE)")
  expect toast(tab, "No region has confirmed this sign yet.")
  expect lane(tab, "proposed")[0] == "desculpa" and tab.is_disabled("Undo")
}

test "part of a glossary name finds the cards that use any word of its group" {
  tab = open_tab("/")
  tab.type("Search", "aip")
  expect meanings(tab) == ["macaxeira", "mandioca"]
  tab.type("Search", "Fis")
  expect meanings(tab) == ["laranja", "sábado", "aprender"]
  tab.type("Search", "orange fis")
  expect meanings(tab) == ["laranja"]
}
