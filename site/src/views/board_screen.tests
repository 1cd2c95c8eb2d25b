import test_tabs { BrowserTab, css, open_tab }
import ../helpers { counts }

with test_tabs

fn meanings(tab: BrowserTab) -> List<Text> { tab.texts(css(".opener")) }

test "a search finds meanings, translations and terms, in any of the community's words" {
  tab = open_tab("/")
  tab.type("Search", "MAE")
  expect meanings(tab) == ["mãe", "mãe"]
  tab.type("Search", "green chest")
  expect meanings(tab) == ["verde"]
  tab.type("Search", "aipim")
  expect meanings(tab) == ["macaxeira", "mandioca"]
  tab.type("Search", "fist")
  expect meanings(tab) == ["laranja", "sábado", "aprender"]
  expect tab.texts(css(".lane-confirmed .nothing")) == ["No cards match."]
}

test "the board can be narrowed to a region, or to what waits for me" {
  tab = open_tab("/")
  tab.type("Region", "Sul")
  expect meanings(tab) == ["laranja", "chimarrão", "mãe", "aprender"]
  tab.type("Region", "All regions")
  tab.click("Waiting for me (2)")
  expect meanings(tab) == ["desculpa", "laranja"]
  tab.type("You are", "Heitor · Centro-Oeste")
  expect meanings(tab) == ["macaxeira", "mãe"]
}

test "part of a glossary name finds the cards that use any word of its group" {
  tab = open_tab("/")
  tab.type("Search", "aip")
  expect meanings(tab) == ["macaxeira", "mandioca"]
  tab.type("Search", "Fis")
  expect meanings(tab) == ["laranja", "sábado", "aprender"]
  tab.type("Search", "orange fis")
  expect meanings(tab) == ["laranja"]
}

test "the example's cards are in the columns that their confirmations put them in" {
  tab = open_tab("/")
  expect tab.texts(css(".lane-proposed h3 [lang]"))
    == ["desculpa", "macaxeira", "verde", "laranja", "pequi"]
  expect tab.texts(css(".lane-confirmed h3 [lang]")) == ["mandioca", "verde", "chimarrão"]
  expect tab.texts(css(".lane-discussed h3 [lang]")) == ["sábado", "triste"]
  expect tab.texts(css(".lane-published h3 [lang]")) == ["mãe", "mãe", "aprender"]
  expect counts(tab) == ["5", "3", "2", "3"]
}
