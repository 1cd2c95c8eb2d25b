import test_tabs { BrowserTab, css, open_tab }
import ../helpers { ask, shown_stage }

with test_tabs

fn open_triste(person: Str) -> BrowserTab {
  tab = open_tab("/")
  tab.type("You are", person)
  tab.click("Open triste (N, NE)")
  tab
}

fn badges(tab: BrowserTab) -> List<Text> { tab.texts(css(".notes .badge")) }

test "a proposer can't settle someone else's question, and is told who can" {
  tab = open_triste("Luzia · Nordeste")
  expect tab.is_disabled("Settle") and tab.is_disabled("Publish")
  expect tab.texts(css(".notes small")) == [
    "You proposed this sign, so only Tainá or a contributor who didn't propose it can settle this.",
  ]
}

test "whoever asked a question can settle it, and so can anyone who didn't propose the sign" {
  tab = open_triste(each("Tainá · Norte", "Severino · Nordeste"))
  expect tab.count(css(".notes small")) == 0
  tab.click("Settle")
  expect badges(tab) == ["Settled"]
  tab.type("Answering as", "Luzia · Nordeste")
  tab.click("Publish")
  expect shown_stage(tab) == ["Published"]
}

test "a proposer can settle their own question" {
  tab = open_triste("Luzia · Nordeste")
  ask(tab, "Should the brows be drawn?")
  tab.click(css(".notes li:last-child button"))
  expect badges(tab) == ["Open question", "Settled"] and tab.is_disabled("Publish")
}
