// A proposer can't wave away what others have said against their sign.
import test_tabs { BrowserTab, css, open_tab }
import ./helpers { ask, describe, propose_sign, shown_stage, standing }

with test_tabs

fn open_triste(person: Str) -> BrowserTab {
  tab = open_tab("/")
  tab.type("You are", person)
  tab.click("Open triste (N, NE)")
  tab
}

fn badges(tab: BrowserTab) -> List<Text> { tab.texts(css(".notes .badge")) }

test "a proposer can't settle someone else's question, and is told who can" {
  tab = open_triste("Luzia · Nordeste")
  expect tab.is_disabled("Settle") and tab.is_disabled("Publish")
  expect tab.texts(css(".notes small")) == [
    "You proposed this sign, so only Tainá or a contributor who didn't propose it can settle this.",
  ]
}

test "whoever asked a question can settle it, and so can anyone who didn't propose the sign" {
  tab = open_triste(each("Tainá · Norte", "Severino · Nordeste"))
  expect tab.count(css(".notes small")) == 0
  tab.click("Settle")
  expect badges(tab) == ["Settled"]
  tab.type("Answering as", "Luzia · Nordeste")
  tab.click("Publish")
  expect shown_stage(tab) == ["Published"]
}

test "a proposer can settle their own question" {
  tab = open_triste("Luzia · Nordeste")
  ask(tab, "Should the brows be drawn?")
  tab.click(css(".notes li:last-child button"))
  expect badges(tab) == ["Open question", "Settled"] and tab.is_disabled("Publish")
}

fn correct(tab: BrowserTab, words: [Str]) {
  tab.click("Correct")
  describe(tab, words)
  tab.click("Save")
}

test "“Not this way” outlasts a correction that reads alike, and goes when the sign changes" {
  set_time_limit(120s)
  tab = open_tab("/")
  propose_sign(tab, ["chuva", "Fist", "Chest", "Rises", "Neutral"])
  tab.type("Answering as", "Kenji · Sudeste")
  tab.click("Not this way")
  tab.type("Answering as", "Marina · Sudeste")
  objected: List<Text> = [
    "0 of 2",
    "Signed differently by Kenji.",
    "Needs 2 more: ask Otávio and Bianca.",
  ]
  correct(tab, ["Chuva", "Fist", "Chest", "Rises", "Neutral"])
  expect tab.texts(css("dialog h2 [lang]")) == ["Chuva"] and standing(tab, "SE") == objected
  correct(tab, ["Chuva", "Letter S", "Chest", "Rises", "Neutral"])
  expect tab.texts(css(".facts dd"))[0] == "Letter S" and standing(tab, "SE") == objected
  correct(tab, ["Chuva", "Letter S", "Chin", "Rises", "Neutral"])
  expect standing(tab, "SE") == ["0 of 2", "Needs 2 more: ask Otávio, Bianca or Kenji."]
}
