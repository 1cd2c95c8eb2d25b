// Two browsers have copies of one board, and only one of them has joined Iarinha to Iara.
import test_tabs { BrowserTab, css, open_tab }
import ./helpers {
  answer, ask, chips, choose_file, download_board, join, offer_file, open_as_newcomer, open_card,
  people_count, propose_sign, refusal_of, standing, summary,
}

with test_tabs

// Returns the tab here, which has made the join, and then Norte's, whose copy is from before it.
fn two_copies() -> (BrowserTab, BrowserTab) {
  here = open_as_newcomer("Iarinha", "Norte")
  propose_sign(here, ["rio", "Flat hand", "Chest", "Waves", "Neutral"])
  for label in ["Close", "Open pequi (CO)", "I sign it this way"] { here.click(label) }
  ask(here, "One hand or two?")
  here.click("Close")
  norte = open_tab("/", browser: "norte")
  choose_file(norte, download_board(here))
  norte.click("Open the file")
  join(here, "Iarinha", "Iara · Norte")
  (here, norte)
}

fn expect_one_iara(tab: BrowserTab) {
  tab.click("Board")
  expect people_count(tab) == 16
  expect chips(tab, "rio (N)") == ["Norte 0/2"]
  expect chips(tab, "pequi (N, CO)") == ["Norte 1/2", "Centro-Oeste 1/2"]
  tab.click("Open pequi (N, CO)")
  expect tab.texts(css(".notes strong, .notes .badge")) == ["Iara", "Open question"]
}

test "a file's Iarinha is taken as Iara, so only what she's done since is new" {
  set_time_limit(120s)
  (here, norte) = two_copies()
  here.reload()
  offer_file(here, download_board(norte))
  expect summary(here) == "Nothing in this file is new."
  expect here.texts(css("[data-topic] .text")) == ["Iarinha is taken as Iara"]
  here.click("Bring it in")
  expect here.is_disabled("Undo")
  norte.type("You are", "Iarinha · Norte")
  answer(norte, "triste (N, NE)", "I sign it this way")
  offer_file(here, download_board(norte))
  expect summary(here) == "This adds 1 answer."
  here.click("Bring it in")
  open_card(here, "triste (N, NE)")
  expect standing(here, "N") == ["Confirmed", "Confirmed by Iara and Tainá."]
  here.click("Close")
  expect_one_iara(here)
}

test "a file that has joined two names that are listed here is refused until they're joined here" {
  set_time_limit(120s)
  (here, norte) = two_copies()
  expect refusal_of(norte, download_board(here)) == ["Iarinha and Iara are one person in the file."]
  join(norte, "Iarinha", "Iara · Norte")
  offer_file(norte, download_board(here))
  expect summary(norte) == "Nothing in this file is new."
  norte.click("Bring it in")
  expect_one_iara(norte)
}

test "a join that's undone is forgotten, and Redo remembers it again" {
  set_time_limit(120s)
  (here, norte) = two_copies()
  here.click("Undo")
  offer_file(norte, download_board(here))
  expect summary(norte) == "Nothing in this file is new."
  norte.click("Bring it in")
  here.click("Redo")
  expect refusal_of(norte, download_board(here)).size == 1
}

test "a file in which the two names disagree is refused, with the card that's in the way" {
  set_time_limit(120s)
  (here, norte) = two_copies()
  norte.type("You are", "Iara · Norte")
  answer(norte, "pequi (N, CO)", "Not this way")
  expect refusal_of(here, download_board(norte)) == [
    "Iarinha can't be taken as Iara, because of Jurema's pequi. One of these two uses a sign, and the other says that it isn't how they sign it.",
  ]
}
