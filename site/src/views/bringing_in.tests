// The ticket's cases. In each, "here" and "the copy" both start as the example board.
import json
import test_tabs { BrowserTab, css, open_tab }
import ../example
import ../helpers { chips, lane, offer_file, standing, toast }
import ../rules/card { Answer, CardId }
import ../rules/description { Description }
import ../state { Workspace }

with test_tabs

fn named(board: Board, name: Str) -> PersonId {
  board.community.people.keys().first_where(id => board.community.name_of(id) == name)
    else panic("nobody has this name")
}

// Returns the last card that has a meaning.
fn card_of(board: Board, meaning: Str) -> CardId {
  board.cards.keys().last_where(id => board.cards[id].description().meaning == meaning)
    else panic("no card has this meaning")
}

fn described(board: Board, by: Str, words: Str) -> Description {
  [meaning, handshape, location, movement, expression] =
    words.split('/').list() else panic("a sign needs a meaning and four parts")
  regions = [board.community.people[named(board, by)].region]
  Description { meaning, handshape, location, movement, expression, regions }
}

fn propose(edit board: Board, by: Str, words: Str) -> ignorable CardId {
  board.propose(named(board, by), described(board, by, words))
}

fn say(edit board: Board, names: Str, meaning: Str, answer: Answer? = :confirms) {
  for name in names.words() {
    board.answer(named(board, name), card_of(board, meaning), answer)
  }
}

fn saved(board: Board) -> Text { json.encode(Workspace { board }) }

fn previewing(here: Board, file: Board) -> BrowserTab {
  tab = open_tab("/")
  tab.store(:local, "workspace", saved(here))
  tab.reload()
  tab.type("You are", "Otávio · Sudeste")
  offer_file(tab, saved(file))
  tab
}

fn summary(tab: BrowserTab) -> Text { tab.texts(css(".summary")).join("") }

fn listed(tab: BrowserTab, topic: Str) -> List<Text> {
  tab.texts(css("[data-topic={topic}] .text"))
}

fn details(tab: BrowserTab, topic: Str) -> List<Text> {
  tab.texts(css("[data-topic={topic}] .words small"))
}

fn counts(tab: BrowserTab) -> List<Text> { tab.texts(css(".count")) }

fn people(tab: BrowserTab) -> Int { tab.count(css(".tools .who option")) }

fn is_stored(tab: BrowserTab, board: Board) -> Bool {
  tab.stored(:local, "workspace") == saved(board)
}

fn with_rio() -> Board {
  var file = example.board()
  _ = file.add_person("Moacir", :norte)
  propose(edit file, "Iara", "rio/Flat hand/Chest/Waves/Neutral")
  say(edit file, "Moacir Tainá", "rio")
  say(edit file, "Raimundo", "triste")
  file
}

test "the work of both copies is on the board, once, and is one step of Undo" {
  set_time_limit(60s)
  var here = example.board()
  _ = here.add_person("Paula", :sul)
  propose(edit here, "Paula", "frio/Fist/Chest/Twists/Frown")
  say(edit here, "Otávio", "desculpa")
  tab = previewing(here, with_rio())
  expect summary(tab) == "This adds 1 person, 1 card and 3 answers."
  expect listed(tab, "people") == ["Moacir"] and listed(tab, "cards") == ["Iara's rio"]
  expect listed(tab, "answers") == [
    "Raimundo confirms Luzia's triste",
    "Moacir confirms Iara's rio",
    "Tainá confirms Iara's rio",
  ]
  expect listed(tab, "gains") == ["Luzia's triste, in Norte", "Iara's rio, in Norte"]
  tab.click("Bring it in")
  expect people(tab) == 18 and counts(tab) == ["5", "5", "2", "3"]
  expect chips(tab, "frio (S)") == ["Sul 0/2"] and chips(tab, "rio (N)") == ["Norte confirmed"]
  expect tab.value("You are") == "{Int(named(here, "Otávio"))}"
  offer_file(tab, saved(with_rio()))
  expect summary(tab) == "Nothing in this file is new." and tab.count(css("[data-topic]")) == 0
  tab.click("Bring it in")
  tab.click("Undo")
  expect people(tab) == 17 and counts(tab) == ["5", "4", "2", "3"] and tab.is_disabled("Undo")
}

test "Cancel and Escape change nothing" {
  tab = previewing(example.board(), with_rio())
  if each(true, false) { tab.click("Cancel") } else { tab.press("escape") }
  expect tab.count(css("dialog")) == 0
    and is_stored(tab, example.board())
    and tab.is_disabled("Undo")
}
