// Steps and questions that the page's tests share.
import json
import test_tabs { BrowserTab, css, open_tab, role }
import ./rules/board { Board }
import ./workspace { Workspace, read_workspace }

// Returns a board as a file or the browser's storage has it.
pub fn saved(board: Board) -> Text { json.encode(Workspace { board }) }

// The page takes this as another tab's change, until it's reloaded.
pub fn store_board(tab: BrowserTab, board: Board) { tab.store(:local, "workspace", saved(board)) }

pub fn stored_board(tab: BrowserTab) -> Board {
  read_workspace(tab.stored(:local, "workspace") else "")?.board else panic("nothing is saved")
}

pub fn open_board(board: Board, screen: Str) -> BrowserTab {
  tab = open_tab("/?screen={screen}")
  store_board(tab, board)
  tab
}

// Returns who you are, with your region, or none if you're nobody.
pub fn who_you_are(tab: BrowserTab) -> Text? {
  id = tab.value("You are")
  if id == "" { none } else { tab.texts(css("header option[value='{id}']"))[0] }
}

// Counts the contributors under "You are". The table in People has to agree, if that's showing.
pub fn people_count(tab: BrowserTab) -> Int {
  listed = tab.count(css(".tools .who option:not([value=''])"))
  if tab.address().contains("screen=people") { expect tab.count(css("[data-person]")) == listed }
  listed
}

// Returns the number of cards in each column.
pub fn counts(tab: BrowserTab) -> List<Text> { tab.texts(css(".count")) }

// Returns the meanings in one column, from the top.
pub fn lane(tab: BrowserTab, stage: Str) -> List<Text> { tab.texts(css(".lane-{stage} .opener")) }

// Returns the chips on a card of the board, which is named by its title.
pub fn chips(tab: BrowserTab, title: Str) -> List<Text> {
  tab.texts(css(".tile[aria-label='{title}'] .region"))
}

// Returns the badges on a card of the board.
pub fn flags(tab: BrowserTab, title: Str) -> List<Text> {
  tab.texts(css(".tile[aria-label='{title}'] .badge"))
}

// Returns what a card of the board says about whom to ask.
pub fn needs(tab: BrowserTab, title: Str) -> List<Text> {
  tab.texts(css(".tile[aria-label='{title}'] .awaited"))
}

// Returns the column that the open card says it's in.
pub fn shown_stage(tab: BrowserTab) -> List<Text> { tab.texts(css("dialog .stage")) }

// Returns the lines that the open card has for one region.
pub fn standing(tab: BrowserTab, code: Str) -> List<Text> {
  tab.texts(css(".standings [data-region={code}] > :not(strong)"))
}

pub fn toast(tab: BrowserTab, text: Str) -> Bool { tab.has_text(css(".toasts"), text) }

// Fills in the form for a sign, given its meaning and then its four parts.
pub fn describe(tab: BrowserTab, words: [Str]) {
  for at, label in ["Meaning", "Handshape", "Location", "Movement", "Facial expression"] {
    tab.type(role(:field, label), words[at])
  }

  // This closes the last field's list of terms.
  tab.focus("In English (optional)")
}

pub fn propose_sign(tab: BrowserTab, words: [Str]) {
  tab.click("Propose a sign")
  describe(tab, words)
  tab.click("Add to the board")
}

// Rewords the open card, as its proposer.
pub fn correct(tab: BrowserTab, words: [Str]) {
  tab.click("Correct")
  describe(tab, words)
  tab.click("Save")
}

// Has each of these people confirm the open card, and stays as the last of them.
pub fn confirm_as(tab: BrowserTab, names: [Str], region: Str) {
  for name in names {
    tab.type("Answering as", "{name} · {region}")
    tab.click("I sign it this way")
  }
}

// Adds an open question to the open card.
pub fn ask(tab: BrowserTab, question: Str) {
  tab.type("Your note", question)
  tab.click("This is a question to settle")
  tab.click("Add note")
}

// Goes from the open card to Compare, and merges the pair whose older card has this meaning.
pub fn merge_with(tab: BrowserTab, meaning: Str) {
  tab.click("Review duplicates")
  tab.click(css(".pair[aria-label^='{meaning}'] button", text: "Merge"))
}

pub fn drag_onto(tab: BrowserTab, title: Str, other: Str) {
  tab.drag(css(".tile[aria-label='{title}'] .picture"), css(".tile[aria-label='{other}'] .picture"))
}

pub fn add_contributor(tab: BrowserTab, name: Str, region: Str) {
  tab.type("Name or name sign", name)
  tab.type("From", region)
  tab.click("Add contributor")
}

// Opens the example, adds a contributor, and goes to the board as them.
pub fn open_as_newcomer(name: Str, region: Str) -> BrowserTab {
  tab = open_tab("/?screen=people")
  add_contributor(tab, name, region)
  tab.type("You are", "{name} · {region}")
  tab.click("Board")
  tab
}

pub fn open_card(tab: BrowserTab, title: Str) {
  for label in ["Board", "Open {title}"] { tab.click(label) }
}

pub fn answer(tab: BrowserTab, title: Str, button: Str) {
  open_card(tab, title)
  for label in [button, "Close"] { tab.click(label) }
}

// Returns what the glossary shows for a term.
pub fn term(tab: BrowserTab, name: Str) -> List<Text> {
  tab.texts(css("[aria-label='Edit {name}'] .about > *"))
}

// Gives the term that's open in the glossary another name.
pub fn add_name(tab: BrowserTab, name: Str) {
  tab.type("Other names for it", name)
  tab.press("enter")
}

// Opens the form that gives a contributor a new name.
pub fn begin_rename(tab: BrowserTab, name: Str) {
  for label in ["People", "Change {name}", "Rename"] { tab.click(label) }
}

// Goes as far as the question. The entry that stays is named with its region, as it's listed.
pub fn begin_join(tab: BrowserTab, going: Str, staying: Str) {
  for label in ["People", "Change {going}", "Same person as…"] { tab.click(label) }
  tab.type("The entry that stays", staying)
}

pub fn join(tab: BrowserTab, going: Str, staying: Str) {
  begin_join(tab, going, staying)
  tab.click("Join them")
}

pub fn download_board(tab: BrowserTab) -> List<u8> {
  for label in ["Board file", "Download this board"] { tab.click(label) }
  tab.downloads().last()?.body else panic("nothing was downloaded")
}

pub fn choose_file(tab: BrowserTab, contents: [u8]) {
  tab.add_file("board.json", "application/json", contents)
  tab.click("Board file")
  tab.type(css("input[type=file]:first-of-type"), "board.json")
}

// Opens the preview of bringing in a file.
pub fn offer_file(tab: BrowserTab, contents: [u8]) {
  tab.add_file("copy.json", "application/json", contents)
  tab.click("Board file")
  tab.type(css("input[type=file]:last-of-type"), "copy.json")
}

// Returns what the preview says that the file adds.
pub fn summary(tab: BrowserTab) -> Text { tab.texts(css(".summary")).join("") }

// Closes a refusal, which has to offer nothing else and change nothing, and returns its reasons.
pub fn refusal_of(tab: BrowserTab, file: [u8]) -> List<Text> {
  before = tab.stored(:local, "workspace")
  offer_file(tab, file)
  expect tab.texts(css("dialog footer button")) == ["Close"]
  reasons = tab.texts(css(".clashes li"))
  tab.click("Close")
  expect tab.stored(:local, "workspace") == before
  reasons
}
