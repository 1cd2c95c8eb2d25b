// Steps and questions that the page's tests share.
import test_tabs { BrowserTab, css, role }

// Returns the meanings in one column, from the top.
pub fn lane(tab: BrowserTab, stage: Str) -> List<Text> { tab.texts(css(".lane-{stage} .opener")) }

// Returns the chips on a card of the board, which is named by its title.
pub fn chips(tab: BrowserTab, title: Str) -> List<Text> {
  tab.texts(css(".tile[aria-label='{title}'] .region"))
}

// Returns the lines that the open card has for one region.
pub fn standing(tab: BrowserTab, code: Str) -> List<Text> {
  tab.texts(css(".standings [data-region={code}] > :not(strong)"))
}

pub fn toast(tab: BrowserTab, text: Str) -> Bool { tab.has_text(css(".toasts"), text) }

// Fills in the form for a sign, given its meaning and then its four parts.
pub fn describe(tab: BrowserTab, words: [Str]) {
  for at, label in ["Meaning", "Handshape", "Location", "Movement", "Facial expression"] {
    tab.type(role(:field, label), words[at])
  }

  // This closes the last field's list of terms.
  tab.focus("In English (optional)")
}

pub fn propose_sign(tab: BrowserTab, words: [Str]) {
  tab.click("Propose a sign")
  describe(tab, words)
  tab.click("Add to the board")
}

pub fn add_contributor(tab: BrowserTab, name: Str, region: Str) {
  tab.type("Name or name sign", name)
  tab.type("From", region)
  tab.click("Add contributor")
}

pub fn choose_file(tab: BrowserTab, contents: [u8]) {
  tab.add_file("board.json", "application/json", contents)
  tab.click("Board file")
  tab.type(css("input[type=file]"), "board.json")
}
