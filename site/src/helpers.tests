// Steps and questions that the page's tests share.
import test_tabs { BrowserTab, css }

// Returns the meanings in one column, from the top.
pub fn lane(tab: BrowserTab, stage: Str) -> List<Text> { tab.texts(css(".lane-{stage} .opener")) }

// Returns the chips on a card of the board, which is named by its title.
pub fn chips(tab: BrowserTab, title: Str) -> List<Text> {
  tab.texts(css(".tile[aria-label='{title}'] .region"))
}

// Returns the lines that the open card has for one region.
pub fn standing(tab: BrowserTab, code: Str) -> List<Text> {
  tab.texts(css(".standings [data-region={code}] > :not(strong)"))
}

pub fn toast(tab: BrowserTab, text: Str) -> Bool { tab.has_text(css(".toasts"), text) }
