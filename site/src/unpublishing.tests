// A merged card can hold several regions' signs, and each region keeps its say over its own.
import test_tabs { BrowserTab, css, open_tab }
import ./helpers {
  chips, confirm_as, drag_onto, lane, merge_with, propose_sign, shown_stage, toast,
}

with test_tabs

// Iara has the card open on which her duplicate is merged with Sul's published mãe.
fn open_merged_mothers() -> BrowserTab {
  tab = open_tab("/")
  tab.type("You are", "Iara · Norte")
  propose_sign(tab, ["mãe", "Thumb out", "Cheek", "Taps twice", "Smile"])
  confirm_as(tab, ["Raimundo", "Tainá"], "Norte")
  merge_with(tab, "mãe")
  tab.type("Answering as", "Iara · Norte")
  tab
}

const held_by_sul = "Ingrid's description, “mãe”, is published and by itself is confirmed only in Sul, so you can't unpublish this card. It can be separated."

test "Norte can't unpublish Sul's sign by merging a duplicate with it" {
  tab = open_merged_mothers()
  tab.click("Unpublish")
  expect shown_stage(tab) == ["Published"]
  expect tab.texts(css(".advice")) == [held_by_sul] and toast(tab, held_by_sul)
  tab.click("Separate Iara's description")
  tab.click("Close")
  tab.click("Board")
  expect tab.count(css(".lane-published [aria-label='mãe (S)']")) == 1
  expect tab.count(css(".lane-confirmed [aria-label='mãe (N)']")) == 1
}

test "nor can Norte drag the merged card out of Published" {
  set_time_limit(120s)
  tab = open_merged_mothers()
  tab.click("Close")
  tab.click("Board")
  tab.resize(1360, 1400)
  drag_onto(tab, "mãe (N, S)", each("sábado (NE, SE)", "verde (SE)"))
  expect lane(tab, "published") == ["mãe", "mãe", "aprender"]
  expect toast(tab, held_by_sul)
}

test "Sul can unpublish it, since Norte's description was never published" {
  tab = open_merged_mothers()
  tab.type("Answering as", "Ingrid · Sul")
  expect tab.texts(css(".advice")) == ["It's in the dictionary for each region that confirms it."]
  tab.click("Unpublish")
  expect shown_stage(tab) == ["Discussed"]
}

test "a description holds a merged card only if some region confirms it by itself" {
  tab = open_tab("/?screen=compare")
  tab.click("Merge")
  tab.type("Your note", "One sign, two words.")
  for button in ["Add note", "Mark as discussed", "Publish", "Close", "Board"] { tab.click(button) }
  expect chips(tab, "mandioca (N, NE, CO)")
    == ["Norte confirmed", "Nordeste 1/2", "Centro-Oeste confirmed"]
  tab.click("Open mandioca (N, NE, CO)")
  tab.type("Answering as", "Heitor · Centro-Oeste")
  tab.click("Unpublish")
  expect shown_stage(tab) == ["Published"]
  expect tab.texts(css(".advice")) == [
    "Tainá's description, “mandioca”, is published and by itself is confirmed only in Norte, so you can't unpublish this card. It can be separated.",
  ]
  tab.type("Answering as", "Iara · Norte")
  tab.click("Unpublish")
  expect shown_stage(tab) == ["Discussed"]
}
