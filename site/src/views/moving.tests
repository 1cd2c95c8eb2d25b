import test_tabs { BrowserTab, css, open_tab }
import ../helpers {
  ask, chips, confirm_as, drag_onto, flags, lane, merge_with, propose_sign, shown_stage, toast,
}

with test_tabs

test "a confirmed sign is discussed, and published once its question is settled" {
  tab = open_tab("/")
  tab.click("Open chimarrão (S)")
  expect tab.is_disabled("Mark as discussed") and tab.is_disabled("Add note")
  expect tab.texts(css(".advice")) == ["Add a note to the discussion first."]
  tab.type("Your note", "Is the straw shown?")
  tab.click("This is a question to settle")
  tab.click("Add note")
  expect tab.texts(css(".notes strong, .notes .badge, .notes p"))
    == ["Marina", "Open question", "Is the straw shown?"]
  expect tab.value("Your note") == "" and not tab.is_checked("This is a question to settle")
  tab.click("Mark as discussed")
  expect tab.is_disabled("Publish")
  expect tab.texts(css(".advice")) == ["Settle the open questions first."]
  tab.click("Settle")
  tab.click("Publish")
  tab.click("Close")
  expect lane(tab, "published") == ["mãe", "mãe", "aprender", "chimarrão"]
}

test "Sul's sign for mãe can be unpublished only from Sul" {
  tab = open_tab("/")
  tab.click("Open mãe (S)")
  tab.click("Unpublish")
  expect toast(tab, "Only someone from a region that confirmed this sign can unpublish it.")
  expect shown_stage(tab) == ["Published"]
  tab.type("Answering as", "Gabi · Sul")
  tab.click("Unpublish")
  expect shown_stage(tab) == ["Discussed"]
}

test "a published sign that loses its region says that it's on hold" {
  tab = open_tab("/")
  tab.type("You are", "Gabi · Sul")
  tab.click("Open mãe (S)")
  tab.click("Take it back")
  expect tab.texts(css(".steps [aria-current] span")) == ["Proposed"]
  expect tab.has_text(css(".advice"), "on hold")
}

test "a sign can't be published by merging it with a published one and separating it again" {
  set_time_limit(120s)
  tab = open_tab("/")
  tab.type("You are", "Iara · Norte")
  propose_sign(tab, ["Aprender", "Fist", "Forehead", "Opens and closes", "Neutral"])
  confirm_as(tab, ["Tainá", "Raimundo"], "Norte")
  merge_with(tab, "aprender")
  ask(tab, "Is it one hand or two?")
  tab.click("Separate Iara's description")
  tab.click("Close")
  tab.click("Board")
  expect lane(tab, "published") == ["mãe", "mãe", "aprender"]
  expect lane(tab, "confirmed") == ["mandioca", "verde", "chimarrão", "Aprender"]
}

// Whether Compare refuses to merge a pair, and says that it's for an open question.
fn waits_for_question(tab: BrowserTab, meaning: Str) -> Bool {
  pair = ".pair[aria-label^='{meaning}']"
  tab.is_disabled(css("{pair} button", text: "Merge"))
    and tab.texts(css("{pair} .preview .warning")) == [
      "Only one of these has been published, and a merge would publish the other. Settle the open questions on both first.",
    ]
}

test "a duplicate of a published sign is merged only once its question is settled" {
  set_time_limit(120s)
  tab = open_tab("/")
  tab.type("You are", "Dandara · Nordeste")
  propose_sign(tab, ["aprender", "Fist", "Forehead", "Opens and closes", "Neutral"])
  confirm_as(tab, ["Severino", "Luzia"], "Nordeste")
  tab.type("Answering as", "Cícero · Nordeste")
  ask(tab, "Is it one hand or two?")
  tab.click("Review duplicates")
  expect waits_for_question(tab, "aprender")
  tab.click("Open aprender (NE)")
  tab.click("Settle")
  merge_with(tab, "aprender")
  tab.click("Close")
  tab.click("Board")
  expect lane(tab, "published") == ["mãe", "mãe", "aprender"]
  expect tab.count(css(".opener", text: "aprender")) == 1
  expect chips(tab, "aprender (NE, CO, SE, S)")
    == ["Nordeste confirmed", "Centro-Oeste confirmed", "Sudeste confirmed", "Sul confirmed"]
}

test "a published sign that's on hold can't publish a questioned duplicate either" {
  set_time_limit(120s)
  tab = open_tab("/?screen=people")
  tab.click("Need more")
  tab.click("Require 3")
  tab.click("Board")
  expect flags(tab, "mãe (S)").has("On hold")
  propose_sign(tab, ["mãe", "Thumb out", "Cheek", "Taps twice", "Smile"])
  confirm_as(tab, ["Otávio", "Bianca", "Kenji"], "Sudeste")
  ask(tab, "Is the smile part of it?")
  tab.click("Review duplicates")
  expect waits_for_question(tab, "mãe")
}

test "dragging publishes a card that's ready, and puts it where it was dropped" {
  tab = open_tab("/")
  tab.resize(1360, 900)
  drag_onto(tab, "sábado (NE, SE)", "mãe (S)")
  expect tab.count(css("dialog")) == 0
  tab.reload()
  expect lane(tab, "published") == ["mãe", "sábado", "mãe", "aprender"]
}

test "dragging can't stand in for a confirmation" {
  tab = open_tab("/")
  tab.resize(1360, 900)
  drag_onto(tab, "desculpa (SE)", "verde (SE)")
  expect toast(tab, "No region has confirmed this sign yet.")
  expect lane(tab, "proposed")[0] == "desculpa" and tab.is_disabled("Undo")
}

// Iara has the card open on which her duplicate is merged with Sul's published mãe. Each region
// keeps its say over its own description.
fn open_merged_mothers() -> BrowserTab {
  tab = open_tab("/")
  tab.type("You are", "Iara · Norte")
  propose_sign(tab, ["mãe", "Thumb out", "Cheek", "Taps twice", "Smile"])
  confirm_as(tab, ["Raimundo", "Tainá"], "Norte")
  merge_with(tab, "mãe")
  tab.type("Answering as", "Iara · Norte")
  tab
}

const held_by_sul = "Ingrid's description, “mãe”, is published and by itself is confirmed only in Sul, so you can't unpublish this card. It can be separated."

test "Norte can't unpublish Sul's sign by merging a duplicate with it" {
  tab = open_merged_mothers()
  tab.click("Unpublish")
  expect shown_stage(tab) == ["Published"]
  expect tab.texts(css(".advice")) == [held_by_sul] and toast(tab, held_by_sul)
  tab.click("Separate Iara's description")
  tab.click("Close")
  tab.click("Board")
  expect tab.count(css(".lane-published [aria-label='mãe (S)']")) == 1
  expect tab.count(css(".lane-confirmed [aria-label='mãe (N)']")) == 1
}

test "nor can Norte drag the merged card out of Published" {
  set_time_limit(120s)
  tab = open_merged_mothers()
  tab.click("Close")
  tab.click("Board")
  tab.resize(1360, 1400)
  drag_onto(tab, "mãe (N, S)", each("sábado (NE, SE)", "verde (SE)"))
  expect lane(tab, "published") == ["mãe", "mãe", "aprender"]
  expect toast(tab, held_by_sul)
}

test "Sul can unpublish it, since Norte's description was never published" {
  tab = open_merged_mothers()
  tab.type("Answering as", "Ingrid · Sul")
  expect tab.texts(css(".advice")) == ["It's in the dictionary for each region that confirms it."]
  tab.click("Unpublish")
  expect shown_stage(tab) == ["Discussed"]
}

test "a description holds a merged card only if some region confirms it by itself" {
  tab = open_tab("/?screen=compare")
  tab.click("Merge")
  tab.type("Your note", "One sign, two words.")
  for button in ["Add note", "Mark as discussed", "Publish", "Close", "Board"] { tab.click(button) }
  expect chips(tab, "mandioca (N, NE, CO)")
    == ["Norte confirmed", "Nordeste 1/2", "Centro-Oeste confirmed"]
  tab.click("Open mandioca (N, NE, CO)")
  tab.type("Answering as", "Heitor · Centro-Oeste")
  tab.click("Unpublish")
  expect shown_stage(tab) == ["Published"]
  expect tab.texts(css(".advice")) == [
    "Tainá's description, “mandioca”, is published and by itself is confirmed only in Norte, so you can't unpublish this card. It can be separated.",
  ]
  tab.type("Answering as", "Iara · Norte")
  tab.click("Unpublish")
  expect shown_stage(tab) == ["Discussed"]
}
