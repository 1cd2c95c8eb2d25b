import test_tabs { BrowserTab, css, open_tab }
import ./helpers { ask, chips, confirm_as, lane, merge_with, propose_sign, shown_stage, toast }

with test_tabs

test "a confirmed sign is discussed, and published once its question is settled" {
  tab = open_tab("/")
  tab.click("Open chimarrão (S)")
  expect tab.is_disabled("Mark as discussed") and tab.is_disabled("Add note")
  expect tab.texts(css(".advice")) == ["Add a note to the discussion first."]
  tab.type("Your note", "Is the straw shown?")
  tab.click("This is a question to settle")
  tab.click("Add note")
  expect tab.texts(css(".notes strong, .notes .badge, .notes p"))
    == ["Marina", "Open question", "Is the straw shown?"]
  expect tab.value("Your note") == "" and not tab.is_checked("This is a question to settle")
  tab.click("Mark as discussed")
  expect tab.is_disabled("Publish")
  expect tab.texts(css(".advice")) == ["Settle the open questions first."]
  tab.click("Settle")
  tab.click("Publish")
  tab.click("Close")
  expect lane(tab, "published") == ["mãe", "mãe", "aprender", "chimarrão"]
}

test "a half-written note stays with its card" {
  tab = open_tab("/")
  tab.click("Open chimarrão (S)")
  tab.type("Your note", "In Pelotas")
  tab.click("Close")
  tab.click("Open pequi (CO)")
  expect tab.value("Your note") == ""
  tab.click("Close")
  tab.click("Open chimarrão (S)")
  expect tab.value("Your note") == "In Pelotas"
}

test "Sul's sign for mãe can be unpublished only from Sul" {
  tab = open_tab("/")
  tab.click("Open mãe (S)")
  tab.click("Unpublish")
  expect toast(tab, "Only someone from a region that confirmed this sign can unpublish it.")
  expect shown_stage(tab) == ["Published"]
  tab.type("Answering as", "Gabi · Sul")
  tab.click("Unpublish")
  expect shown_stage(tab) == ["Discussed"]
}

test "a published sign that loses its region says that it's on hold" {
  tab = open_tab("/")
  tab.type("You are", "Gabi · Sul")
  tab.click("Open mãe (S)")
  tab.click("Take it back")
  expect tab.texts(css(".steps [aria-current] span")) == ["Proposed"]
  expect tab.has_text(css(".advice"), "on hold")
}

test "a sign can't be published by merging it with a published one and separating it again" {
  set_time_limit(120s)
  tab = open_tab("/")
  tab.type("You are", "Iara · Norte")
  propose_sign(tab, ["Aprender", "Fist", "Forehead", "Opens and closes", "Neutral"])
  confirm_as(tab, ["Tainá", "Raimundo"], "Norte")
  merge_with(tab, "aprender")
  ask(tab, "Is it one hand or two?")
  tab.click("Separate Iara's description")
  tab.click("Close")
  tab.click("Board")
  expect lane(tab, "published") == ["mãe", "mãe", "aprender"]
  expect lane(tab, "confirmed") == ["mandioca", "verde", "chimarrão", "Aprender"]
}

// Whether Compare refuses to merge a pair, and says that it's for an open question.
fn waits_for_question(tab: BrowserTab, meaning: Str) -> Bool {
  pair = ".pair[aria-label^='{meaning}']"
  tab.is_disabled(css("{pair} button", text: "Merge"))
    and tab.texts(css("{pair} .preview .warning")) == [
      "Only one of these has been published, and a merge would publish the other. Settle the open questions on both first.",
    ]
}

test "a duplicate of a published sign is merged only once its question is settled" {
  set_time_limit(120s)
  tab = open_tab("/")
  tab.type("You are", "Dandara · Nordeste")
  propose_sign(tab, ["aprender", "Fist", "Forehead", "Opens and closes", "Neutral"])
  confirm_as(tab, ["Severino", "Luzia"], "Nordeste")
  tab.type("Answering as", "Cícero · Nordeste")
  ask(tab, "Is it one hand or two?")
  tab.click("Review duplicates")
  expect waits_for_question(tab, "aprender")
  tab.click("Open aprender (NE)")
  tab.click("Settle")
  merge_with(tab, "aprender")
  tab.click("Close")
  tab.click("Board")
  expect lane(tab, "published") == ["mãe", "mãe", "aprender"]
  expect tab.count(css(".opener", text: "aprender")) == 1
  expect chips(tab, "aprender (NE, CO, SE, S)")
    == ["Nordeste confirmed", "Centro-Oeste confirmed", "Sudeste confirmed", "Sul confirmed"]
}

test "a published sign that's on hold can't publish a questioned duplicate either" {
  set_time_limit(120s)
  tab = open_tab("/?screen=people")
  tab.click("Need more")
  tab.click("Require 3")
  tab.click("Board")
  expect tab.texts(css(".tile[aria-label='mãe (S)'] .badge")).has("On hold")
  propose_sign(tab, ["mãe", "Thumb out", "Cheek", "Taps twice", "Smile"])
  confirm_as(tab, ["Otávio", "Bianca", "Kenji"], "Sudeste")
  ask(tab, "Is the smile part of it?")
  tab.click("Review duplicates")
  expect waits_for_question(tab, "mãe")
}
