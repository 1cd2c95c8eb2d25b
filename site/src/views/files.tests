import json
import test_tabs { BrowserTab, becomes_true, css, open_tab }
import ../helpers {
  add_contributor, choose_file, counts, download_board, lane, propose_sign, standing, toast,
}
import ../workspace { example_workspace }

with test_tabs

test "a new community goes from an empty board to a confirmed sign" {
  tab = open_tab("/")
  tab.click("Start your own board")
  tab.click("Start empty")
  expect tab.is_visible("Nobody yet. Add yourself first.")
    and not tab.is_visible("Start your own board")
  tab.type("From", "Norte")
  for name in ["Ana", "Bia", "Caio"] {
    tab.type("Name or name sign", name)
    tab.click("Add contributor")
  }

  tab.click("Board")
  expect tab.texts(css(".nothing")) == List.filled(4, Text("No cards here yet."))
  propose_sign(tab, ["rio", "Flat hand", "Chest", "Waves", "Neutral"])
  expect standing(tab, "N") == ["0 of 2", "Needs 2 more: ask Bia and Caio."]
  for name in ["Bia", "Caio"] {
    tab.type("Answering as", "{name} · Norte")
    tab.click("I sign it this way")
  }

  tab.reload()
  expect lane(tab, "confirmed") == ["rio"]
}

test "a downloaded board opens in another browser, where nobody is assumed to be anyone" {
  tab = open_tab("/")
  propose_sign(tab, ["rio", "Flat hand", "Chest", "Waves", "Neutral"])
  tab.click("Close")
  other = open_tab("/", browser: "laptop")
  choose_file(other, download_board(tab))
  other.click("Open the file")
  expect counts(other) == ["6", "3", "2", "3"]
  other.click("Open desculpa (SE)")
  other.click("I sign it this way")
  expect toast(other, "Choose who you are first.")
}

test "a file that isn't a board changes nothing" {
  tab = open_tab("/")
  choose_file(tab, `{"board":{}}`)
  expect becomes_true(2s, () => toast(tab, "That file isn't a sign board"))
  expect counts(tab) == ["5", "3", "2", "3"]
}

test "replacing the board can be declined, or undone" {
  tab = open_tab("/")
  tab.click("Start your own board")
  tab.press("escape")
  expect counts(tab) == ["5", "3", "2", "3"]
  tab.click("Start your own board")
  tab.click("Start empty")
  tab.click("Board")
  tab.click("Undo")
  expect counts(tab) == ["5", "3", "2", "3"]
}

test "a saved board that's damaged is reported, and can be rescued" {
  tab = open_tab("/")
  tab.store(:local, "workspace", "\{ damaged")
  tab.reload()
  tab.click("Download what was saved")
  expect tab.downloads()[0].body == "\{ damaged".bytes
}

test "a board in which nobody's id confirms pequi is refused, as a file and from storage" {
  saved = json.encode(example_workspace())
  expect saved.contains(`"confirmed_by":[13],`) and saved.contains(`"next_id":30`)
  edited = saved.replace(`"confirmed_by":[13],`, `"confirmed_by":[13,30],`)
  tab = open_tab("/")
  choose_file(tab, edited)
  expect becomes_true(2s, () => toast(tab, "That file isn't a sign board"))
  tab.store(:local, "workspace", edited)
  tab.visit("/?screen=people")
  tab.reload()
  expect tab.is_visible("Download what was saved")
  add_contributor(tab, "Cora", "Centro-Oeste")
  tab.click("Board")
  expect lane(tab, "proposed").has("pequi")
}

fn rescue(tab: BrowserTab) -> Text {
  tab.click("Board file")
  tab.click("Download the board that couldn't be read")
  (tab.downloads().last() else panic("nothing was downloaded")).text()
}

test "a damaged board can still be rescued after a change to the example that stood in for it" {
  tab = open_tab("/")
  tab.click("Board file")
  expect not tab.is_visible("Download the board that couldn't be read")
  tab.store(:local, "workspace", "\{ damaged")
  tab.reload()
  for label in ["Open laranja (SE, S)", "I sign it this way", "Close"] { tab.click(label) }
  expect rescue(tab) == "\{ damaged"
}

test "a damaged board can be rescued from any tab, whatever has been saved over it" {
  set_time_limit(60s)
  (tab, other) = (open_tab("/"), open_tab("/"))
  tab.store(:local, "workspace", "\{ damaged")
  for tab_to_reload in [tab, other] { tab_to_reload.reload() }
  labels: List<Str> = each(
    [],
    ["Open laranja (SE, S)", "Not this way", "Close", "Undo"],
    ["Board file", "Start an empty board", "Start empty"],
    ["Board file", "Load the example", "Load it"],
  )
  for label in labels { tab.click(label) }
  expect rescue(other) == "\{ damaged"
  tab.reload()
  expect rescue(tab) == "\{ damaged"
}

test "the warning before a board is replaced says just when Undo can no longer bring it back" {
  set_time_limit(120s)
  tab = open_tab("/")
  tab.click("Start your own board")
  warning = tab.texts(css("dialog"))[0]
  tab.click("Start empty")
  changes = each(49, 50)
  for n in 0..changes {
    tab.click(if n % 2 == 0 { "Need more" } else { "Need fewer" })
  }

  while tab.is_enabled("Undo") { tab.click("Undo") }
  expect tab.is_visible("Start your own board") == (changes < 50)
  for limit in ["50 more changes", "another tab", "reloaded"] { expect warning.contains(limit) }
}

test "a file that has no ids left to give out is refused" {
  saved = json.encode(example_workspace())
  tab = open_tab("/")
  choose_file(tab, saved.replace(`"next_id":30`, "\"next_id\":{Int.max_value()}"))
  expect becomes_true(2s, () => toast(tab, "That file isn't a sign board"))
}
