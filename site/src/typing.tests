// Unsent notes and the draft of a proposal together. Each stays until it's sent or discarded.
import random
import test_tabs { BrowserTab, css, open_tab, role }
import ./helpers { describe }

with test_tabs

type Interruption =
  | reload
  | close_tab
  | leave_screen
  | replace_and_undo
  | merge
  | merge_in_other_tab

fn merge_if_offered(tab: BrowserTab) {
  tab.visit("/?screen=compare")
  if tab.is_visible("Merge") {
    for label in ["Merge", "Close"] { tab.click(label) }
  }
}

fn interrupt(edit tab: BrowserTab, interruption: Interruption) {
  match interruption {
    :reload => tab.reload()
    :close_tab => {
      tab.close()
      tab = open_tab("/")
    }
    :leave_screen => tab.click("Glossary")
    :replace_and_undo => for label in ["Board file", "Load the example", "Load it", "Undo"] {
      tab.click(label)
    }
    :merge => merge_if_offered(tab)
    :merge_in_other_tab => merge_if_offered(open_tab("/"))
  }

  tab.click("Board")
}

// Returns what's typed on a card, and whether it's a question.
fn typed_on(tab: BrowserTab, meaning: Str) -> (Text, Bool) {
  tab.click(css(".opener", text: meaning))
  typed = (tab.value("Your note"), tab.is_checked("This is a question to settle"))
  tab.click("Close")
  typed
}

test "nothing that's typed is lost or misplaced, whatever comes between and in any order" {
  set_time_limit(120s)
  var tab = open_tab("/"), rng = random.new(each(0..2))
  for meaning in ["mandioca", "macaxeira", "pequi"] {
    tab.click(css(".opener", text: meaning))
    tab.type("Your note", "About {meaning}")
    if meaning == "macaxeira" { tab.click("This is a question to settle") }
    tab.click("Close")
  }

  tab.click("Propose a sign")
  describe(tab, ["sol", "Claw", "", "Rises", ""])
  tab.press("escape")
  var interruptions: List<Interruption> = Interruption.all, is_merged = false
  rng.shuffle(edit interruptions)
  for interruption in interruptions {
    interrupt(edit tab, interruption)
    if interruption is :merge | :merge_in_other_tab { is_merged = true }
    if is_merged {
      expect typed_on(tab, "mandioca") == ("About mandioca\n\nAbout macaxeira", true)
    } else {
      expect typed_on(tab, "mandioca") == ("About mandioca", false)
      expect typed_on(tab, "macaxeira") == ("About macaxeira", true)
    }

    expect typed_on(tab, "pequi") == ("About pequi", false)
    tab.click("Finish your proposal")
    expect tab.value(role(:field, "Movement")) == "Rises"
    tab.press("escape")
  }
}

test "two tabs share a proposal until it's sent, and keep their notes on different cards" {
  (tab, other) = (open_tab("/"), open_tab("/"))
  tab.click("Propose a sign")
  describe(tab, ["sol", "Claw", "Temple", "Rises", "Smile"])
  tab.press("escape")
  other.click("Finish your proposal")
  other.click("Add to the board")
  expect tab.is_visible("Propose a sign")
  tab.click("Open pequi (CO)")
  tab.type("Your note", "About pequi")
  other.type("Your note", "About sol")
  tab.reload()
  expect [typed_on(tab, "pequi").0, typed_on(tab, "sol").0] == ["About pequi", "About sol"]
}
