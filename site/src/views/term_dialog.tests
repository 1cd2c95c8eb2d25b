// The glossary gains only the names that someone typed or chose.
import random
import test_tabs { BrowserTab, css, open_tab, role }
import ../helpers { open_board }
import ../rules/description { Description }
import ../rules/fixtures { add_card, ana, mother, pick, six_people }

with test_tabs

const field = "Other names for it"
const meanings: List<Text> = ["país", "avó", "solteiro", "sol", "verde"]

// Opens the glossary of a board that has a card for each word, with that word in every part.
fn open_glossary(words: [Text], part: Part) -> BrowserTab {
  var board = six_people()
  for word in words {
    description = Description { ..mother, meaning: word, handshape: word, expression: word }
    _ = add_card(edit board, ana, [], description: description)
  }

  tab = open_board(board, "glossary")
  tab.click(role(:tab, part.label))
  tab
}

type Gesture = type_word | press_arrow | pass_over_suggestion

test "after any typing, arrows and pointing, Enter adds what was typed or what the arrows chose" {
  set_time_limit(120s)
  tab = open_glossary(meanings, :meaning)
  var rng = random.new(each(0..3))
  for _ in 0..15 {
    for target in ["Edit verde", field] { tab.click(target) }
    var wanted = List<Text>()
    for _ in 0..rng.below(4) {
      suggestions = tab.texts(css("[role=option]"))
      match pick(edit rng, Gesture.all) {
        :type_word => {
          typed: Text = pick(edit rng, ["pai", "pais", "avô", "avo", "sol", "s", "rio"])
          tab.type(field, typed)
          wanted = [typed]
        }
        :pass_over_suggestion => if not suggestions.is_empty() {
          tab.hover(role(:option, pick(edit rng, suggestions)))
        }
        :press_arrow => {
          tab.press(pick(edit rng, ["down", "up"]))
          wanted = chosen_by_arrows(tab)
        }
      }
    }

    tab.press("enter")
    tab.click("Done")
    expect tab.texts(css("[aria-label='Edit verde'] .others")) == wanted.map(name => "or {name}")
    if not wanted.is_empty() { tab.click("Undo") }
  }
}

// Returns the suggestion that's highlighted, or else whatever is typed.
fn chosen_by_arrows(tab: BrowserTab) -> List<Text> {
  highlighted = tab.texts(css("[role=option][aria-selected=true]")).filter(it => meanings.has(it))
  if highlighted.is_empty() { [tab.value(field)].filter(it => it != "") } else { highlighted }
}

test "a name that's left the field doesn't come back at the next Enter" {
  tab = open_glossary(meanings, :meaning)
  tab.click("Edit verde")
  tab.type(field, "so")
  for key in each("enter", "tab", ",", "enter backspace escape").words() { tab.press(key) }
  for target in ["Remove: so", field] { tab.click(target) }
  tab.press("enter")
  expect tab.count(css(".chip")) == 0
}

test "a click adds a suggestion, and not the letters that found it" {
  tab = open_glossary(meanings, :meaning)
  tab.click("Edit verde")
  tab.type(field, "so")
  expect tab.texts(css("[role=option]")) == ["Add “so”", "solteiro", "sol"]
  for target in [role(:option, "sol"), "Done"] { tab.click(target) }
  expect tab.texts(css("[aria-label='Edit verde'] .others")) == ["or sol"]
}

test "the suggestions never cover Done, whatever the window, the part and the names" {
  set_time_limit(120s)
  words = List.filled_by(20, n => "{n} {"longo ".repeat(n % 13)}fim")
  tab = open_glossary(words, each(Part.meaning, :handshape, :expression))
  tab.click("Edit {words[0]}")
  for name in ["um", "dois nomes", "três nomes compridos", "quatro"] {
    for (width, height) in [(1360, 900), (800, 420), (390, 800), (360, 330), (320, 568)] {
      tab.resize(width, height)
      tab.click(field)
      expect not tab.bounding_box(css("[role=listbox]")).overlaps(tab.bounding_box("Done"))
      tab.press("escape")
    }

    tab.type(field, name)
    tab.press("enter")
  }
}
