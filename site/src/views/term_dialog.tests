import random
import test_tabs { BrowserTab, css, open_tab, role }
import ../helpers { add_name, flags, open_board, propose_sign, term, toast }
import ../rules/description { Description }
import ../rules/fixtures { add_card, ana, mother, pick, six_people }

with test_tabs

test "the community's own word can take the place of the usual one" {
  tab = open_tab("/?screen=glossary")
  tab.click("Edit Claw")
  add_name(tab, "Onça")
  tab.click("Make Onça the usual name")
  tab.click(css(".chip-remove"))
  tab.click("Done")
  expect term(tab, "Onça") == ["Onça", "Not used yet"] and term(tab, "Claw") == []
}

test "a word from a card is in the glossary, and can be given a drawing" {
  tab = open_tab("/")
  propose_sign(tab, ["onça", "Paw", "Cheek", "Circles", "Frown"])
  tab.visit("/?screen=glossary")
  tab.click("Edit Paw")
  tab.click("Draw as Claw")
  tab.visit("/")
  expect tab.attribute(css(".tile[aria-label='onça (SE)'] [data-hand]"), "data-hand") == "claw"
}

test "two places that are drawn differently can't be joined to make a variant a duplicate" {
  tab = open_tab("/?screen=glossary")
  tab.click(role(:tab, "Location"))
  tab.click("Edit Chin")
  add_name(tab, "chest")
  expect toast(tab, "Those terms have different drawings")
  expect term(tab, "Chin") == ["Chin", "3 cards"]
}

test "a name that a merged card rests on can't be taken away" {
  tab = open_tab("/?screen=compare")
  tab.click("Merge")
  tab.visit("/?screen=glossary")
  tab.click("Edit Letter C")
  tab.click(css(".chip-remove"))
  expect toast(tab, "Separate that card first.")
  expect term(tab, "Letter C")[1] == "or Cup hand"
}

test "a name that's added brings its whole group, and leaves alone" {
  tab = open_tab("/?screen=glossary")
  for target in [role(:tab, "Meaning"), "Edit verde"] { tab.click(target) }
  add_name(tab, "aipim")
  expect term(tab, "verde") == ["verde", "or mandioca, macaxeira, aipim", "4 cards"]
  tab.click("Remove: aipim")
  expect term(tab, "verde") == ["verde", "or mandioca, macaxeira", "4 cards"]
}

// Proposes signs that differ only in their meanings, and opens the last one's in the glossary.
fn edit_last_of(words: [Str]) -> BrowserTab {
  tab = open_tab("/")
  for meaning in words {
    propose_sign(tab, [meaning, "Fist", "Chin", "Taps twice", "Neutral"])
    tab.click("Close")
  }

  for target in ["Glossary", role(:tab, "Meaning"), "Edit {words[words.size - 1]}"] {
    tab.click(target)
  }

  tab
}

test "Enter adds the name that was typed, and not a word that has it inside" {
  set_time_limit(60s)
  tab = edit_last_of(["país", "papai"])
  add_name(tab, "pai")
  tab.click("Done")
  expect term(tab, "papai") == ["papai", "or pai", "1 card"]
  expect term(tab, "país") == ["país", "1 card"]
  tab.click("Board")
  expect flags(tab, "papai (SE)") == ["Look-alike"]
}

test "Enter adds the word that was typed, even if a longer one is suggested first" {
  set_time_limit(60s)
  tab = edit_last_of(["solteiro", "sol", "astro"])
  add_name(tab, "sol")
  tab.click("Done")
  expect term(tab, "astro") == ["astro", "or sol", "2 cards"]
  expect term(tab, "solteiro") == ["solteiro", "1 card"]
}

test "Enter in the empty field and a click on Done add nothing, but the arrows choose a word" {
  set_time_limit(60s)
  tab = open_tab("/?screen=glossary")
  (width, height) = each((1200, 800), (360, 640))
  tab.resize(width, height)
  for target in [role(:tab, "Meaning"), "Edit verde", "Other names for it"] { tab.click(target) }
  tab.press("enter")
  tab.click("Other names for it")
  expect tab.is_visible(role(:option, "pequi"))
  done = tab.bounding_box("Done")
  tab.point_at("Done", done.width / 2.0, done.height / 2.0)
  tab.pointer_down()
  tab.pointer_up()
  expect tab.count(css("dialog")) == 0 and tab.is_disabled("Undo")
  expect term(tab, "verde") == ["verde", "2 cards"]
  tab.click("Edit verde")
  tab.type("Other names for it", "pequ")
  for key in ["down", "enter"] { tab.press(key) }
  expect term(tab, "verde") == ["verde", "or pequi", "3 cards"]
}

const field = "Other names for it"
const meanings: List<Text> = ["país", "avó", "solteiro", "sol", "verde"]

// Opens the glossary of a board that has a card for each word, with that word in every part.
fn open_glossary(words: [Text], part: Part) -> BrowserTab {
  var board = six_people()
  for word in words {
    description = Description { ..mother, meaning: word, handshape: word, expression: word }
    _ = add_card(edit board, ana, [], description: description)
  }

  tab = open_board(board, "glossary")
  tab.click(role(:tab, part.label))
  tab
}

type Gesture = type_word | press_arrow | pass_over_suggestion

test "after any typing, arrows and pointing, Enter adds what was typed or what the arrows chose" {
  set_time_limit(120s)
  tab = open_glossary(meanings, :meaning)
  var rng = random.new(each(0..3))
  for _ in 0..15 {
    for target in ["Edit verde", field] { tab.click(target) }
    var wanted = List<Text>()
    for _ in 0..rng.below(4) {
      suggestions = tab.texts(css("[role=option]"))
      match pick(edit rng, Gesture.all) {
        :type_word => {
          typed: Text = pick(edit rng, ["pai", "pais", "avô", "avo", "sol", "s", "rio"])
          tab.type(field, typed)
          wanted = [typed]
        }
        :pass_over_suggestion => if not suggestions.is_empty() {
          tab.hover(role(:option, pick(edit rng, suggestions)))
        }
        :press_arrow => {
          tab.press(pick(edit rng, ["down", "up"]))
          wanted = chosen_by_arrows(tab)
        }
      }
    }

    tab.press("enter")
    tab.click("Done")
    expect tab.texts(css("[aria-label='Edit verde'] .others")) == wanted.map(name => "or {name}")
    if not wanted.is_empty() { tab.click("Undo") }
  }
}

// Returns the suggestion that's highlighted, or else whatever is typed.
fn chosen_by_arrows(tab: BrowserTab) -> List<Text> {
  highlighted = tab.texts(css("[role=option][aria-selected=true]")).filter(it => meanings.has(it))
  if highlighted.is_empty() { [tab.value(field)].filter(it => it != "") } else { highlighted }
}

test "a name that's left the field doesn't come back at the next Enter" {
  tab = open_glossary(meanings, :meaning)
  tab.click("Edit verde")
  tab.type(field, "so")
  for key in each("enter", "tab", ",", "enter backspace escape").words() { tab.press(key) }
  for target in ["Remove: so", field] { tab.click(target) }
  tab.press("enter")
  expect tab.count(css(".chip")) == 0
}

test "a click adds a suggestion, and not the letters that found it" {
  tab = open_glossary(meanings, :meaning)
  tab.click("Edit verde")
  tab.type(field, "so")
  expect tab.texts(css("[role=option]")) == ["Add “so”", "solteiro", "sol"]
  for target in [role(:option, "sol"), "Done"] { tab.click(target) }
  expect tab.texts(css("[aria-label='Edit verde'] .others")) == ["or sol"]
}

test "the suggestions never cover Done, whatever the window, the part and the names" {
  set_time_limit(120s)
  words = List.filled_by(20, n => "{n} {"longo ".repeat(n % 13)}fim")
  tab = open_glossary(words, each(Part.meaning, :handshape, :expression))
  tab.click("Edit {words[0]}")
  for name in ["um", "dois nomes", "três nomes compridos", "quatro"] {
    for (width, height) in [(1360, 900), (800, 420), (390, 800), (360, 330), (320, 568)] {
      tab.resize(width, height)
      tab.click(field)
      expect not tab.bounding_box(css("[role=listbox]")).overlaps(tab.bounding_box("Done"))
      tab.press("escape")
    }

    add_name(tab, name)
  }
}
