// Some buttons take their row away, and the next row's button slides under the pointer.
import test_tabs { BrowserTab, css, open_tab }
import ./helpers { open_board }
import ./rules/description { Description }
import ./rules/fixtures { add_card, ana, bia, caio, davi, eva, mother, six_people }

with test_tabs

// This board has two of everything, in rows of one size.
fn open_twins(screen: Str) -> BrowserTab {
  var board = six_people()
  for meaning in ["um", "dois", "três", "quatro"] {
    description = Description { ..mother, meaning, handshape: meaning }
    first = add_card(edit board, ana, [], description: description)
    second = add_card(edit board, bia, [], description: description)
    board.set_apart(first, second, meaning is "três" | "quatro")
  }

  id = add_card(edit board, ana, [caio, eva])
  for proposer in [bia, davi] { board.merge(id, add_card(edit board, proposer, [])) }
  for text in ["Which hand?", "How fast?"] { board.add_note(ana, id, text, true) }
  board.change_glossary(glossary => {
    for name in ["Rock", "Lock"] { glossary.link(:handshape, "Fist", name) }
  })

  tab = open_board(board, screen)
  tab.resize(800, 1400)
  tab
}

test "a double click on Separate takes one description off the card" {
  tab = open_twins("board")
  tab.click("Open mãe (N, S)")
  tab.double_click("Separate Bia's description")
  expect tab.count(css(".merged")) == 1
}

test "wherever rows have buttons that change the board, a double click makes one change" {
  set_time_limit(60s)
  for (screen, opener, button) in [
    ("compare", "Likely duplicates (2)", css(".pair[aria-label^='um'] button", text: "Keep apart")),
    ("compare", "Likely duplicates (2)", css(".pair[aria-label^='um'] button", text: "Merge")),
    ("compare", "Close variants (2)", css(".pair[aria-label^='três'] button", text: "Reconsider")),
    ("glossary", "Edit Fist", "Remove: Rock"),
    ("board", "Open mãe (N, S)", css(".notes li:first-child button")),
    ("board", "Open mãe (N, S)", "Separate Bia's description"),
  ] {
    tab = open_twins(screen)
    tab.click(opener)
    tab.double_click(button)
    tab.press("escape")
    tab.click("Undo")
    expect tab.is_disabled("Undo")
    tab.close()
  }
}
