// Some buttons take their row away, and the next row's button slides under the pointer.
import json
import test_tabs { BrowserTab, css, open_tab }
import ./rules/description { Description }
import ./rules/fixtures { add_card, ana, bia, caio, davi, eva, mother, six_people }
import ./state { Workspace }

with test_tabs

// This board has two of everything, in rows of one size.
fn open_twins(screen: Str) -> BrowserTab {
  var board = six_people()
  for meaning in ["um", "dois", "três", "quatro"] {
    description = Description { ..mother, meaning, handshape: meaning }
    first = add_card(edit board, ana, [], description: description)
    second = add_card(edit board, bia, [], description: description)
    board.set_apart(first, second, meaning is "três" | "quatro")
  }

  id = add_card(edit board, ana, [caio, eva])
  for proposer in [bia, davi] { board.merge(id, add_card(edit board, proposer, [])) }
  tab = open_tab("/?screen={screen}")
  tab.resize(800, 1400)
  tab.store(:local, "workspace", json.encode(Workspace { board }))
  tab
}

test "a double click on Separate takes one description off the card" {
  tab = open_twins("board")
  tab.click("Open mãe (N, S)")
  tab.double_click("Separate Bia's description")
  expect tab.count(css(".merged")) == 1
}
