import test_tabs { BrowserTab, css, open_tab, role }
import ../helpers { chips, confirm_as, flags, lane, open_board, propose_sign, standing }
import ../rules/board { Board }
import ../rules/fixtures { add_card, ana, bia, davi, six_people }
import ../rules/tally

with test_tabs

fn shelves(tab: BrowserTab) -> List<Text> { tab.texts(role(:tab)) }

test "pairs are sorted by how they're alike, and their differences are marked" {
  tab = open_tab("/?screen=compare")
  expect shelves(tab)
    == ["Likely duplicates (1)", "Close variants (1)", "Other variants (1)", "Look-alikes (4)"]
  expect tab.count(css(".differs")) == 0 and tab.is_visible("Merge")
  tab.click("Close variants (1)")
  expect tab.texts(css(".differs dd")) == ["Chin", "Chest"]
  expect not tab.is_visible("Merge")
  tab.click("Look-alikes (4)")
  expect tab.texts(css(".verdict p")) == [
    "They differ in meaning and location.",
    "They differ in meaning and location.",
    "They differ in meaning.",
    "They differ in meaning and facial expression.",
  ]
  expect tab.count(css(".verdict button")) == 0
}

test "a merge does what its preview says, and counts Severino once" {
  tab = open_tab("/?screen=compare")
  merged: List<Text> = ["Norte confirmed", "Nordeste 1/2", "Centro-Oeste confirmed"]
  expect tab.texts(css(".preview .region")) == merged
  expect tab.texts(css("nav .badge")) == ["1"]
  expect tab.is_visible("Severino confirmed both, and will count once.")
  tab.click("Merge")
  expect standing(tab, "NE")
    == ["1 of 2", "Confirmed by Severino.", "Needs 1 more: ask Luzia or Cícero."]
  expect tab.has_text(css(".merged"), "macaxeira: Cup hand · Neutral space")
  tab.click("Close")
  expect tab.is_visible("There are none on the board now.") and tab.count(css("nav .badge")) == 0
  tab.click("Board")
  expect chips(tab, "mandioca (N, NE, CO)") == merged
  expect not lane(tab, "proposed").has("macaxeira")
}

test "a merged description can be separated again" {
  tab = open_tab("/?screen=compare")
  tab.click("Merge")
  tab.click("Separate Dandara's description")
  tab.click("Close")
  expect shelves(tab)[..2] == ["Likely duplicates (0)", "Close variants (2)"]
  tab.click("Board")
  expect chips(tab, "macaxeira (NE, CO)") == ["Nordeste 1/2", "Centro-Oeste 1/2"]
}

test "an answer to a merged card goes with its own region's description, or else the one shown" {
  tab = open_tab("/?screen=compare")
  tab.click("Merge")
  confirm_as(tab, ["Luzia"], "Nordeste")
  confirm_as(tab, ["Marina"], "Sudeste")
  expect standing(tab, "NE") == ["Confirmed", "Confirmed by Severino and Luzia."]
  tab.click("Separate Dandara's description")
  tab.click("Close")
  tab.click("Board")
  expect chips(tab, "macaxeira (NE, CO)") == ["Nordeste confirmed", "Centro-Oeste 1/2"]
  expect chips(tab, "mandioca (N, NE, CO, SE)")
    == ["Norte confirmed", "Nordeste 1/2", "Centro-Oeste 1/2", "Sudeste 1/2"]
  tab.click("Open macaxeira (NE, CO)")
  expect standing(tab, "NE") == ["Confirmed", "Confirmed by Severino and Luzia."]
}

test "a merge that would cost a region its confirmation says so, and waits" {
  tab = open_tab("/")
  tab.type("You are", "Dandara · Nordeste")
  tab.click("Open mandioca (N, NE, CO)")
  tab.click("I sign it this way")
  tab.click("Review duplicates")
  expect tab.is_visible("Dandara proposed one, and will no longer count.")
  expect tab.has_text(css(".preview"), "A region would lose its confirmation")
  expect tab.is_disabled("Merge")
}

test "keeping two cards apart can be reconsidered" {
  tab = open_tab("/?screen=compare")
  tab.click("Keep apart")
  tab.click("Close variants (2)")
  tab.click("Reconsider")
  expect shelves(tab)[..2] == ["Likely duplicates (1)", "Close variants (1)"]
}

test "a sign that's described twice in quite different words can be traced to its duplicate" {
  tab = open_tab("/")
  propose_sign(tab, ["chimarrão", "Hang loose", "Lips", "Rises", "Pursed lips"])
  tab.visit("/?screen=compare")
  tab.click("Other variants (2)")
  tab.click("Same location, other words")
  tab.click("They're the same")
  tab.click("Close variants (2)")
  tab.click("Same handshape, other words")
  tab.click("They're the same")
  expect shelves(tab)[..3] == ["Likely duplicates (2)", "Close variants (1)", "Other variants (1)"]
}

test "a duplicate is spotted whichever apostrophe was typed, and each card keeps its own" {
  set_time_limit(120s)
  tab = open_tab("/")
  for (person, meaning) in [
    ("Iara · Norte", "caixa d'água"), ("Marina · Sudeste", "caixa d’água"),
  ] {
    tab.type("You are", person)
    propose_sign(tab, [meaning, "Fist", "Chest", "Rises", "Neutral"])
    expect tab.texts(css("dialog h2 [lang]")) == [meaning]
    tab.click("Close")
  }

  tab.visit("/?screen=compare")
  expect shelves(tab)[0] == "Likely duplicates (2)"
  tab.click(css(".pair[aria-label^='caixa'] button", text: "Merge"))
  expect tab.texts(css("dialog h2 [lang], .merged [lang]")) == ["caixa d'água", "caixa d’água"]
}

test "signs that differ only in capitals, a hyphen and a handshape's cedilla are likely duplicates" {
  set_time_limit(60s)
  tab = open_tab("/")
  for (meaning, handshape) in [("pão-duro", "Letra C"), ("Pão duro", "Letra Ç")] {
    propose_sign(tab, [meaning, handshape, "Chest", "Waves", "Neutral"])
    tab.click("Close")
  }

  for title in ["pão-duro (SE)", "Pão duro (SE)"] {
    expect flags(tab, title) == ["Likely duplicate"]
  }
}

fn preview_of(board: Board) -> List<Text> { open_board(board, "compare").texts(css(".preview p")) }

test "the preview doesn't say that a proposer of a merged description will count" {
  var board = six_people()
  id = add_card(edit board, ana, [bia])
  board.merge(id, add_card(edit board, bia, []))
  _ = add_card(edit board, davi, [bia])
  expect preview_of(board) == ["Bia proposed one, and will no longer count."]
}

test "the preview says that someone will count once just when they confirmed both and do count" {
  var board = six_people()
  cards = List.filled_by(3, _ => {
    proposer = each(ana, bia)
    add_card(edit board, proposer, if proposer == ana and each(true, false) { [bia] } else { [] })
  })

  board.merge(cards[0], cards[1])
  confirmed_both = [cards[0], cards[2]].all(id => board.cards[id].was_confirmed_by(bia))
  is_promised = preview_of(board).has("Bia confirmed both, and will count once.")
  board.merge(cards[0], cards[2])
  counts = tally.supporters(board.community, board.cards[cards[0]], :sul).has(bia)
  expect is_promised == (confirmed_both and counts)
}

test "a sign in new words becomes a duplicate once the words are said to mean the same" {
  tab = open_tab("/")
  propose_sign(tab, ["chimarrão", "Hang loose", "Mouth", "Rises", "Pursed lips"])
  tab.click("Close")
  tab.visit("/?screen=compare")
  tab.click("Close variants (2)")
  tab.click("Same handshape, other words")
  tab.click("They're the same")
  expect tab.texts(role(:tab))[..2] == ["Likely duplicates (2)", "Close variants (1)"]
}
