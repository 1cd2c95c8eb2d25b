// The page remembers who you are, and what you've typed on a card, by ids. Undo and other boards
// mustn't hand those to another person or another card.
import test_tabs { css, open_tab }
import ./helpers { add_contributor, propose_sign, standing, toast }

with test_tabs

test "undoing back to an earlier board doesn't make you one of its people" {
  tab = open_tab("/")
  tab.click("Start your own board")
  tab.click("Start empty")
  add_contributor(tab, "Ana", "Norte")
  for _ in 0..2 { tab.click("Undo") }
  tab.click("Board")
  tab.click("Open desculpa (SE)")
  tab.click("I sign it this way")
  expect standing(tab, "SE")[..2] == ["1 of 2", "Confirmed by Bianca."]
  expect toast(tab, "Choose who you are first.")
}

test "adding a colleague doesn't make you that colleague" {
  tab = open_tab("/?screen=people")
  add_contributor(tab, "Cora", "Sul")
  tab.type("You are", "Cora · Sul")
  tab.click("Undo")
  add_contributor(tab, "Dora", "Norte")
  expect tab.value("You are") == ""
}

test "a note that was typed on an undone card doesn't turn up on the next one" {
  tab = open_tab("/")
  propose_sign(tab, ["rio", "Flat hand", "Chest", "Waves", "Neutral"])
  tab.type("Your note", "Only along the coast.")
  tab.click("Close")
  tab.click("Undo")
  propose_sign(tab, ["sol", "Claw", "Temple", "Rises", "Smile"])
  expect tab.value("Your note") == ""
}
