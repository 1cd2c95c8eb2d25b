import test_tabs { open_tab }
import ./helpers { propose_sign }

with test_tabs

test "a half-written note stays with its card" {
  tab = open_tab("/")
  tab.click("Open chimarrão (S)")
  tab.type("Your note", "In Pelotas")
  tab.click("Close")
  tab.click("Open pequi (CO)")
  expect tab.value("Your note") == ""
  tab.click("Close")
  tab.click("Open chimarrão (S)")
  expect tab.value("Your note") == "In Pelotas"
}

test "a half-written note goes with its card into a merge" {
  tab = open_tab("/")
  tab.click("Open macaxeira (NE, CO)")
  tab.type("Your note", "Ours is slower.")
  tab.click("Review duplicates")
  tab.click("Merge")
  expect tab.value("Your note") == "Ours is slower."
}

test "a half-written question is still a question when its card is opened again" {
  tab = open_tab("/")
  tab.click("Open sábado (NE, SE)")
  tab.type("Your note", "One hand or two?")
  tab.click("This is a question to settle")
  tab.click("Close")
  tab.click("Open sábado (NE, SE)")
  tab.click("Add note")
  expect tab.is_disabled("Publish")
}

test "a note that was typed on an undone card doesn't turn up on the next one" {
  tab = open_tab("/")
  propose_sign(tab, ["rio", "Flat hand", "Chest", "Waves", "Neutral"])
  tab.type("Your note", "Only along the coast.")
  tab.click("Close")
  tab.click("Undo")
  propose_sign(tab, ["sol", "Claw", "Temple", "Rises", "Smile"])
  expect tab.value("Your note") == ""
}
