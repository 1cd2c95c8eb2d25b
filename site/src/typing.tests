// What someone has typed stays until they send it or discard it.
import test_tabs { css, open_tab, role }
import ./helpers { describe }

with test_tabs

test "a half-written note goes with its card into a merge" {
  tab = open_tab("/")
  tab.click("Open macaxeira (NE, CO)")
  tab.type("Your note", "Ours is slower.")
  tab.click("Review duplicates")
  tab.click("Merge")
  expect tab.value("Your note") == "Ours is slower."
}

test "a half-written question is still a question when its card is opened again" {
  tab = open_tab("/")
  tab.click("Open sábado (NE, SE)")
  tab.type("Your note", "One hand or two?")
  tab.click("This is a question to settle")
  tab.click("Close")
  tab.click("Open sábado (NE, SE)")
  tab.click("Add note")
  expect tab.is_disabled("Publish")
}

test "a half-written proposal outlasts a reload" {
  tab = open_tab("/")
  tab.click("Propose a sign")
  describe(tab, ["sol", "Claw", "", "Rises", ""])
  tab.reload()
  tab.click("Finish your proposal")
  expect tab.value(role(:field, "Movement")) == "Rises"
}
