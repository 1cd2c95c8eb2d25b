import test_tabs { css, open_tab }
import ../helpers { begin_rename, toast }

with test_tabs

test "someone who has taken part can be renamed but not removed" {
  tab = open_tab("/?screen=people")
  tab.click("Change Marina")
  tab.click("Remove")
  expect toast(tab, "stays on the list")
  begin_rename(tab, "Marina")
  tab.type("New name", "Marina Alves")
  tab.click("Save")
  expect tab.texts(css("[data-person='Marina Alves'] button")) == ["desculpa", "laranja"]
}

test "a proposer's confirmation of a duplicate leaves their figures when the two are merged" {
  tab = open_tab("/")
  tab.type("You are", "Tainá · Norte")
  tab.click("Open macaxeira (NE, CO)")
  tab.click("I sign it this way")
  tab.visit("/?screen=people")
  row = css("tr:has([data-person='Tainá']) td")
  expect tab.texts(row)[2..4] == ["1", "2"]
  tab.visit("/?screen=compare")
  tab.click("Merge")
  tab.visit("/?screen=people")
  expect tab.texts(row)[2..4] == ["1", "1"]
}

test "saving a name that wasn't edited keeps the one that another tab has given" {
  (first, second) = (open_tab("/?screen=people"), open_tab("/?screen=people"))
  for tab in [first, second] { begin_rename(tab, "Marina") }
  first.type("New name", "Marina Alves")
  for tab in [first, second] { tab.click("Save") }
  expect first.count(css("[data-person='Marina Alves']")) == 1 and second.count(css("dialog")) == 0
}
