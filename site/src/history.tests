// Undo and Redo. What they do to who you are is in identity.tests.
import test_tabs { open_tab }
import ./helpers { chips }

with test_tabs

test "a change can be undone and redone, until another tab makes one" {
  tab = open_tab("/")
  expect tab.is_disabled("Undo")
  tab.click("Open desculpa (SE)")
  tab.click("I sign it this way")
  tab.click("Close")
  tab.click("Undo")
  expect chips(tab, "desculpa (SE)") == ["Sudeste 1/2"]
  tab.click("Redo")
  expect chips(tab, "desculpa (SE)") == ["Sudeste confirmed"]
  other = open_tab("/")
  other.click("Open laranja (SE, S)")
  other.click("I sign it this way")
  expect chips(tab, "laranja (SE, S)") == ["Sudeste 1/2", "Sul 1/2"]
  expect tab.is_disabled("Undo")
}
