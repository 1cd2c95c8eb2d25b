import test_tabs { css, open_tab }
import ../helpers { correct, lane, propose_sign }

with test_tabs

test "a proposer can withdraw a card, even one that they've corrected" {
  tab = open_tab("/")
  propose_sign(tab, ["sool", "Claw", "Temple", "Rises", "Smile"])
  correct(tab, ["sol", "Claw", "Temple", "Rises", "Smile"])
  tab.click("Withdraw")
  tab.click("Withdraw it")
  expect tab.count(css("dialog")) == 0 and lane(tab, "proposed").size == 5
}
