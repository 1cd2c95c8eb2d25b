import test_tabs { css, open_tab }
import ../helpers { chips, lane, shown_stage, standing, toast }

with test_tabs

test "the last confirmation that a region needs moves the card, and is saved" {
  tab = open_tab("/")
  tab.click("Open desculpa (SE)")
  expect standing(tab, "SE")
    == ["1 of 2", "Confirmed by Bianca.", "Needs 1 more: ask Marina or Otávio."]
  expect tab.attribute(css(".map"), "aria-label") == "Not confirmed anywhere yet"
  tab.click("I sign it this way")
  expect standing(tab, "SE") == ["Confirmed", "Confirmed by Marina and Bianca."]
  expect toast(tab, "“desculpa” is now confirmed in Sudeste.")
  expect tab.attribute(css(".map .is-confirmed polygon"), "data-region") == "SE"
  expect tab.attribute("I sign it this way", "aria-pressed") == "true"
  tab.reload()
  expect lane(tab, "confirmed").has("desculpa")
}

test "taking an answer back returns the card to Proposed" {
  tab = open_tab("/")
  tab.click("Open verde (SE)")
  tab.type("Answering as", "Kenji · Sudeste")
  tab.click("Take it back")
  expect shown_stage(tab) == ["Proposed"]
  expect standing(tab, "SE")[0] == "1 of 2"
}

test "a proposer is offered no way to confirm" {
  tab = open_tab("/")
  tab.type("You are", "Kenji · Sudeste")
  tab.click("Open desculpa (SE)")
  expect tab.is_visible("You proposed this sign, so others have to confirm it.")
  expect not tab.is_visible("I sign it this way")
}

test "someone from another region counts once, and only toward their own" {
  tab = open_tab("/")
  tab.type("You are", "Gabi · Sul")
  tab.click("Open desculpa (SE)")
  tab.double_click("I sign it this way")
  tab.click("Close")
  expect chips(tab, "desculpa (SE, S)") == ["Sudeste 1/2", "Sul 1/2"]
}

test "someone who signs it differently is no longer asked, and a region can run out of people" {
  tab = open_tab("/")
  tab.click("Open desculpa (SE)")
  tab.click("Not this way")
  expect standing(tab, "SE")[2..] == ["Signed differently by Marina.", "Needs 1 more: ask Otávio."]
  tab.click("Close")
  tab.click("Open pequi (CO)")
  expect standing(tab, "CO")[2] == "Needs 1 new contributor from there."
}

test "the map has each region in its place" {
  tab = open_tab("/")
  tab.click("Open desculpa (SE)")
  boxes =
    ["N", "NE", "CO", "SE", "S"].map(code => tab.bounding_box(css("polygon[data-region={code}]")))
  for at in 1..boxes.size { expect boxes[at - 1].y < boxes[at].y }
  expect boxes[0].x < boxes[2].x < boxes[3].x < boxes[1].x
}
