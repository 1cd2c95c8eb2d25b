import test_tabs { css, open_tab, role }
import ../helpers { chips, describe, lane, standing }

with test_tabs

test "a proposal goes on the board, and asks the others from its regions" {
  tab = open_tab("/")
  tab.click("Propose a sign")
  describe(tab, [" açaí ", "Claw", "Palm of the other hand", "Circles", "Smile"])
  tab.click("Norte")
  tab.type("Who uses it (optional)", "Belém")
  tab.click("Add to the board")
  expect tab.texts(css(".facts dd"))
    == ["Claw", "Palm of the other hand", "Circles", "Smile", "Belém", "Marina"]
  expect standing(tab, "SE") == ["0 of 2", "Needs 2 more: ask Otávio, Bianca or Kenji."]
  tab.click("Close")
  expect chips(tab, "açaí (N, SE)") == ["Norte 0/2", "Sudeste 0/2"]
  tab.click("Propose a sign")
  expect tab.value(role(:field, "Meaning")) == ""
}

test "a half-filled form says what's missing, and is still there after it's closed" {
  tab = open_tab("/")
  tab.click("Propose a sign")
  describe(tab, ["sol", "Claw", "", "Rises", " "])
  tab.click("Sudeste")
  tab.click("Add to the board")
  expect tab.is_visible("Still to fill in: location, facial expression and where it's used.")
  tab.press("escape")
  tab.click("Finish your proposal")
  expect tab.value(role(:field, "Meaning")) == "sol"
  tab.click("Discard")
  expect lane(tab, "proposed").size == 5
}

test "picking a term draws it" {
  tab = open_tab("/")
  tab.click("Propose a sign")
  tab.type(role(:field, "Handshape"), "cup")
  tab.click(css(".term"))
  expect tab.value(role(:field, "Handshape")) == "Cup hand"
  expect tab.attribute(css("aside .picture [data-hand]"), "data-hand") == "curve"
}

test "a duplicate is spotted while it's typed, and can be confirmed instead" {
  tab = open_tab("/")
  tab.click("Propose a sign")
  describe(tab, ["Verde", "letter v", "chest", "arcs outward", "neutral"])
  expect tab.texts(css("aside .link, aside .badge"))
    == ["verde (NE)", "Likely duplicate", "verde (SE)", "Close variant"]
  tab.click("verde (NE)")
  tab.click("I sign it this way")
  tab.click("Close")
  expect chips(tab, "verde (NE, SE)") == ["Nordeste 1/2", "Sudeste 1/2"]
}
