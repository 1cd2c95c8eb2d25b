import test_tabs { BrowserTab, css, open_tab }
import ../helpers {
  add_contributor, answer, ask, begin_join, chips, confirm_as, counts, join, lane, merge_with,
  needs, open_as_newcomer, open_card, people_count, propose_sign, standing, who_you_are,
}

with test_tabs

fn outcome(tab: BrowserTab) -> List<Text> { tab.texts(css(".outcome p")) }

// Returns a person's Proposed and Confirmed.
fn figures(tab: BrowserTab, name: Str) -> List<Text> {
  tab.texts(css("tr:has([data-person='{name}']) td"))[2..4]
}

test "an answer and a note move, and one Undo brings them back" {
  tab = open_as_newcomer("Tavinho", "Sudeste")
  open_card(tab, "desculpa (SE)")
  tab.type("Your note", "My aunt signs it so.")
  for label in ["Add note", "I sign it this way", "Close"] { tab.click(label) }
  begin_join(tab, "Tavinho", "Otávio · Sudeste")
  expect outcome(tab) == [
    "Join Tavinho to Otávio?",
    "1 answer and 1 note will move to Otávio, and Tavinho will leave the list.",
  ]
  tab.click("Join them")
  expect people_count(tab) == 16 and figures(tab, "Otávio") == ["1", "3"]
  open_card(tab, "desculpa (SE)")
  expect standing(tab, "SE") == ["Confirmed", "Confirmed by Otávio and Bianca."]
  expect tab.texts(css(".notes strong, .notes p")) == ["Otávio", "My aunt signs it so."]
  for label in ["Close", "Undo"] { tab.click(label) }
  open_card(tab, "desculpa (SE)")
  expect standing(tab, "SE") == ["Confirmed", "Confirmed by Bianca and Tavinho."]
  expect tab.texts(css(".notes strong, .notes p")) == ["Tavinho", "My aunt signs it so."]
}

test "a proposal moves, and its new proposer is no longer asked about it" {
  tab = open_as_newcomer("Iarinha", "Norte")
  propose_sign(tab, ["rio", "Flat hand", "Chest", "Waves", "Neutral"])
  confirm_as(tab, ["Raimundo"], "Norte")
  tab.click("Close")
  expect needs(tab, "rio (N)") == ["Ask Iara or Tainá"]
  join(tab, "Iarinha", "Iara · Norte")
  tab.click("Board")
  expect who_you_are(tab) == "Raimundo · Norte"
  expect chips(tab, "rio (N)") == ["Norte 1/2"] and needs(tab, "rio (N)") == ["Ask Tainá"]
  tab.type("You are", "Iara · Norte")
  tab.click("Open rio (N)")
  expect tab.texts(css(".facts dd")).last() == "Iara"
  tab.click("Correct")
  tab.type("In English (optional)", "river")
  tab.click("Save")
  expect tab.texts(css(".card-sheet h2 small")) == ["river"]
}

test "an objection moves, and can be taken back" {
  tab = open_as_newcomer("Gabriela", "Sul")
  answer(tab, "laranja (SE, S)", "Not this way")
  join(tab, "Gabriela", "Gabi · Sul")
  tab.click("Board")
  expect chips(tab, "laranja (SE, S)") == ["Sudeste 0/2", "Sul 1/2"]
  expect needs(tab, "laranja (SE, S)")[1..] == ["Too few people left to ask in Sul"]
  tab.click("Open laranja (SE, S)")
  expect standing(tab, "S")[2] == "Signed differently by Gabi."
  for label in ["Take it back", "Close"] { tab.click(label) }
  expect needs(tab, "laranja (SE, S)") == ["Ask Marina, Otávio, Bianca, Kenji or Gabi"]
}

test "you become the entry that stays, and a newcomer with the old name inherits nothing" {
  tab = open_as_newcomer("Lu", "Nordeste")
  open_card(tab, "chimarrão (S)")
  ask(tab, "One hand or two?")
  tab.click("Close")
  join(tab, "Lu", "Luzia · Nordeste")
  expect who_you_are(tab) == "Luzia · Nordeste"
  tab.reload()
  expect who_you_are(tab) == "Luzia · Nordeste"
  add_contributor(tab, "Lu", "Nordeste")
  expect figures(tab, "Lu") == ["0", "0"] and who_you_are(tab) == "Luzia · Nordeste"
  begin_join(tab, "Lu", "Luzia · Nordeste")
  expect outcome(tab)[1]
    == "No proposals, answers or notes will move to Luzia, and Lu will leave the list."
  tab.click("Cancel")
  open_card(tab, "chimarrão (S)")
  expect tab.texts(css(".notes strong, .notes .badge")) == ["Luzia", "Open question"]
}

test "Cancel changes nothing, and the entry that stays keeps its place" {
  tab = open_as_newcomer("Otavio", "Sudeste")
  saved = tab.stored(:local, "workspace")
  begin_join(tab, "Otávio", "Otavio · Sudeste")
  expect outcome(tab)[1]
    == "1 proposal and 2 answers will move to Otavio, and Otávio will leave the list."
  tab.click("Cancel")
  expect people_count(tab) == 17 and tab.stored(:local, "workspace") == saved
  join(tab, "Otávio", "Otavio · Sudeste")
  expect people_count(tab) == 16 and tab.texts(css("td .name")).last() == "O Otavio"
  open_card(tab, "sábado (NE, SE)")
  expect tab.texts(css(".facts dd")).last() == "Otavio"
  tab.click("Close")
  expect counts(tab) == ["5", "3", "2", "3"]
  tab.click("Open mãe (N, NE, CO, SE)")
  expect tab.texts(css(".card-sheet .stage")) == ["Published"]
  expect standing(tab, "SE") == ["Confirmed", "Confirmed by Bianca, Kenji and Otavio."]
}

test "an answer to a merged card stays with its own description" {
  tab = open_as_newcomer("Ciço", "Nordeste")
  open_card(tab, "macaxeira (NE, CO)")
  tab.click("I sign it this way")
  merge_with(tab, "mandioca")
  tab.click("Close")
  join(tab, "Ciço", "Cícero · Nordeste")
  open_card(tab, "mandioca (N, NE, CO)")
  expect standing(tab, "NE") == ["Confirmed", "Confirmed by Severino and Cícero."]
  for label in ["Separate Dandara's description", "Close"] { tab.click(label) }
  expect chips(tab, "mandioca (N, NE, CO)")[1] == "Nordeste 1/2"
  tab.click("Open macaxeira (NE, CO)")
  expect standing(tab, "NE") == ["Confirmed", "Confirmed by Severino and Cícero."]
}

test "the page names the cards that a join costs a confirmation or a region" {
  tab = open_tab("/")
  begin_join(tab, "Vítor", "Ingrid · Sul")
  expect outcome(tab)[1..] == [
    "1 proposal and 2 answers will move to Ingrid, and Vítor will leave the list.",
    "One person counts once, and never for their own sign. So 3 cards will have one confirmation fewer: mãe (S), chimarrão (S) and laranja (SE, S).",
    "Sul will no longer confirm mãe (S) and chimarrão (S). A card that's left with no region goes back to Proposed, and is in no dictionary until it's confirmed again.",
  ]
  for label in ["Join them", "Board"] { tab.click(label) }
  expect lane(tab, "published") == ["mãe", "aprender"]
  expect chips(tab, "mãe (S)") == ["Sul 1/2"] and chips(tab, "chimarrão (S)") == ["Sul 1/2"]
  expect chips(tab, "laranja (SE, S)") == ["Sudeste 0/2", "Sul 0/2"]
  tab.type("You are", "Ingrid · Sul")
  for label in ["Open laranja (SE, S)", "Withdraw", "Withdraw it"] { tab.click(label) }
  expect not lane(tab, "proposed").has("laranja")
}

test "a join that would take answers to another region is refused" {
  tab = open_tab("/")
  begin_join(tab, "Gabi", "Kenji · Sudeste")
  expect outcome(tab) == [
    "Gabi can't be joined to Kenji. These two are from different regions, and an answer counts only for the region that it was given in.",
    "Gabi's answers would have to be taken back first.",
  ]
  expect tab.is_disabled("Join them")
  tab.click("Cancel")
  expect people_count(tab) == 16 and tab.is_disabled("Undo")
}

test "entries that disagree are refused, until the card that's named is put right" {
  tab = open_as_newcomer("Gabriela", "Sul")
  answer(tab, "mãe (N, NE, CO, SE)", "I sign it this way")
  begin_join(tab, "Gabriela", "Gabi · Sul")
  expect outcome(tab) == [
    "Gabriela can't be joined to Gabi. One of these two uses a sign, and the other says that it isn't how they sign it.",
    "If they are one person, first take back an answer on mãe (N, NE, CO, SE, S).",
  ]
  expect tab.is_disabled("Join them")
  tab.click("Cancel")
  answer(tab, "mãe (N, NE, CO, SE, S)", "Take it back")
  join(tab, "Gabriela", "Gabi · Sul")
  expect people_count(tab) == 16
}

test "the question follows another tab's changes, and that tab follows the join" {
  tab = open_as_newcomer("Lu", "Nordeste")
  other = open_tab("/")
  begin_join(tab, "Lu", "Luzia · Nordeste")
  answer(other, "macaxeira (NE, CO)", "I sign it this way")
  expect outcome(tab)[1] == "1 answer will move to Luzia, and Lu will leave the list."
  join(other, "Luzia", "Dandara · Nordeste")
  expect tab.has_text(css(".outcome"), "both still on the list") and tab.is_disabled("Join them")
  tab.type("The entry that stays", "Cícero · Nordeste")
  tab.click("Join them")
  expect people_count(other) == 15 and who_you_are(other) == "Cícero · Nordeste"
}

test "the question fits a phone, even with the longest name" {
  name = "Maria".repeat(12)
  tab = open_as_newcomer(name, "Sul")
  tab.resize(360, 640)
  begin_join(tab, "Vítor", "{name} · Sul")
  expect not tab.overflows_horizontally(css(".join"))
  button = tab.bounding_box("Join them")
  expect button.x + button.width <= 360.0 and button.y + button.height <= 640.0
}
