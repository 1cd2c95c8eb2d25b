import test_tabs { BrowserTab, css, open_tab, role }
import ../helpers { add_name, open_board }
import ../rules/board { Board, Stage }
import ../rules/description { Description, form_parts }
import ../rules/fixtures { add_card, ana, bia, caio, mother, publish, six_people }

with test_tabs

test "only published signs are listed, for just the regions that confirmed them" {
  tab = open_tab("/?screen=dictionary")
  expect tab.texts(css(".entry h2")) == ["aprender", "mãe"]
  expect tab.texts(css(".variant h3"))
    == ["Centro-Oeste, Sudeste and Sul", "Norte, Nordeste and Sudeste", "Sul"]
  expect tab.count(css(".variant .is-confirmed")) == 7 and tab.count(css(".is-waiting")) == 0
}

test "a region's own variant comes ahead of a more widespread one" {
  tab = open_tab("/?screen=dictionary")
  tab.type("Region", "Sul")
  tab.type("Search", "mother")
  expect tab.texts(css(".variant h3")) == ["Sul", "Elsewhere: Norte, Nordeste and Sudeste"]
}

test "a sign that's still waiting in a region isn't in its dictionary" {
  tab = open_tab("/?screen=dictionary")
  tab.type("Region", "Centro-Oeste")
  expect tab.texts(css(".entry h2")) == ["aprender"]
  tab.type("Search", "mãe")
  expect tab.is_visible("No published sign matches.")
}

test "Sul keeps its variant when the widespread one is confirmed there too" {
  tab = open_tab("/?screen=dictionary")
  tab.click("Open mãe (N, NE, CO, SE)")
  for name in ["Ingrid", "Vítor"] {
    tab.type("Answering as", "{name} · Sul")
    tab.click("I sign it this way")
  }

  tab.click("Close")
  tab.type("Region", "Sul")
  expect tab.texts(css(".variant h3"))[1..] == ["Norte, Nordeste, Sudeste and Sul", "Sul"]
}

test "a merged sign is published with both descriptions, and is found by either" {
  tab = open_tab("/?screen=compare")
  tab.click("Merge")
  tab.type("Your note", "One sign, two names.")
  tab.click("Add note")
  tab.click("Mark as discussed")
  tab.click("Publish")
  tab.visit("/?screen=dictionary")
  tab.type("Search", "farmers")
  expect tab.texts(css(".entry h2, .variant h3")) == ["mandioca", "Norte and Centro-Oeste"]
  expect tab.has_text(css(".words"), "Also “macaxeira”: Cup hand")
}

// Publishes a sign, or merges it into the published one that it duplicates.
fn publish_or_merge(edit board: Board, description: Description) {
  id = add_card(edit board, ana, [bia, caio], description: description)
  signature = board.signature(board.cards[id])
  twin = board.cards.keys().first_where(it => board.signature(board.cards[it]) == signature)
  if twin is some(older) and older != id { return board.merge(older, id) }
  publish(edit board, id)
}

fn open_dictionary(descriptions: [Description]) -> BrowserTab {
  var board = six_people()
  board.change_glossary(it => it.link(:meaning, "mandioca", "macaxeira"))
  for description in descriptions { publish_or_merge(edit board, description) }
  open_board(board, "dictionary")
}

test "a region's own word for a thing is in the dictionary, under the usual one" {
  tab = open_dictionary([Description { ..mother, meaning: "macaxeira" }])
  expect tab.texts(css(".entry h2")) == ["mandioca"]
  expect tab.texts(css(".words p")) == ["“macaxeira”: Index · Nose · Taps · Neutral"]
}

test "an entry is found by part of its heading, though its sign has another word" {
  tab = open_dictionary([mother, Description { ..mother, meaning: "macaxeira" }])
  tab.type("Search", "man")
  expect tab.texts(css(".entry h2")) == ["mandioca"]
}

test "a new usual name finds its entry, in part and without its accents" {
  tab = open_tab("/?screen=glossary")
  for target in [role(:tab, "Meaning"), "Edit mãe"] { tab.click(target) }
  add_name(tab, "mamãe")
  for label in ["Make mamãe the usual name", "Done", "Dictionary"] { tab.click(label) }
  for search in ["mam", "mamae"] {
    tab.type("Search", search)
    expect tab.texts(css(".entry h2")) == ["mamãe"] and tab.count(css(".variant")) == 2
  }
}

test "a sign isn't given the translation of another that shares its word" {
  mango = Description { ..mother, meaning: "manga", translation: "mango" }
  tab = open_dictionary([mango, Description { ..mango, translation: "sleeve", location: "Arm" }])
  expect tab.texts(css(".entry hgroup p")) == ["mango; sleeve"]
  expect tab.texts(css(".words p")) == [
    "“manga” (mango): Index · Nose · Taps · Neutral",
    "“manga” (sleeve): Index · Arm · Taps · Neutral",
  ]
}

type Word = mandioca | macaxeira
type Translation = cassava | manioc
type Place = nose | chin

test "a reader can find all that each description says, whatever shares its entry or its card" (
  signs: [(Word, Translation?, Place); 3],
) {
  descriptions = List.filled_by(signs.size, at => Description {
    ..mother,
    meaning: signs[at].0.name,
    translation: signs[at].1?.name else "",
    location: signs[at].2.name,
    users: "School {at}",
  })

  tab = open_dictionary(descriptions)
  for it in descriptions {
    [line] = tab.texts(css(".words p")).filter(text => text.ends_with(it.users)) else {
      panic("each description has one line")
    }

    expect line.contains(it.meaning) or tab.texts(css(".entry h2")) == [it.meaning]
    expect line.contains(it.translation) or tab.texts(css(".entry hgroup p")) == [it.translation]
    for part in form_parts { expect line.contains(it.words(part)) }
  }
}
