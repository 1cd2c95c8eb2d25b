import test_tabs { css, open_tab }

with test_tabs

test "only published signs are listed, for just the regions that confirmed them" {
  tab = open_tab("/?screen=dictionary")
  expect tab.texts(css(".entry h2")) == ["aprender", "mãe"]
  expect tab.texts(css(".variant h3"))
    == ["Centro-Oeste, Sudeste and Sul", "Norte, Nordeste and Sudeste", "Sul"]
  expect tab.count(css(".variant .is-confirmed")) == 7 and tab.count(css(".is-waiting")) == 0
}

test "a region's own variant comes ahead of a more widespread one" {
  tab = open_tab("/?screen=dictionary")
  tab.type("Region", "Sul")
  tab.type("Search", "mother")
  expect tab.texts(css(".variant h3")) == ["Sul", "Elsewhere: Norte, Nordeste and Sudeste"]
}

test "a sign that's still waiting in a region isn't in its dictionary" {
  tab = open_tab("/?screen=dictionary")
  tab.type("Region", "Centro-Oeste")
  expect tab.texts(css(".entry h2")) == ["aprender"]
  tab.type("Search", "mãe")
  expect tab.is_visible("No published sign matches.")
}

test "Sul keeps its variant when the widespread one is confirmed there too" {
  tab = open_tab("/?screen=dictionary")
  tab.click("Open mãe (N, NE, CO, SE)")
  for name in ["Ingrid", "Vítor"] {
    tab.type("Answering as", "{name} · Sul")
    tab.click("I sign it this way")
  }

  tab.click("Close")
  tab.type("Region", "Sul")
  expect tab.texts(css(".variant h3"))[1..] == ["Norte, Nordeste, Sudeste and Sul", "Sul"]
}

test "a merged sign is published with both descriptions, and is found by either" {
  tab = open_tab("/?screen=compare")
  tab.click("Merge")
  tab.type("Your note", "One sign, two names.")
  tab.click("Add note")
  tab.click("Mark as discussed")
  tab.click("Publish")
  tab.visit("/?screen=dictionary")
  tab.type("Search", "farmers")
  expect tab.texts(css(".entry h2, .variant h3")) == ["mandioca", "Norte and Centro-Oeste"]
  expect tab.has_text(css(".words"), "Also “macaxeira”: Cup hand")
}
