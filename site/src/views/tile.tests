import test_tabs { css, open_tab }
import ../helpers { flags, needs }

with test_tabs

test "a card says how each region stands, and whom to ask" {
  tab = open_tab("/")
  card = `[aria-label="mandioca (N, NE, CO)"]`
  expect tab.texts(css("{card} .region")) == ["Norte confirmed", "Nordeste 1/2", "Centro-Oeste 1/2"]
  expect tab.texts(css("{card} .awaited")) == ["Ask Luzia, Cícero, Dandara or Jurema"]
}

test "a tile says when everyone is needed, and names a region that has too few left" {
  tab = open_tab("/")
  expect needs(tab, "desculpa (SE)") == ["Ask Marina or Otávio"]
  expect needs(tab, "pequi (CO)") == ["Too few people left to ask in Centro-Oeste"]
  expect needs(tab, "chimarrão (S)") == []
  for label in ["People", "Need more", "Require 3", "Board"] { tab.click(label) }
  expect needs(tab, "desculpa (SE)") == ["Ask Marina and Otávio"]
  expect needs(tab, "macaxeira (NE, CO)")
    == ["Ask Luzia, Cícero and Heitor", "Too few people left to ask in Centro-Oeste"]
  expect needs(tab, "laranja (SE, S)")
    == ["Ask Marina, Otávio, Bianca, Kenji or Gabi", "Too few people left to ask in Sul"]
  expect needs(tab, "mandioca (N, NE, CO)")[1]
    == "Too few people left to ask in Norte and Centro-Oeste"
}

test "a card is drawn from its words, even where they aren't the usual ones" {
  tab = open_tab("/")
  card = `[aria-label="laranja (SE, S)"]`
  expect tab.attribute(css("{card} [data-hand]"), "data-hand") == "fist"
  expect tab.attribute(css("{card} [data-spot]"), "data-spot") == "mouth"
  expect tab.attribute(css("{card} [data-face]"), "data-face") == "neutral"
  expect tab.count(css("{card} .motion-squeeze")) == 1
}

test "a card is flagged for what it resembles, and leads to those cards" {
  tab = open_tab("/")
  for (title, flag) in [
    ("macaxeira (NE, CO)", "Likely duplicate"),
    ("verde (NE)", "Close variant"),
    ("mãe (S)", "Other variant"),
    ("laranja (SE, S)", "Look-alike"),
  ] {
    expect flags(tab, "{title}") == [flag]
  }

  expect flags(tab, "triste (N, NE)") == ["Look-alike", "1 open question"]
  expect tab.count(css(".tile[aria-label='pequi (CO)'] .badge")) == 0
  tab.click("Open laranja (SE, S)")
  expect tab.texts(css(".relative button")) == ["aprender (CO, SE, S)", "sábado (NE, SE)"]
  tab.click("sábado (NE, SE)")
  expect tab.texts(css("dialog h2 [lang]")) == ["sábado"]
}
