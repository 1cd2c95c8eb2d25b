import random
import test_tabs { BrowserTab, css, open_tab, role }
import ../helpers { chips, describe, lane, needs, propose_sign, standing }
import ../rules/people { Region }

with test_tabs

test "a proposal goes on the board, and asks the others from its regions" {
  tab = open_tab("/")
  tab.click("Propose a sign")
  describe(tab, [" açaí ", "Claw", "Palm of the other hand", "Circles", "Smile"])
  tab.click("Norte")
  tab.type("Who uses it (optional)", "Belém")
  tab.click("Add to the board")
  expect tab.texts(css(".facts dd"))
    == ["Claw", "Palm of the other hand", "Circles", "Smile", "Belém", "Marina"]
  expect standing(tab, "SE") == ["0 of 2", "Needs 2 more: ask Otávio, Bianca or Kenji."]
  tab.click("Close")
  expect chips(tab, "açaí (N, SE)") == ["Norte 0/2", "Sudeste 0/2"]
  tab.click("Propose a sign")
  expect tab.value(role(:field, "Meaning")) == ""
}

test "a half-filled form says what's missing, and is still there after it's closed" {
  tab = open_tab("/")
  tab.click("Propose a sign")
  describe(tab, ["sol", "Claw", "", "Rises", " "])
  tab.click("Sudeste")
  tab.click("Add to the board")
  expect tab.is_visible("Still to fill in: location, facial expression and where it's used.")
  tab.press("escape")
  tab.click("Finish your proposal")
  expect tab.value(role(:field, "Meaning")) == "sol"
  tab.click("Discard")
  expect lane(tab, "proposed").size == 5
}

test "picking a term draws it" {
  tab = open_tab("/")
  tab.click("Propose a sign")
  tab.type(role(:field, "Handshape"), "cup")
  tab.click(css(".term"))
  expect tab.value(role(:field, "Handshape")) == "Cup hand"
  expect tab.attribute(css("aside .picture [data-hand]"), "data-hand") == "curve"
}

test "a duplicate is spotted while it's typed, and can be confirmed instead" {
  tab = open_tab("/")
  tab.click("Propose a sign")
  describe(tab, ["Verde", "letter v", "chest", "arcs outward", "neutral"])
  expect tab.texts(css("aside .link, aside .badge"))
    == ["verde (NE)", "Likely duplicate", "verde (SE)", "Close variant"]
  tab.click("verde (NE)")
  tab.click("I sign it this way")
  tab.click("Close")
  expect chips(tab, "verde (NE, SE)") == ["Nordeste 1/2", "Sudeste 1/2"]
}

test "a sign in new words becomes a duplicate once the words are said to mean the same" {
  tab = open_tab("/")
  propose_sign(tab, ["chimarrão", "Hang loose", "Mouth", "Rises", "Pursed lips"])
  tab.click("Close")
  tab.visit("/?screen=compare")
  tab.click("Close variants (2)")
  tab.click("Same handshape, other words")
  tab.click("They're the same")
  expect tab.texts(role(:tab))[..2] == ["Likely duplicates (2)", "Close variants (1)"]
}

fn ticked(tab: BrowserTab) -> List<Region> { Region.all.filter(it => tab.is_checked(it.label)) }

test "choosing another proposer ticks their region, unless other regions were chosen" {
  tab = open_tab("/")
  tab.click("Propose a sign")
  tab.type("Proposed by", "Ingrid · Sul")
  expect ticked(tab) == [:sul]
  describe(tab, ["rio", "Flat hand", "Chest", "Waves", "Neutral"])
  for label in ["Add to the board", "Close"] { tab.click(label) }
  expect chips(tab, "rio (S)") == ["Sul 0/2"]
  expect needs(tab, "rio (S)") == ["Ask Vítor and Gabi"]
  for label in ["Propose a sign", "Norte"] { tab.click(label) }
  tab.type("Proposed by", "Kenji · Sudeste")
  expect ticked(tab) == [:norte, :sul]
}

test "a half-written proposal that someone else takes up goes to their region" {
  tab = open_tab("/")
  tab.click("Propose a sign")
  describe(tab, ["rio", "Flat hand", "", "", ""])
  tab.press("escape")
  tab.type("You are", "Ingrid · Sul")
  if each(false, true) { tab.reload() }
  tab.click("Finish your proposal")
  expect ticked(tab) == [:sul]
}

const proposers: List<(Str, Region)> = [
  ("Marina", :sudeste),
  ("Kenji", :sudeste),
  ("Ingrid", :sul),
  ("Iara", :norte),
]

test "whatever is ticked, and however the proposer changes, the regions follow the rule" {
  set_time_limit(120s)
  var rng = random.new(each(0..3)), current = 0, regions: List<Region> = [:sudeste]
  tab = open_tab("/")
  tab.click("Propose a sign")
  describe(tab, ["rio", "Flat hand", "", "", ""])
  for _ in 0..12 {
    wanted = Region.all.filter(it => rng.below(10) < if it == proposers[current].1 { 6 } else { 1 })
    for region in Region.all {
      if wanted.has(region) != regions.has(region) { tab.click(region.label) }
    }

    next = rng.below(proposers.size)
    (name, home) = proposers[next]
    if rng.below(2) == 0 {
      tab.type("Proposed by", "{name} · {home.label}")
    } else {
      // Whoever has the screen in between makes no difference.
      tab.press("escape")
      for who in ["Gabi · Sul", "{name} · {home.label}"] { tab.type("You are", who) }
      tab.click("Finish your proposal")
    }

    follows = next != current and (wanted.is_empty() or wanted == [proposers[current].1])
    regions = if follows { [home] } else { wanted }
    current = next
    expect ticked(tab) == regions
  }
}

test "two tabs that have the form open agree on its regions" {
  (first, second) = (open_tab("/"), open_tab("/"))
  for tab in [first, second] { tab.click("Propose a sign") }
  first.type("Proposed by", "Ingrid · Sul")
  expect ticked(first) == [:sul] and ticked(second) == [:sul]
  for label in ["Sudeste", "Sul"] { second.click(label) }
  second.type("Proposed by", "Iara · Norte")
  expect ticked(first) == [:sudeste] and ticked(second) == [:sudeste]
}
