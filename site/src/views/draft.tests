import random
import test_tabs { BrowserTab, open_tab, role }
import ../helpers { chips, describe, needs }
import ../rules/people { Region }

with test_tabs

test "a half-written proposal outlasts a reload" {
  tab = open_tab("/")
  tab.click("Propose a sign")
  describe(tab, ["sol", "Claw", "", "Rises", ""])
  tab.reload()
  tab.click("Finish your proposal")
  expect tab.value(role(:field, "Movement")) == "Rises"
}

fn ticked(tab: BrowserTab) -> List<Region> { Region.all.filter(it => tab.is_checked(it.label)) }

test "a draft with nothing typed opens with just your region, and any other keeps its ticks" {
  tab = open_tab("/")
  for label in ["Propose a sign", "Sudeste", "Norte"] { tab.click(label) }
  tab.press("escape")
  tab.click("Propose a sign")
  expect ticked(tab) == [:sudeste]
  describe(tab, ["rio", "", "", "", ""])
  for label in ["Sudeste", "Norte"] { tab.click(label) }
  tab.press("escape")
  tab.click("Finish your proposal")
  expect ticked(tab) == [:norte]
}

test "choosing another proposer ticks their region, unless other regions were chosen" {
  tab = open_tab("/")
  tab.click("Propose a sign")
  tab.type("Proposed by", "Ingrid · Sul")
  expect ticked(tab) == [:sul]
  describe(tab, ["rio", "Flat hand", "Chest", "Waves", "Neutral"])
  for label in ["Add to the board", "Close"] { tab.click(label) }
  expect chips(tab, "rio (S)") == ["Sul 0/2"]
  expect needs(tab, "rio (S)") == ["Ask Vítor and Gabi"]
  for label in ["Propose a sign", "Norte"] { tab.click(label) }
  tab.type("Proposed by", "Kenji · Sudeste")
  expect ticked(tab) == [:norte, :sul]
}

test "a half-written proposal that someone else takes up goes to their region" {
  tab = open_tab("/")
  tab.click("Propose a sign")
  describe(tab, ["rio", "Flat hand", "", "", ""])
  tab.press("escape")
  tab.type("You are", "Ingrid · Sul")
  if each(false, true) { tab.reload() }
  tab.click("Finish your proposal")
  expect ticked(tab) == [:sul]
}

const proposers: List<(Str, Region)> = [
  ("Marina", :sudeste),
  ("Kenji", :sudeste),
  ("Ingrid", :sul),
  ("Iara", :norte),
]

test "whatever is ticked, and however the proposer changes, the regions follow the rule" {
  set_time_limit(120s)
  var rng = random.new(each(0..3)), current = 0, regions: List<Region> = [:sudeste]
  tab = open_tab("/")
  tab.click("Propose a sign")
  describe(tab, ["rio", "Flat hand", "", "", ""])
  for _ in 0..12 {
    wanted = Region.all.filter(it => rng.below(10) < if it == proposers[current].1 { 6 } else { 1 })
    for region in Region.all {
      if wanted.has(region) != regions.has(region) { tab.click(region.label) }
    }

    next = rng.below(proposers.size)
    (name, home) = proposers[next]
    if rng.below(2) == 0 {
      tab.type("Proposed by", "{name} · {home.label}")
    } else {
      // Whoever has the screen in between makes no difference.
      tab.press("escape")
      for who in ["Gabi · Sul", "{name} · {home.label}"] { tab.type("You are", who) }
      tab.click("Finish your proposal")
    }

    follows = next != current and (wanted.is_empty() or wanted == [proposers[current].1])
    regions = if follows { [home] } else { wanted }
    current = next
    expect ticked(tab) == regions
  }
}

test "two tabs that have the form open agree on its regions" {
  (first, second) = (open_tab("/"), open_tab("/"))
  for tab in [first, second] { tab.click("Propose a sign") }
  first.type("Proposed by", "Ingrid · Sul")
  expect ticked(first) == [:sul] and ticked(second) == [:sul]
  for label in ["Sudeste", "Sul"] { second.click(label) }
  second.type("Proposed by", "Iara · Norte")
  expect ticked(first) == [:sudeste] and ticked(second) == [:sudeste]
}
