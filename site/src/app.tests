import test_tabs { css, open_tab }
import ./helpers { who_you_are }

with test_tabs

test "README.md's example takes desculpa into the dictionary for Sudeste, and not for Sul" {
  tab = open_tab("/")
  expect who_you_are(tab) == "Marina · Sudeste"
  for label in ["Open desculpa (SE)", "I sign it this way"] { tab.click(label) }
  tab.type("Your note", "Same in Campinas.")
  for label in ["Add note", "Mark as discussed", "Publish", "Close", "Dictionary"] {
    tab.click(label)
  }

  tab.type("Region", "Sudeste")
  expect tab.texts(css(".entry h2")) == ["aprender", "desculpa", "mãe"]
  tab.type("Region", "Sul")
  expect tab.texts(css(".entry h2")) == ["aprender", "mãe"]
}

test "every screen fits the window, and the top bar keeps its buttons" {
  set_time_limit(120s)
  width = each(360, 700, 800, 1040, 1200)
  tab = open_tab("/")
  tab.resize(width, 800)
  for screen in Screen.all {
    tab.visit("/?screen={screen.name}")
    expect not tab.overflows_horizontally(css("html"))
    button = tab.bounding_box("Board file")
    expect button.x + button.width <= F64(width)
  }
}

test "no run of random clicks and keys breaks the page" {
  set_time_limit(120s)
  name = each("board", "compare", "people", "glossary")
  open_tab("/?screen={name}").run_random_steps(60)
}
