import test_tabs { css }
import ../example { named }
import ../helpers { begin_rename, join, open_board, refusal_of, saved }
import ./bringing_in { card_of, is_stored, previewing, say, with_otavio_renamed }

with test_tabs

test "a file that has someone in another region is refused, with their name" {
  (ours, theirs) = with_otavio_renamed()
  var here = copy ours, file = copy theirs
  _ = here.add_person("Paula", :sul)
  _ = file.add_person("Paula", :norte)
  tab = previewing(here, file)
  expect tab.texts(css(".clashes li")) == ["Paula is from Sul here, and from Norte in the file."]
  expect tab.texts(css("dialog button")) == ["Close"]
  tab.click("Close")
  expect is_stored(tab, here)
}

test "a file that could be refused in all three ways is given only the first that applies" {
  set_time_limit(60s)
  var here = example.board(), file = example.board()
  _ = here.add_person("Paula", :sul)
  here.join_people(named(here, "Raimundo"), named(here, "Iara"))
  _ = file.add_person("Paula", :norte)
  file.join_people(named(file, "Otávio"), named(file, "Bianca"))
  say(edit file, "Iara", "pequi", answer: :differs)
  say(edit file, "Raimundo", "pequi")
  tab = open_board(here, "people")
  expect refusal_of(tab, saved(file)) == ["Paula is from Sul here, and from Norte in the file."]
  begin_rename(tab, "Paula")
  tab.type("New name", "Paula Reis")
  tab.click("Save")
  expect refusal_of(tab, saved(file)) == ["Otávio and Bianca are one person in the file."]
  join(tab, "Otávio", "Bianca · Sudeste")
  expect refusal_of(tab, saved(file)) == [
    "Raimundo can't be taken as Iara, because of Jurema's pequi. One of these two uses a sign, and the other says that it isn't how they sign it.",
  ]
}

test "a refusal over a join says what to do, and fits a phone" {
  var before = example.board()
  going = before.add_person("Maria".repeat(12), :sul)
  var after = copy before
  after.join_people(going, named(after, "Iara"))
  before.answer(going, card_of(before, "pequi"), :confirms)
  (here, file, reason, advice) = each(
    (before, after, "Maria and Iara are one person in the file.", "Join them here first"),
    (after, before, "because of Jurema's pequi. These two are from different regions", "take back"),
  )
  tab = previewing(here, file)
  tab.resize(360, 640)
  for words in [reason, advice, "rename"] { expect tab.has_text(css(".findings"), words) }
  expect not tab.overflows_horizontally(css(".findings"))
  button = tab.bounding_box("Close")
  expect button.y + button.height <= 640.0
}
