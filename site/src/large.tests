// A board of the size that a real community might reach.
import random
import test_tabs { css, open_tab }
import ./helpers { begin_join, counts, offer_file, saved, store_board, summary }
import ./rules/board { Board }
import ./rules/description { Description }
import ./rules/people { PersonId, Region }
import ./rules/pictures { Face, Hand, Motion, Spot }

const people_count = 40

fn large_board(card_count: Int = 400, word: Str = "sinal") -> Board {
  var board = Board(), rng = random.new(1)
  for n in 0..people_count { _ = board.add_person("Person {n}", Region.all[n % 5]) }
  for n in 0..card_count {
    description = Description {
      meaning: "{word} {n * 3 / 4}",
      handshape: Hand.all[rng.below(Hand.all.size)].label,
      location: Spot.all[rng.below(Spot.all.size)].label,
      movement: Motion.all[rng.below(Motion.all.size)].label,
      expression: Face.all[rng.below(2)].label,
      regions: [Region.all[n % 5]],
    }

    id = board.propose(PersonId(n % people_count + 1), description)

    // Every fourth card gets two confirmations from its own region, and the rest get one.
    for step in 1..=(if n % 4 == 0 { 2 } else { 1 }) {
      board.answer(PersonId((n + 5 * step) % people_count + 1), id, :confirms)
    }
  }

  board
}

test "a board of 400 cards opens, and takes an answer" with test_tabs {
  set_time_limit(180s)
  tab = open_tab("/")
  store_board(tab, large_board())
  tab.reload()
  expect counts(tab) == ["300", "100", "0", "0"]
  tab.click("Open sinal 3 (N)")
  tab.click("I sign it this way")
  tab.click("Close")
  expect counts(tab) == ["299", "101", "0", "0"]
}

// Gives every card a note, and one more confirmation from its own region.
fn worked_on(take board: Board) -> Board {
  for n, id in board.cards.keys() {
    person = PersonId((n + 15) % people_count + 1)
    board.answer(person, id, :confirms)
    board.add_note(person, id, "Seen in lesson {n}.", false)
  }

  board
}

test "a file of 2,000 cards comes into a board of 2,000" with test_tabs {
  set_time_limit(300s)
  tab = open_tab("/")
  tab.resize(390, 800)

  // Asking about layout moves the test to Chromium. The simulated browser is too slow for this
  // size.
  expect not tab.overflows_horizontally(css("html"))
  store_board(tab, large_board(card_count: 2000))
  tab.reload()
  offer_file(tab, saved(worked_on(large_board(card_count: 2000))))
  expect summary(tab) == "This adds 2,000 answers and 2,000 notes."
  tab.click(css("[data-topic=answers] li:nth-child(2) input"))
  tab.click("Bring it in")
  expect counts(tab) == ["1", "1999", "0", "0"]
}

// Person 5 confirmed all 50 of Person 0's cards, and each of those has one more confirmation.
test "two entries are joined on a board of 2,000 cards" with test_tabs {
  set_time_limit(300s)
  tab = open_tab("/?screen=people")
  tab.resize(390, 800)
  expect not tab.overflows_horizontally(css("html"))
  store_board(tab, large_board(card_count: 2000))
  tab.reload()
  begin_join(tab, "Person 5", "Person 0 · Norte")
  expect tab.has_text(css(".outcome"), "50 proposals and 50 answers will move")
  expect tab.has_text(css(".outcome .alert"), "sinal 210 (N) and 42 more.")
  tab.click("Join them")
  expect tab.texts(css("[data-region=N] dd")) == ["7 people", "50 signs confirmed, 350 waiting"]
}

test "a file of 2,000 cards from before a join has nothing new, and its board can be searched"
    with test_tabs {
  set_time_limit(300s)
  file = large_board(card_count: 2000)
  var here = copy file
  here.join_people(PersonId(6), PersonId(1))
  here.change_glossary(it => it.link(:meaning, "sinal 7", "abóbora"))
  tab = open_tab("/")
  tab.resize(390, 800)
  expect not tab.overflows_horizontally(css("html"))
  store_board(tab, here)
  tab.reload()
  tab.type("Search", "abob")
  expect tab.texts(css(".opener")) == ["sinal 7"]
  offer_file(tab, saved(file))
  expect summary(tab) == "Nothing in this file is new."
  expect tab.texts(css("[data-topic] .text")) == ["Person 5 is taken as Person 0"]
}
