// The page remembers who you are by an id, as it does what you've typed on a card. Undo and other
// boards mustn't hand those to another person or another card.
import random
import test_tabs { BrowserTab, css, open_tab }
import ./helpers {
  add_contributor, join, open_as_newcomer, propose_sign, standing, toast, who_you_are,
}
import ./rules/fixtures { ana, bia, caio, joined, pick, six_people }

with test_tabs

test "undoing back to an earlier board doesn't make you one of its people" {
  tab = open_tab("/")
  tab.click("Start your own board")
  tab.click("Start empty")
  add_contributor(tab, "Ana", "Norte")
  for _ in 0..2 { tab.click("Undo") }
  tab.click("Board")
  tab.click("Open desculpa (SE)")
  tab.click("I sign it this way")
  expect standing(tab, "SE")[..2] == ["1 of 2", "Confirmed by Bianca."]
  expect toast(tab, "Choose who you are first.")
}

test "adding a colleague doesn't make you that colleague" {
  tab = open_tab("/?screen=people")
  add_contributor(tab, "Cora", "Sul")
  tab.type("You are", "Cora · Sul")
  tab.click("Undo")
  add_contributor(tab, "Dora", "Norte")
  expect who_you_are(tab) is none
}

type Step = join | add_colleague | propose | undo | redo | start_empty | load_example

// Every name and meaning is used once, so each says whose it is, whatever its id.
data Visit { tab: BrowserTab, chosen: Text = "Marina · Sudeste", count: Int = 0 }

fn Visit.take_step(edit self, step: Step) {
  @count += 1
  match step {
    :join | :add_colleague => {
      @tab.click("People")
      is_first = @tab.is_visible("Nobody yet. Add yourself first.")
      add_contributor(@tab, "Person {@count}", "Sul")
      if step == :join { @tab.type("You are", "Person {@count} · Sul") }
      if step == :join or is_first {
        @chosen = "Person {@count} · Sul"
        expect who_you_are(@tab) == @chosen
      }
    }
    :propose => if who_you_are(@tab) is not none {
      @tab.click("Board")
      propose_sign(@tab, ["sinal {@count}", "Claw", "Chin", "Rises", "Smile"])
      expect @tab.value("Your note") == ""
      @tab.type("Your note", "About sinal {@count}")
      @tab.click("Close")
    }
    :undo => if @tab.is_enabled("Undo") { @tab.click("Undo") }
    :redo => if @tab.is_enabled("Redo") { @tab.click("Redo") }
    :start_empty => for label in ["Board file", "Start an empty board", "Start empty"] {
      @tab.click(label)
    }
    :load_example => {
      for label in ["Board file", "Load the example", "Load it"] { @tab.click(label) }
      @chosen = "Marina · Sudeste"
      expect who_you_are(@tab) == @chosen
    }
  }
}

test "whatever is undone or replaced, you're who you chose or nobody, and a new card has no note" {
  set_time_limit(120s)
  var visit = Visit { tab: open_tab("/") }, rng = random.new(each(0..4))
  steps = Step.all[..] + [Step.join, :propose, :undo, :undo, :undo]
  for _ in 0..30 {
    visit.take_step(pick(edit rng, steps))
    if who_you_are(visit.tab) is some(name) { expect name == visit.chosen }
  }
}

test "Undo gives you back the entry that you were, and Redo takes you along again" {
  tab = open_as_newcomer("Lu", "Nordeste")
  join(tab, "Lu", "Luzia · Nordeste")
  tab.click("Need fewer")
  join(tab, "Luzia", "Dandara · Nordeste")
  for (button, name) in [
    ("Undo", "Luzia"), ("Undo", "Luzia"), ("Undo", "Lu"), ("Redo", "Luzia"), ("Redo", "Luzia"),
    ("Redo", "Dandara"),
  ] {
    tab.click(button)
    expect who_you_are(tab) == "{name} · Nordeste"
  }
}

test "if you chose the entry that stays, undoing a join leaves you as you are" {
  tab = open_as_newcomer("Lu", "Nordeste")
  join(tab, "Lu", "Luzia · Nordeste")
  for name in ["Dandara", "Luzia"] { tab.type("You are", "{name} · Nordeste") }
  tab.click("Undo")
  expect who_you_are(tab) == "Luzia · Nordeste"
  join(tab, "Lu", "Luzia · Nordeste")
  tab.click("Undo")
  expect who_you_are(tab) == "Luzia · Nordeste"
  tab.type("You are", "Lu · Nordeste")
  tab.click("Redo")
  expect who_you_are(tab) == "Luzia · Nordeste"
}

test "a join that's been undone isn't followed when the entry is removed" {
  tab = open_as_newcomer("Lu", "Nordeste")
  join(tab, "Lu", "Luzia · Nordeste")
  for label in ["Undo", "Change Lu", "Remove", "Undo", "Redo"] { tab.click(label) }
  expect who_you_are(tab) is none
}

test "a step is taken for a join just if it was one, and not for a board that's opened" {
  before = Workspace { board: six_people() }
  var after = copy before
  after.board.remove_person(caio)
  after.board.rename_person(ana, "Aninha")
  expect join_between(before, after) is none
  after = Workspace { board: joined(six_people(), ana, bia) }
  expect join_between(before, after) == Join { going: ana, staying: bia }
  expect join_between(before, Workspace { ..after, copy_id: "another" }) is none
  again = Workspace { board: joined(after.board, bia, caio) }
  expect join_between(after, again) == Join { going: bia, staying: caio }
}
