// Runs long sessions, with every kind of change to a card, on the board and on a plain model that's
// written from README.md. Short ones, as in model.tests, seldom get as far as publishing anything.
import json
import random
import ./board { Board, Stage }
import ./card { Answer, CardId }
import ./description { Description }
import ./dictionary
import ./fixtures { mother, pick, six_people }
import ./join_preview
import ./overview
import ./people { PersonId, Region }
import ./refusal { Refusal }

const steps_in_a_session = 300
const most_descriptions = 5
const everyone: List<Int> = [1, 2, 3, 4, 5, 6]

type Place = nose | chin

data Wording {
  proposer: Int,
  is_shouted: Bool = false,
  answers: Map<Int, Answer> = Map(),
  reached: Stage = :confirmed,
}

type Kind = comment | open | settled

// Each note has a number, which is its text.
data Remark { number: Int, author: Int, kind: Kind }

data Sign { id: CardId, place: Place, wordings: List<Wording>, notes: List<Remark> = [] }

fn region_of(who: Int) -> Region {
  if who <= 3 { :sul } else { :norte }
}

// A sign that's typed in capitals has other words, but reads alike.
fn described(place: Place, is_shouted: Bool = false) -> Description {
  Description {
    ..mother,
    location: if is_shouted { place.name.upper_ascii() } else { Text(place.name) },
  }
}

fn Sign.proposed(self, who: Int) -> Bool { @wordings.any(it => it.proposer == who) }

fn Sign.said(self, who: Int, answer: Answer) -> Bool {
  @wordings.any(it => it.answers.get(who) == answer)
}

fn Sign.uses(self, who: Int) -> Bool { @proposed(who) or @said(who, :confirms) }

fn Sign.count(self, region: Region) -> Int {
  everyone.count(who => region_of(who) == region and @said(who, :confirms) and not @proposed(who))
}

fn Sign.has_question(self) -> Bool { @notes.any(it => it.kind == :open) }

// This is true of a sign that's on hold from Published too.
fn Sign.was_published(self) -> Bool { @wordings.any(it => it.reached == :published) }

fn Sign.is_free_for(self, who: Int) -> Bool {
  @wordings.size == 1
    and @proposed(who)
    and not everyone.any(other => other != who and @said(other, :confirms))
}

data Session {
  board: Board,
  listed: List<Int> = everyone,
  signs: List<Sign> = [],
  apart: Set<(CardId, CardId)> = Set(),
  required: Int = 1,
  notes_written: Int = 0,
}

fn Session.regions(self, sign: Sign) -> List<Region> {
  Region.all.filter(region => sign.count(region) >= @required)
}

fn Session.stage(self, sign: Sign) -> Stage {
  if @regions(sign).is_empty() { return :proposed }
  Stage.all.last_where(stage => sign.wordings.any(it => it.reached == stage)) else :confirmed
}

// Whether a card has a published description that only other regions than this one confirm.
fn Session.is_held_from(self, sign: Sign, region: Region) -> Bool {
  sign.wordings.any(wording => {
    regions = @regions(Sign { ..sign, wordings: [wording] })
    wording.reached == :published and not regions.is_empty() and not regions.has(region)
  })
}

// Every proposal here names Sul.
fn Session.needs(self, sign: Sign, who: Int) -> Bool {
  count = sign.count(region_of(who))
  (count > 0 or region_of(who) == :sul)
    and count < @required
    and not (sign.uses(who) or sign.said(who, :differs))
}

// Makes a change on the board, which has to accept it just if it's fair.
fn Session.accepts(edit self, is_fair: Bool, change: fn(edit Board) fails Refusal) -> Bool {
  change(edit @board) catch _ {
    expect not is_fair
    return false
  }

  expect is_fair
  true
}

fn Session.propose(edit self, who: Int, place: Place) {
  id = @board.propose(PersonId(who), described(place))
  @signs.push(Sign { id, place, wordings: [Wording { proposer: who }] })
}

fn Session.answer(edit self, who: Int, at: Int, answer: Answer?) {
  sign = copy @signs[at]
  if not @accepts(not sign.proposed(who), it => it.answer(PersonId(who), sign.id, answer)) {
    return
  }

  if answer is some(given) and sign.said(who, given) { return }
  for edit wording in @signs[at].wordings { _ = wording.answers.swap_remove(who) }
  own = sign.wordings.find_where(it => region_of(it.proposer) == region_of(who)) else 0
  if answer is some(given) { @signs[at].wordings[own].answers[who] = given }
}

fn Session.correct(edit self, who: Int, at: Int, place: Place, is_shouted: Bool) {
  sign = copy @signs[at]
  shown = sign.wordings[0]
  is_reworded = place != sign.place or is_shouted != shown.is_shouted
  is_fair = shown.proposer == who and (not is_reworded or sign.is_free_for(who))
  description = described(place, is_shouted: is_shouted)
  if @accepts(is_fair, it => it.correct(PersonId(who), sign.id, description)) and is_reworded {
    var wording = Wording { proposer: who, is_shouted }
    if place == sign.place { wording.answers = shown.answers }
    _ = wording.answers.swap_remove(who)
    @signs[at] = Sign { ..sign, place, wordings: [wording] }
  }
}

fn Session.withdraw(edit self, who: Int, at: Int) {
  sign = copy @signs[at]
  if @accepts(sign.is_free_for(who), it => it.withdraw(PersonId(who), sign.id)) {
    _ = @signs.remove(at)
  }
}

fn Session.add_note(edit self, who: Int, at: Int, is_question: Bool) {
  @notes_written += 1
  @board.add_note(PersonId(who), @signs[at].id, "{@notes_written}", is_question)
  kind: Kind = if is_question { :open } else { :comment }
  @signs[at].notes.push(Remark { number: @notes_written, author: who, kind })
}

fn Session.settle(edit self, who: Int, at: Int) {
  sign = copy @signs[at]
  position = sign.notes.find_where(it => it.kind == :open) else 0
  is_fair = sign.has_question() and (sign.notes[position].author == who or not sign.proposed(who))
  if @accepts(is_fair, it => it.settle_question(PersonId(who), sign.id, position)) {
    @signs[at].notes[position].kind = :settled
  }
}

fn Session.move(edit self, who: Int, at: Int, to: Stage) {
  sign = copy @signs[at]
  from = @stage(sign)
  has_twin = @signs.any(
    it => it.id != sign.id and it.place == sign.place and not @apart.has((it.id, sign.id))
  )
  is_fair = from == to or match (from, to) {
    (:confirmed, :discussed) => not sign.notes.is_empty()
    (:discussed, :confirmed) => true
    (:discussed, :published) => not sign.has_question() and not has_twin
    (:published, :confirmed | :discussed) => {
      @regions(sign).has(region_of(who)) and not @is_held_from(sign, region_of(who))
    }
    else => false
  }

  if not @accepts(is_fair, it => it.move(PersonId(who), sign.id, to)) or from == to { return }
  for edit wording in @signs[at].wordings {
    if Int(to) > Int(from) or Int(wording.reached) > Int(to) { wording.reached = to }
  }
}

fn Session.note_apart(edit self, first: CardId, second: CardId, is_apart: Bool) {
  for pair in [(first, second), (second, first)] {
    if is_apart { @apart.add(pair) } else { @apart.swap_remove(pair) }
  }
}

fn Session.set_apart(edit self, at: Int, other: Int, is_apart: Bool) {
  if at == other { return }
  @board.set_apart(@signs[at].id, @signs[other].id, is_apart)
  @note_apart(@signs[at].id, @signs[other].id, is_apart)
}

fn Session.pass_on_apart(edit self, from: CardId, to: CardId) {
  for id in @signs.map(it => it.id) {
    if @apart.has((from, id)) { @note_apart(to, id, true) }
  }
}

fn Session.merge(edit self, at: Int, other: Int) {
  (kept, folded) = (copy @signs[at], copy @signs[other])
  merged = Sign {
    ..kept,
    wordings: kept.wordings + folded.wordings,
    notes: kept.notes + folded.notes.filter(it => not kept.notes.has(it)),
  }

  is_fair = at != other
    and kept.place == folded.place
    and not @apart.has((kept.id, folded.id))
    and not everyone.any(
      who => kept.uses(who) and folded.said(who, :differs)
        or folded.uses(who) and kept.said(who, :differs)
    )
    and (@regions(kept) + @regions(folded)).all(region => @regions(merged).has(region))
    and (kept.was_published() == folded.was_published()
      or not (kept.has_question() or folded.has_question()))
  if not @accepts(is_fair, it => it.merge(kept.id, folded.id)) { return }
  @pass_on_apart(folded.id, kept.id)
  @signs[at] = merged
  _ = @signs.remove(other)
}

fn Session.separate(edit self, at: Int, position: Int) {
  sign = copy @signs[at]
  if not @accepts(1 <= position < sign.wordings.size, it => {
    _ = it.separate(sign.id, position)
  }) {
    return
  }

  id = @board.cards.keys().last() else panic("a separation adds a card")
  @pass_on_apart(sign.id, id)
  @note_apart(sign.id, id, true)
  wording = @signs[at].wordings.remove(position)
  @signs.push(Sign { ..sign, id, wordings: [wording] })
}

fn Session.join(edit self, going: Int, staying: Int) {
  has_answered =
    @signs.any(sign => sign.wordings.any(it => it.proposer != going and it.answers.has(going)))
  is_fair = going != staying
    and (region_of(going) == region_of(staying) or not has_answered)
    and not @signs.any(
      it => (it.uses(going) or it.uses(staying))
        and (it.said(going, :differs) or it.said(staying, :differs))
    )
  (before, foreseen) = (copy @signs, join_preview.of(@board, PersonId(going), PersonId(staying)))
  expect (foreseen is not none) == is_fair
  if not @accepts(is_fair, it => it.join_people(PersonId(going), PersonId(staying))) { return }
  @listed.retain(who => who != going)
  for edit sign in @signs {
    for edit wording in sign.wordings {
      if wording.proposer == going { wording.proposer = staying }
      if wording.answers.swap_remove(going) is some(answer) { wording.answers[staying] = answer }
    }

    for edit note in sign.notes {
      if note.author == going { note.author = staying }
    }
  }

  preview = foreseen else panic("a fair join has a preview")
  for at, was in before {
    now = @signs[at]
    expect preview.recounted.has(was.id) == Region.all.any(it => was.count(it) != now.count(it))
    expect preview.unconfirmed.has(was.id) == (@regions(was) != @regions(now))
  }
}

fn Session.anyone(self, edit rng: random.Rng) -> Int { pick(edit rng, @listed) }

fn Session.take_step(edit self, edit rng: random.Rng) {
  (who, place) = (@anyone(edit rng), Place.all[rng.below(5) / 4])
  if @signs.sum(it => it.wordings.size) < most_descriptions { return @propose(who, place) }
  (at, other) = (rng.below(@signs.size), rng.below(@signs.size))
  match rng.below(30) {
    0..=3 => @answer(who, at, :confirms)
    4 => @answer(who, at, :differs)
    5..=7 => @answer(who, at, none)
    8 => @correct(who, at, place, rng.below(2) == 0)
    9 => @withdraw(who, at)
    10 => @add_note(who, at, rng.below(2) == 0)
    11..=12 => @settle(who, at)
    13..=18 => @move(who, at, Stage.all[min(rng.below(6), 3)])
    19..=22 => @set_apart(at, other, rng.below(2) == 0)
    23..=25 => @merge(at, other)
    26..=27 => @separate(at, rng.below(3))
    28 => {
      required = if rng.below(3) == 0 { 2 } else { 1 }
      @board.set_required(required)
      @required = required
    }
    else => @board = json.decode<Board>(json.encode(@board))
  }
}

fn Session.compare(self) {
  summaries = overview.summaries(@board, [])
  expect summaries.size == @signs.size
  expect @board.community.people.keys().map(id => Int(id)) == @listed
  for sign in @signs {
    summary = summaries.first_where(it => it.id == sign.id) else panic("a card is missing")
    expect (summary.stage, summary.confirmed_in) == (@stage(sign), @regions(sign))
    expect summary.awaited.map(id => Int(id)).sorted() == @listed.filter(who => @needs(sign, who))
    expect summary.card.notes.map(it => (it.text, Int(it.author), Int(it.kind)))
      == sign.notes.map(it => ("{it.number}", it.author, Int(it.kind)))
    expect summary.card.proposals.map(it => Int(it.proposer))
      == sign.wordings.map(it => it.proposer)
    for who in everyone {
      expect summary.card.was_confirmed_by(PersonId(who)) == sign.said(who, :confirms)
      expect summary.card.differs_for(PersonId(who)) == sign.said(who, :differs)
      for at, proposal in summary.card.proposals {
        given = sign.wordings[at].answers.get(who)
        expect proposal.confirmed_by.has(PersonId(who)) == (given == :confirms)
        expect proposal.differs_for.has(PersonId(who)) == (given == :differs)
      }
    }
  }

  published = @signs.filter(it => @stage(it) == :published)
  for region in [Region.norte, :sul] {
    // Every sign here has one meaning, so a region has all the variants or none.
    has_one = published.any(it => @regions(it).has(region))
    listed = dictionary.entries(@board.glossary, summaries, region).flat_map(it => it.variants)
    expect listed.map(it => Int(it.id)).sorted()
      == published.filter(_ => has_one).map(it => Int(it.id)).sorted()
  }
}

test "a long session goes as the model says" {
  set_time_limit(120s)
  var session = Session { board: six_people() }, rng = random.new(each(0..100))
  session.board.set_required(1)
  for _ in 0..steps_in_a_session {
    session.take_step(edit rng)
    session.compare()
  }
}

// The joins are made on copies, so that the session doesn't run out of people.
test "a session goes on as the model says after any join" {
  set_time_limit(120s)
  var session = Session { board: six_people() }, rng = random.new(each(0..40))
  session.board.set_required(1)
  for _ in 0..20 {
    for _ in 0..10 { session.take_step(edit rng) }
    var joined = copy session
    for step in 0..20 {
      if step % 5 == 0 {
        (going, staying) = (joined.anyone(edit rng), joined.anyone(edit rng))
        joined.join(going, staying)
      } else {
        joined.take_step(edit rng)
      }

      joined.compare()
    }
  }
}
