// Puts a preview into words, as lists of lines.
import ../rules/board { Board }
import ../rules/card { Answer, CardId, NoteKind, Proposal }
import ../rules/glossary { Group }
import ../rules/incoming/answers { Fate, FileAnswer, Verdict }
import ../rules/incoming/descriptions { Place, proposal_at }
import ../rules/incoming/preview { Preview }
import ../rules/people { PersonId }
import ./wording

// What the editor can decide about a line.
pub type Choice = fixed | person(PersonId) | card(Place) | answer(FileAnswer)

pub data Line { text: Text, detail: Text, choice: Choice = :fixed }

pub table Topic | title: Str                   | about: Str {
  joined        | "Joined here"                | "Their work goes to the entry that they were joined to on this board."
  people        | "People"                     | "Pair anyone who is already here under another name."
  cards         | "New cards"                  | "Untick any that was withdrawn here. Its answers and notes go with it."
  answers       | "New answers"                | "Untick any that was taken back here."
  notes         | "New notes"                  | ""
  words         | "New glossary words"         | ""
  apart         | "Kept apart"                 | "The file has these as different signs."
  gains         | "Become confirmed"           | ""
  left_out      | "Answers left out"           | ""
  unpublished   | "Published only in the file" | "Publishing is decided here."
  questions     | "Questions that differ"      | "These stay as they are here."
  glossary      | "Where the glossary differs" | "Words that are here keep their groups, usual words and drawings."
}

pub fn lines(topic: Topic, here: Board, file: Board, seen: Preview) -> List<Line> {
  (after, report) = (seen.after, seen.report)
  match topic {
    :joined => report.matches.keys().filter_map(id => {
      :heir(heir) = report.matches[id] else return none
      Line {
        text: "{file.community.name_of(id)} is taken as {here.community.name_of(heir)}",
        detail: here.community.people[heir].region.label,
      }
    })
    :people => file.community.people
      .filter((id, _) => report.matches[id].is_open())
      .map((id, person) => {
        Line { text: person.name, detail: person.region.label, choice: :person(id) }
      })
    :cards => report.new_cards.map(source => card_line(file, seen, source))
    :answers => report.verdicts
      .filter(it => it.fate is :added | :unticked)
      .map(it => Line { ..answer_line(seen, it), choice: :answer(it.given) })
    :notes => report.notes.added.map(it => Line {
      text: "{after.community.name_of(it.note.author)} on {title(after, it.card)}",
      detail: "“{it.note.text}” ({kind_words(it.note.kind)})",
    })
    :words => report.new_words.map(it => {
      usual = after.glossary.usual_name(it.part, it.name)
      Line {
        text: it.name,
        detail: "{it.part.label}: {if usual == it.name { "a new term" } else { "another word for {usual}" }}",
      }
    })
    :apart => report.newly_apart.map(((first, second)) => Line {
      text: "{title(after, first)} and {title(after, second)}",
      detail: wording.form(after.cards[first].description()),
    })
    :gains => seen.gains.map(it => Line {
      text: "{title(after, it.card)}, in {wording.regions(it.regions)}",
      detail: outcome(after, it.card),
    })
    :left_out => report.verdicts.filter_map(it => {
      Line { ..answer_line(seen, it), detail: try reason(it.fate) }
    })
    :unpublished => seen.unpublished.map(home => Line {
      text: named(after, proposal_at(after.cards, home)),
      detail: outcome(after, home.card),
    })
    :questions => report.notes.mismatches.map(it => Line {
      text: "{after.community.name_of(it.here.note.author)} on {title(after, it.here.card)}",
      detail: "“{it.here.note.text}” is {kind_words(it.here.note.kind)} here, and {kind_words(it.in_file)} in the file.",
    })
    :glossary => here.glossary.differences(file.glossary).map(it => Line {
      text: "{it.part.label}: {it.in_file.names[0]}",
      detail: "The file has {term(it.in_file)}. This board has {it.here.map(term).join(", apart from ")}.",
    })
  }
}

fn named(board: Board, proposal: Proposal) -> Text {
  "{board.community.name_of(proposal.proposer)}'s {proposal.description.meaning}"
}

pub fn title(board: Board, id: CardId) -> Text { named(board, board.cards[id].proposals[0]) }

fn outcome(after: Board, id: CardId) -> Text {
  card = after.cards[id]
  "{wording.form(card.description())}. It will be in {after.stage(card).label}."
}

fn card_line(file: Board, seen: Preview, source: Place) -> Line {
  proposal = proposal_at(file.cards, source)
  proposer = seen.after.community.name_of(seen.report.who[proposal.proposer])
  var detail = if seen.report.homes.get(source) is some(home) {
    outcome(seen.after, home.card)
  } else {
    "{wording.form(proposal.description)}. It will be left out."
  }

  if file.cards[source.card].proposals.size > 1 { detail.add(" The file's merge is left out.") }
  Line { text: "{proposer}'s {proposal.description.meaning}", detail, choice: :card(source) }
}

fn answer_line(seen: Preview, verdict: Verdict) -> Line {
  proposal = proposal_at(seen.after.cards, verdict.home)
  name = seen.after.community.name_of(verdict.person)
  Line {
    text: "{name} {verb(verdict.given.answer)} {named(seen.after, proposal)}",
    detail: wording.form(proposal.description),
  }
}

table verb(answer: Answer) -> Str {
  :confirms => "confirms"
  :differs  => "says “Not this way” to"
}

table reason(fate: Fate) -> Text? {
  :added or :unticked => none
  :proposed_here      => "They proposed one of this card's descriptions."
  :answered_here      => "They've already given this card the opposite answer here."
  :contradicted       => "The file would give them both answers on one card."
}

table kind_words(kind: NoteKind) -> Str {
  :comment          => "a comment"
  :open_question    => "an open question"
  :settled_question => "a settled question"
}

fn term(group: Group) -> Text {
  others = if group.names.size > 1 { " (or {group.names[1..].join(", ")})" } else { "" }
  drawing = if group.picture is some(it) { ", drawn as {it.label()}" } else { "" }
  "“{group.names[0]}”{others}{drawing}"
}

// Counts what accepting would add, or returns none if that's nothing.
pub fn additions(here: Board, seen: Preview) -> Text? {
  counts: List<(Int, Str, Str)> = [
    (seen.after.community.people.size - here.community.people.size, "person", "people"),
    (seen.after.cards.size - here.cards.size, "card", "cards"),
    (seen.report.verdicts.count(it => it.fate == :added), "answer", "answers"),
    (seen.report.notes.added.size, "note", "notes"),
    (seen.report.new_words.size, "glossary word", "glossary words"),
  ]

  added = counts.filter(it => it.0 > 0).map(it => it.0.with_noun(it.1, it.2))
  if added.is_empty() { none } else { wording.listed(added) }
}

pub fn summary(here: Board, seen: Preview) -> Text {
  if additions(here, seen) is some(added) { return "This adds {added}." }
  if seen.report.new_cards.is_empty() and not seen.report.verdicts.any(it => it.fate == :unticked) {
    return "Nothing in this file is new."
  }

  "Nothing that's new in this file is ticked."
}
