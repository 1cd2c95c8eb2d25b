// Adding the work in another copy of the board to this one.
part of board

// What the editor decided in the preview. People and descriptions are named as the file names them.
pub data Choices {
  pairing: Pairing = Map(),
  unticked_cards: Set<Place> = Set(),
  unticked_answers: Set<FileAnswer> = Set(),
}

// What became of a file's work.
pub data Report {
  who: Pairing,
  homes: Homes,
  // The file's descriptions that weren't here, including any that were unticked.
  new_cards: List<Place>,
  newly_apart: List<(CardId, CardId)>,
  verdicts: List<Verdict>,
  notes: file_notes.Findings,
  new_words: List<NewWord>,
}

pub fn Board.bring_in(edit self, file: Board, choices: Choices) -> Report {
  if not contributors.clashes(@community, file.community).is_empty() { fail Refusal.other_region }
  var draft = @stand_in()
  pairing = contributors.pair_up(@community, file.community, choices.pairing)
  who = contributors.admit(edit draft.community, edit draft.next_id, file.community, pairing)

  var homes = descriptions.pair_off(@cards, file.cards, who, choices.unticked_cards)
  new_cards = descriptions.places(file.cards).filter(source => not homes.has(source))
  ticked = new_cards.filter(source => not choices.unticked_cards.has(source))
  descriptions.add_cards(edit draft.cards, edit draft.next_id, edit homes, file.cards, who, ticked)
  newly_apart = descriptions.newly_apart(@cards, file.cards, homes, file.kept_apart)
  draft.kept_apart += newly_apart

  verdicts = answers.judge(draft.cards, file.cards, who, homes, choices.unticked_answers)
  answers.add(edit draft.cards, who, homes, verdicts)
  notes = file_notes.find(draft.cards, file.cards, who, homes)
  file_notes.add(edit draft.cards, notes.added)

  new_words = draft.glossary.bring_in(file.glossary)
  self = Board.from_stand_in(draft) else panic("two sound boards made one that breaks a rule")
  Report { who, homes, new_cards, newly_apart, verdicts, notes, new_words }
}
