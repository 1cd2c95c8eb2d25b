// Why the board turned a change down. A change that's refused leaves the board as it was.
pub table Refusal    | message: Str {
  unknown_person     | "Choose who you are first."
  unknown_card       | "That card is no longer on the board."
  blank_name         | "Type a name."
  name_taken         | "Someone has that name already. If this is another person, add a surname."
  person_involved    | "Someone who has proposed, answered or commented stays on the list."
  not_two_entries    | "A join needs two different entries that are both still on the list."
  answered_elsewhere | "These two are from different regions, and an answer counts only for the region that it was given in."
  opposite_answers   | "One of these two uses a sign, and the other says that it isn't how they sign it."
  incomplete         | "Describe all four parts, give a meaning and tick a region."
  own_proposal       | "You proposed this sign, so others have to confirm it."
  not_proposer       | "Only the person who proposed a card can change it."
  locked             | "Others have confirmed this description. Propose a variant instead."
  not_duplicates     | "Only cards with the same meaning and the same four parts can be merged."
  kept_apart         | "These two were kept apart as different signs."
  told_apart         | "Someone uses one of these and says the other isn't how they sign it."
  loses_region       | "A region would lose its confirmation, since a proposer can't count. Get one more there first."
  would_publish      | "Only one of these has been published, and a merge would publish the other. Settle the open questions on both first."
  not_merged         | "That description isn't a merged one."
  holds_merge        | "A merged card depends on these words meaning the same. Separate that card first."
  different_drawings | "Those terms have different drawings, so they name different things."
  blank_note         | "Write something first."
  unknown_note       | "That question is no longer on the card."
  not_asker          | "Only whoever asked, or a contributor who didn't propose this sign, can settle that question."
  not_confirmed      | "No region has confirmed this sign yet."
  still_confirmed    | "A sign stays confirmed for as long as a region stands behind it."
  no_discussion      | "Add a note to the discussion first."
  not_discussed      | "A sign has to be discussed before it's published."
  open_question      | "Settle the open questions first."
  has_duplicate      | "This has a likely duplicate. Merge the two, or keep them apart."
  not_local          | "Only someone from a region that confirmed this sign can unpublish it."
  other_region       | "This file can't be brought in, since it has someone in another region than this board does."
  joined_in_file     | "This file can't be brought in, since it has joined two entries that are both still listed here."
  unjoinable_file    | "This file can't be brought in, since a join that was made here would be refused in it."
  board_changed      | "Another tab has changed the board, so nothing was brought in. Look over the preview again."
  held_elsewhere     | "This card has a published description that only other regions confirm. It can be separated."
}
