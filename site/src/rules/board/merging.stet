// Merging duplicates, keeping signs apart, and the glossary that decides which are which.
part of board

pub fn Board.are_kept_apart(self, first: CardId, second: CardId) -> Bool {
  @kept_apart.has((first, second)) or @kept_apart.has((second, first))
}

pub fn Board.signature(self, card: Card) -> likeness.Signature {
  likeness.signature(@glossary, card.description())
}

// Says why two cards can't be merged, or returns none if they can.
pub fn Board.merge_obstacle(self, kept: Card, folded: Card) -> Refusal? {
  // They can be just when they read alike, nobody has told them apart, no region would lose, and
  // neither would be published with a question open.
  claim (result is none)
    == (kept.id != folded.id
      and @signature(kept) == @signature(folded)
      and not @are_kept_apart(kept.id, folded.id)
      and (every person, _ in @community.people {
        not (kept.is_used_by(person) and folded.differs_for(person))
          and not (folded.is_used_by(person) and kept.differs_for(person))
      })
      and (every region: Region {
        if tally.is_confirmed_in(@community, kept, region)
            or tally.is_confirmed_in(@community, folded, region) {
          tally.is_confirmed_in(@community, kept.merged_with(folded), region)
        }
      })
      and ((kept.progress() == :published) == (folded.progress() == :published)
        or (kept.open_questions() == 0 and folded.open_questions() == 0)))

  if kept.id == folded.id or @signature(kept) != @signature(folded) { return :not_duplicates }
  if @are_kept_apart(kept.id, folded.id) { return :kept_apart }
  if @community.people.any((id, _) => tells_apart(id, kept, folded)) { return :told_apart }
  merged = kept.merged_with(folded)
  if loses_region(@community, kept, merged) or loses_region(@community, folded, merged) {
    return :loses_region
  }

  would_publish = (kept.progress() == :published) != (folded.progress() == :published)
  if would_publish and kept.open_questions() + folded.open_questions() > 0 { return :would_publish }
  none
}

// Someone who uses one sign and not the other knows of a difference that the words have missed.
fn tells_apart(person: PersonId, first: Card, second: Card) -> Bool {
  (first.is_used_by(person) and second.differs_for(person))
    or (second.is_used_by(person) and first.differs_for(person))
}

fn loses_region(community: Community, before: Card, after: Card) -> Bool {
  tally.confirmed_regions(community, before)
    .any(region => not tally.is_confirmed_in(community, after, region))
}

pub fn Board.merge(edit self, kept: CardId, folded: CardId) {
  claim every id, card in old @cards { id == kept or id == folded or @cards.get(id) == card }
  claim if succeeds {
    not @cards.has(folded) and @cards[kept] == (old @cards[kept]).merged_with(old @cards[folded])
  }

  // Every description is kept as it was, with its own answers and progress.
  claim if succeeds {
    @cards[kept].proposals == old @cards[kept].proposals + old @cards[folded].proposals
  }

  claim succeeds
    == (old @cards.get(kept) is some(first)
      and old @cards.get(folded) is some(second)
      and (old self).merge_obstacle(first, second) is none)

  // What was kept apart from either card is kept apart from the merged one.
  claim every other, _ in @cards {
    if succeeds
        and ((old self).are_kept_apart(kept, other) or (old self).are_kept_apart(folded, other)) {
      @are_kept_apart(kept, other)
    }
  }

  // A card that hadn't been published doesn't become part of one that has, with a question open.
  claim every id, card in old @cards {
    if succeeds
        and (id == kept or id == folded)
        and card.progress() != :published
        and @cards[kept].progress() == :published {
      every note in @cards[kept].notes { note.kind != :open_question }
    }
  }

  // No region ever loses a confirmed sign to a merge.
  claim every id, card in old @cards {
    every region: Region {
      if succeeds
          and (id == kept or id == folded)
          and tally.is_confirmed_in(old @community, card, region) {
        tally.is_confirmed_in(@community, @cards[kept], region)
      }
    }
  }

  if @merge_obstacle(@card(kept), @card(folded)) is some(refusal) { fail refusal }
  proof duplicates_make_one_sign(@glossary, @cards[kept], @cards[folded])
  proof merging_names_no_stranger(@community, @cards[kept], @cards[folded])
  proof merging_adds_no_stage_or_question(@cards[kept], @cards[folded])
  @cards[kept] = @card(kept).merged_with(@card(folded))
  @cards.retain((id, _) => id != folded)
  proof merging_only_carries(old @cards, @cards, kept, folded)
  @kept_apart = @kept_apart.map(((first, second)) => {
    (if first == folded { kept } else { first }, if second == folded { kept } else { second })
  })
}

// The prover finds these four quickly only when they're away from the rest of a merge's claims.
proof fn duplicates_make_one_sign(glossary: Glossary, kept: Card, folded: Card) {
  spec signature = likeness.signature(glossary, kept.proposals[0].description)

  require every it in kept.proposals { likeness.signature(glossary, it.description) == signature }
  require every it in folded.proposals { likeness.signature(glossary, it.description) == signature }

  claim every it in kept.proposals + folded.proposals {
    likeness.signature(glossary, it.description) == signature
  }
}

proof fn merging_names_no_stranger(community: Community, kept: Card, folded: Card) {
  require names_only_members(community, kept) and names_only_members(community, folded)
  claim names_only_members(community, kept.merged_with(folded))
}

proof fn merging_adds_no_stage_or_question(kept: Card, folded: Card) {
  spec merged = kept.merged_with(folded)

  claim (merged.progress() == :published)
    == (kept.progress() == :published or folded.progress() == :published)
  claim if kept.open_questions() == 0 and folded.open_questions() == 0 {
    every note in merged.notes { note.kind != :open_question }
  }
}

proof fn merging_only_carries(
  before: Map<CardId, Card>,
  after: Map<CardId, Card>,
  kept: CardId,
  folded: CardId,
) {
  require before.has(kept) and before.has(folded) and after.has(kept) and not after.has(folded)
  require after[kept].proposals == before[kept].proposals + before[folded].proposals
  require every id: CardId {
    id == kept or id == folded or after.get(id) == before.get(id)
  }

  claim keeps_descriptions(before, after)
  claim invents_no_confirmation(before, after)
  claim invents_no_progress(before, after)
}

// Takes a merged proposal off a card, and gives it one of its own, with its own answers and
// progress.
pub fn Board.separate(edit self, id: CardId, position: Int) -> CardId {
  claim keeps_others(old @cards, @cards, id)
  claim succeeds == (old @cards.get(id) is some(card) and 1 <= position < card.proposals.size)
  claim if succeeds {
    not (old @cards).has(result)
      and (every it, _ in @cards { it == result or (old @cards).has(it) })
  }

  // The descriptions are shared out as they are, so no answer or stage is lost or invented. Both
  // cards have the whole discussion.
  claim if old @cards.get(id) is some(card) and succeeds {
    @cards[result].proposals == [card.proposals[position]]
      and @cards[id].proposals == card.proposals[..position] + card.proposals[position + 1..]
      and @cards[result].notes == card.notes
      and @cards[id].notes == card.notes
  }

  // Either description may be the one that the editors told from a third card.
  claim every other, _ in old @cards {
    if succeeds and (other == id or (old self).are_kept_apart(id, other)) {
      @are_kept_apart(result, other)
    }
  }

  var card = copy @card(id)
  if not (1 <= position < card.proposals.size) { fail Refusal.not_merged }
  new_id = CardId(@next_id)
  alone = Card { id: new_id, proposals: [card.proposals.remove(position)], notes: card.notes }
  apart_from = @cards.keys().filter(other => other == id or @are_kept_apart(id, other))
  @cards[new_id] = alone
  @cards[id] = card
  @next_id += 1
  @kept_apart += apart_from.map(other => (other, new_id))
  new_id
}

pub fn Board.set_apart(edit self, first: CardId, second: CardId, is_apart: Bool) {
  claim if succeeds { @are_kept_apart(first, second) == is_apart }
  claim every pair: (CardId, CardId) {
    if pair != (first, second) and pair != (second, first) {
      @kept_apart.has(pair) == (old @kept_apart).has(pair)
    }
  }

  if not (@cards.has(first) and @cards.has(second)) { fail Refusal.unknown_card }
  @kept_apart.retain(pair => pair != (first, second) and pair != (second, first))
  if is_apart { @kept_apart.push((first, second)) }
}

pub fn Board.change_glossary(edit self, change: fn(edit Glossary) fails Refusal) {
  var changed = copy @glossary
  change(edit changed)
  if not @cards.all((_, card) => is_one_sign(changed, card)) { fail Refusal.holds_merge }
  @glossary = changed
}
