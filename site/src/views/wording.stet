// Sentences that several views share.
import ../rules/card { CardId }
import ../rules/description { Description, form_parts }
import ../rules/people { PersonId, Region }
import ../rules/refusal { Refusal }
import ../rules/tally
import ../state

// Joins words as in "Ana, Bia or Caio".
pub fn listed(words: [Text], conjunction: Str = "and") -> Text {
  last = words.last() else return ""
  if words.size == 1 { return last }
  "{words[..words.size - 1].join(", ")} {conjunction} {last}"
}

pub fn names(people: [PersonId], conjunction: Str = "and") -> Text {
  listed(people.map(id => state.community.name_of(id)), conjunction: conjunction)
}

pub fn regions(list: [Region]) -> Text { listed(list.map(region => Text(region.label))) }

pub fn form(description: Description) -> Text {
  form_parts.map(part => Text(description.words(part))).join(" · ")
}

// Says why I can't move a card, and names the description if one holds it.
pub fn refused_move(refusal: Refusal, id: CardId) -> Text {
  if refusal == :held_elsewhere
      and state.me is some(me)
      and state.board.cards.get(id) is some(card)
      and state.board.holder(card, state.community.people[me].region) is some(alone) {
    proposer = state.community.name_of(alone.proposals[0].proposer)
    places = regions(tally.confirmed_regions(state.community, alone))
    return "{proposer}'s description, “{alone.description().meaning}”, is published and by itself is confirmed only in {places}, so you can't unpublish this card. It can be separated."
  }

  refusal.message
}

expect listed([]) == "" and listed(["Ana"]) == "Ana"
expect listed(["Ana", "Bia", "Caio"], conjunction: "or") == "Ana, Bia or Caio"
