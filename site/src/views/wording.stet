// Sentences that several views share.
import ../rules/description { Description, form_parts }
import ../rules/people { PersonId, Region }
import ../state

// Joins words as in "Ana, Bia or Caio".
pub fn listed(words: [Text], conjunction: Str = "and") -> Text {
  last = words.last() else return ""
  if words.size == 1 { return last }
  "{words[..words.size - 1].join(", ")} {conjunction} {last}"
}

pub fn names(people: [PersonId], conjunction: Str = "and") -> Text {
  listed(people.map(id => state.community.name_of(id)), conjunction: conjunction)
}

pub fn regions(list: [Region]) -> Text { listed(list.map(region => Text(region.label))) }

pub fn form(description: Description) -> Text {
  form_parts.map(part => Text(description.words(part))).join(" · ")
}

expect listed([]) == "" and listed(["Ana"]) == "Ana"
expect listed(["Ana", "Bia", "Caio"], conjunction: "or") == "Ana, Bia or Caio"
