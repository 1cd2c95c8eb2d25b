// Who contributes to the dictionary, and where they're from.
import json { Json }
import unicode

pub table Region | label: Str     | code: Str {
  norte          | "Norte"        | "N"
  nordeste       | "Nordeste"     | "NE"
  centro_oeste   | "Centro-Oeste" | "CO"
  sudeste        | "Sudeste"      | "SE"
  sul            | "Sul"          | "S"
}

pub Region is Json

pub type PersonId = distinct Int

pub data Person { name: Text, region: Region }
pub Person is Json

// Two names are the same just when they have the same key, which leaves out capitals and extra
// spaces.
pub fn name_key(name: Str) -> Text { unicode.words(unicode.name_key(name)).join(" ") }

pub type Required = Int where 1 <= it <= 9, "Choose a number from 1 to 9."

// The contributors, and how many of them from one region it takes to confirm a sign there.
pub data Community { people: Map<PersonId, Person> = Map(), required: Required = 2 }
pub Community is Json

pub fn Community.name_of(self, id: PersonId) -> Text { @people.get(id)?.name else "Someone" }

pub fn Community.is_from(self, id: PersonId, region: Region) -> Bool {
  @people.get(id)?.region == region
}

pub fn Community.people_from(self, region: Region) -> List<PersonId> {
  @people.keys().filter(id => @is_from(id, region))
}
