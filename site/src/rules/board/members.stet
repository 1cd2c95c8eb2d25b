// Adding, renaming and removing contributors.
part of board

// Names have to differ, so that one person isn't entered twice by mistake and counted twice.
fn Board.check_name(self, name: Str, owner: PersonId) {
  if name.is_empty() { fail Refusal.blank_name }
  key = name_key(name)
  if @community.people.any((id, person) => id != owner and name_key(person.name) == key) {
    fail Refusal.name_taken
  }
}

// Whether just one name has been forgotten, if it was remembered at all.
spec fn forgets_only(before: Map<Text, PersonId>, after: Map<Text, PersonId>, name: Str) -> Bool {
  every key: Text {
    after.get(key) == if key == name_key(name) { none } else { before.get(key) }
  }
}

pub fn Board.add_person(edit self, typed: Str, region: Region) -> PersonId {
  // A newcomer has proposed, answered and written nothing.
  claim if succeeds {
    not (old @community.people).has(result)
      and @community.is_from(result, region)
      and (every _, card in @cards { not card.involves(result) })
  }

  claim if succeeds {
    forgets_only(old @former_names, @former_names, @community.people[result].name)
  }

  (id, name) = (PersonId(@next_id), unicode.trim(typed))
  @check_name(name, id)
  _ = @former_names.swap_remove(name_key(name))
  @community.people[id] = Person { name, region }
  @next_id += 1
  id
}

pub fn Board.rename_person(edit self, id: PersonId, typed: Str) {
  claim if succeeds {
    forgets_only(old @former_names, @former_names, @community.people[id].name)
  }

  name = unicode.trim(typed)
  @check_name(name, id)
  edit person = @community.people.get(id) else fail Refusal.unknown_person
  person.name = name
  _ = @former_names.swap_remove(name_key(name))
}

pub fn Board.remove_person(edit self, id: PersonId) {
  // Just the names that were joined to this entry go with it.
  claim every key: Text {
    was = old @former_names.get(key)
    @former_names.get(key) == if succeeds and was == id { none } else { was }
  }

  if @cards.any((_, card) => card.involves(id)) { fail Refusal.person_involved }
  @former_names.retain((_, heir) => heir != id)
  @community.people.retain((other, _) => other != id)
  prove every _, card in @cards { names_only_members(@community, card) } by {
    an_idle_entry_is_not_missed(old @community, @community, card, id)
  }
}

proof fn an_idle_entry_is_not_missed(
  before: Community,
  after: Community,
  card: Card,
  gone: PersonId,
) {
  require names_only_members(before, card) and not card.involves(gone)
  require every id, _ in before.people { id == gone or after.people.has(id) }
  claim names_only_members(after, card)
}
