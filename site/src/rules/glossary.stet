// The community's own terms. Regions often have different words for one handshape or one thing, so
// the glossary records which words mean the same. A word that isn't in it stands for itself.
import json { Json }
import text_search
import unicode
import ./description { Part, form_parts }
import ./pictures { Picture }
import ./refusal { Refusal }

part glossary/bringing_in

// `head` is the spelling of the first word in this one's group, which may be its own.
data Term { name: Text, head: Text, picture: Picture? = none }

type Terms = Map<(Part, Text), Term>

pub type Glossary { terms: Terms = Map() }
  claim not has_old_spelling(@terms)

pub Glossary is Json

// Earlier versions of the page told ’ from ' in a meaning, and saved its spelling with either.
fn has_old_spelling(terms: Terms) -> Bool {
  terms.any((key, term) => key.0 == :meaning and (is_curly(key.1) or is_curly(term.head)))
}

data SavedGlossary { terms: Terms = Map() }
pub SavedGlossary is Json

pub Glossary is StandIn {
  fn stand_in(self) -> SavedGlossary { SavedGlossary { terms: @terms } }

  fn from_stand_in(take saved: SavedGlossary) -> Glossary? {
    SavedGlossary { terms } = take saved
    if has_old_spelling(terms) { respelled(terms) } else { Glossary { terms } }
  }
}

pub proof fn a_saved_glossary_opens(glossary: Glossary) {
  claim Glossary.from_stand_in(glossary.stand_in()) is some(opened) and identical(opened, glossary)
}

// Files each meaning by itself under today's spelling, and then joins the groups again. Two become
// one if they prove to share a word.
fn respelled(terms: Terms) -> Glossary {
  var glossary = Glossary()
  for (part, spelled), term in terms {
    if part == :meaning {
      word = straightened(spelled)
      _ = glossary.terms.get_or_insert((part, word), Term { ..term, head: word })
    } else {
      glossary.terms[(part, spelled)] = term
    }
  }

  for (part, spelled), term in terms {
    if part == :meaning and spelled != term.head { glossary.join(part, term.head, spelled) }
  }

  glossary
}

// Words that mean the same, with the usual one first.
pub data Group { key head: Text, names: List<Text>, picture: Picture? }

pub fn Glossary.new() -> Glossary { Glossary {} }

// A new board has a plain name for each drawing, to which the community adds its own.
pub fn starter() -> Glossary {
  var glossary = Glossary()
  for part in form_parts {
    for picture in pictures.choices(part) { glossary.set_picture(part, picture.label(), picture) }
  }

  glossary
}

fn is_curly(text: Str) -> Bool { text.chars.any(char => char == '’') }

// Phones type ’ where computers type '. Folding does this too, but drops the accents.
fn straightened(text: Str) -> Text {
  claim not is_curly(result)

  var straight = ""
  for char in text.chars {
    straight.push_char(if char == '’' { '\'' } else { char })
  }

  straight
}

// Reduces words to what matters in comparing them. A meaning keeps its accents, since in Portuguese
// "avó" is a grandmother and "avô" a grandfather.
pub fn spelling(part: Part, words: Str) -> Text {
  plain = unicode.name_key(words).replace("-", " ").replace(",", " ").replace(".", " ")
  spaced = unicode.words(plain).join(" ")
  if part == :meaning { straightened(spaced) } else { text_search.fold(spaced) }
}

// Two wordings mean the same just when they have the same head.
pub fn Glossary.head(self, part: Part, words: Str) -> Text {
  spelled = spelling(part, words)
  @terms.get((part, spelled))?.head else spelled
}

pub fn Glossary.usual_name(self, part: Part, words: Str) -> Text {
  @terms.get((part, @head(part, words)))?.name else words
}

pub fn Glossary.picture(self, part: Part, words: Str) -> Picture? {
  (try @terms.get((part, spelling(part, words)))).picture
}

pub fn Glossary.learn(edit self, part: Part, words: Str) {
  spelled = spelling(part, words)
  if not @terms.has((part, spelled)) {
    @terms[(part, spelled)] = Term { name: unicode.trim(words), head: spelled }
  }
}

fn Glossary.regroup(edit self, part: Part, from: Str, to: Str, picture: Picture?) {
  proved require part != :meaning or not is_curly(to)

  for (term_part, spelled) in @terms.keys() {
    edit term = @terms[(term_part, spelled)]
    if term_part == part and term.head == from { (term.head, term.picture) = (to, picture) }
  }
}

// Records that `other`, with all of its group, is another way to say `usual`. Terms with different
// drawings are refused, since joining them would make distinct variants look like duplicates.
pub fn Glossary.link(edit self, part: Part, usual: Str, other: Str) {
  if spelling(part, other).is_empty() { fail Refusal.blank_name }
  if @picture(part, usual) is some(first)
      and @picture(part, other) is some(second)
      and first != second {
    fail Refusal.different_drawings
  }

  @join(part, usual, other)
}

fn Glossary.join(edit self, part: Part, usual: Str, other: Str) {
  @learn(part, usual)
  @learn(part, other)
  head = @head(part, usual)
  picture = @picture(part, if @picture(part, usual) is none { other } else { usual })
  for words in [usual, other] { @regroup(part, @head(part, words), head, picture) }
}

// Makes a word the usual one of its group.
pub fn Glossary.prefer(edit self, part: Part, words: Str) {
  @regroup(part, @head(part, words), spelling(part, words), @picture(part, words))
}

pub fn Glossary.set_picture(edit self, part: Part, words: Str, picture: Picture?) {
  @learn(part, words)
  head = @head(part, words)
  @regroup(part, head, head, picture)
}

// Takes a word out of its group, so that it stands for itself again. The usual word stays.
pub fn Glossary.unlink(edit self, part: Part, words: Str) {
  spelled = spelling(part, words)
  if @head(part, words) != spelled { @terms.retain((key, _) => key != (part, spelled)) }
}

pub fn Glossary.groups(self, part: Part) -> List<Group> {
  var names = Map<Text, List<Text>>()
  for (term_part, spelled), term in @terms {
    if term_part != part { continue }
    edit group = names.get_or_insert(term.head, [])
    group.insert(if spelled == term.head { 0 } else { group.size }, term.name)
  }

  names.map((head, group) => Group { head, names: group, picture: @picture(part, group[0]) })
}

pub fn Glossary.group_of(self, part: Part, words: Str) -> Group? {
  head = @head(part, words)
  @groups(part).first_where(group => group.head == head)
}
