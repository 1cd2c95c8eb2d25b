// Tells how two signs are related, by comparing their descriptions through the glossary.
import ./description { Description, Part, form_parts }
import ./glossary { Glossary }

pub type Likeness = duplicate | close_variant | other_variant | look_alike | unrelated

// A description with each part reduced to its head in the glossary.
pub data Signature {
  meaning: Text,
  handshape: Text,
  location: Text,
  movement: Text,
  expression: Text,
}

pub fn signature(glossary: Glossary, description: Description) -> Signature {
  Signature {
    meaning: glossary.head(:meaning, description.meaning),
    handshape: glossary.head(:handshape, description.handshape),
    location: glossary.head(:location, description.location),
    movement: glossary.head(:movement, description.movement),
    expression: glossary.head(:expression, description.expression),
  }
}

pub fn Signature.head(self, part: Part) -> Str {
  match part {
    :meaning => @meaning
    :handshape => @handshape
    :location => @location
    :movement => @movement
    :expression => @expression
  }
}

pub fn Signature.differs(self, other: Signature, part: Part) -> Bool {
  @head(part) != other.head(part)
}

table classify(is_same_meaning: Bool, parts_that_differ: Int) -> Likeness {
  true  | 0     => :duplicate
  true  | 1     => :close_variant
  true  | _     => :other_variant
  false | 0..=1 => :look_alike
  false | _     => :unrelated
}

spec fn parts_apart(first: Signature, second: Signature) -> Int {
  Int(first.handshape != second.handshape)
    + Int(first.location != second.location)
    + Int(first.movement != second.movement)
    + Int(first.expression != second.expression)
}

pub fn compare(first: Signature, second: Signature) -> Likeness {
  // A variant is never taken for a duplicate, and nor is a sign that means something else.
  claim (result == :duplicate) == (first == second)
  claim (result is :look_alike | :unrelated) == (first.meaning != second.meaning)
  claim (result == :close_variant)
    == (first.meaning == second.meaning and parts_apart(first, second) == 1)
  claim (result == :look_alike)
    == (first.meaning != second.meaning and parts_apart(first, second) <= 1)

  classify(first.meaning == second.meaning, form_parts.count(part => first.differs(second, part)))
}

pub proof fn order_does_not_matter(first: Signature, second: Signature) {
  claim compare(first, second) == compare(second, first)
}

// A difference in any one part shows, and nothing else on a card makes one.
pub proof fn every_part_counts(glossary: Glossary, first: Description, second: Description) {
  claim (signature(glossary, first) == signature(glossary, second))
    == (glossary.head(:meaning, first.meaning) == glossary.head(:meaning, second.meaning)
      and glossary.head(:handshape, first.handshape) == glossary.head(:handshape, second.handshape)
      and glossary.head(:location, first.location) == glossary.head(:location, second.location)
      and glossary.head(:movement, first.movement) == glossary.head(:movement, second.movement)
      and glossary.head(:expression, first.expression)
        == glossary.head(:expression, second.expression))
}
