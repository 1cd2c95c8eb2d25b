// What a card says about a sign, in the words of whoever proposed it.
import json { Json }
import ./people { Region }

pub table Part | label: Str {
  meaning      | "Meaning"
  handshape    | "Handshape"
  location     | "Location"
  movement     | "Movement"
  expression   | "Facial expression"
}

pub Part is Json

// These four parts say how a sign is made.
pub const form_parts: List<Part> = [:handshape, :location, :movement, :expression]

pub data Description {
  meaning: Text,
  handshape: Text,
  location: Text,
  movement: Text,
  expression: Text,
  translation: Text = "",
  regions: List<Region> = [],
  users: Text = "",
}

pub Description is Json

pub fn Description.words(self, part: Part) -> Str {
  match part {
    :meaning => @meaning
    :handshape => @handshape
    :location => @location
    :movement => @movement
    :expression => @expression
  }
}

// Whether two descriptions give the sign and its meaning in just the same words.
pub fn Description.has_words_of(self, other: Description) -> Bool {
  Part.all.all(part => @words(part) == other.words(part))
}

pub fn Description.trimmed(self) -> Description {
  Description {
    ..self,
    meaning: @meaning.trim(),
    handshape: @handshape.trim(),
    location: @location.trim(),
    movement: @movement.trim(),
    expression: @expression.trim(),
    translation: @translation.trim(),
    users: @users.trim(),
  }
}

// Returns this with just the fields that were edited in a form, given how the form was opened and
// how it was saved. Another tab may have changed the rest meanwhile.
pub fn Description.with_edits(self, opened: Description, saved: Description) -> Description {
  claim if opened == saved { result == self }

  has_same_regions = Region.all.all(it => opened.regions.has(it) == saved.regions.has(it))
  Description {
    meaning: latest(@meaning, opened.meaning, saved.meaning),
    handshape: latest(@handshape, opened.handshape, saved.handshape),
    location: latest(@location, opened.location, saved.location),
    movement: latest(@movement, opened.movement, saved.movement),
    expression: latest(@expression, opened.expression, saved.expression),
    translation: latest(@translation, opened.translation, saved.translation),
    regions: if has_same_regions { @regions } else { saved.regions },
    users: latest(@users, opened.users, saved.users),
  }
}

fn latest(current: Str, opened: Str, saved: Str) -> Text {
  if saved == opened { current } else { saved }
}
