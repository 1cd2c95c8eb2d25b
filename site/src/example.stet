// The board that a first visit opens with. Its people and signs are made up to show how the page
// works, and are no guide to Libras. It's built by the board's own methods, so it keeps their
// rules.
import ./rules/board { Board }
import ./rules/card { CardId }
import ./rules/description { Description }
import ./rules/people { PersonId, Region }

const contributors: List<(Region, List<Text>)> = [
  (:sudeste, ["Marina", "Otávio", "Bianca", "Kenji"]),
  (:norte, ["Iara", "Raimundo", "Tainá"]),
  (:nordeste, ["Severino", "Luzia", "Cícero", "Dandara"]),
  (:centro_oeste, ["Jurema", "Heitor"]),
  (:sul, ["Ingrid", "Vítor", "Gabi"]),
]

pub const first_person = PersonId(1)

pub fn board() -> Board {
  build() catch e { panic("the example breaks a rule: {e.message}") }
}

fn build() -> Board {
  var board = Board()
  for (region, names) in contributors {
    for name in names { _ = board.add_person(name, region) }
  }

  board.change_glossary(glossary => {
    glossary.link(:handshape, "Fist", "Letter S")
    glossary.link(:handshape, "Letter C", "Cup hand")
    glossary.link(:location, "In front of the body", "Neutral space")
    glossary.link(:movement, "Opens and closes", "Squeezes")
    glossary.link(:meaning, "mandioca", "macaxeira")
    glossary.link(:meaning, "mandioca", "aipim")
  })

  add_published(edit board)
  add_discussed(edit board)
  add_confirmed(edit board)
  add_proposed(edit board)
  board
}

fn add_published(edit board: Board) {
  var id = add(
    edit board,
    "Marina",
    "Otávio Bianca Kenji Severino Luzia Iara Raimundo Jurema",
    sign(
      "mãe/mother",
      "Index finger/Nose/Taps twice/Neutral",
      [:norte, :nordeste, :centro_oeste, :sudeste],
      "All ages",
    ),
  )
  board.answer(named(board, "Gabi"), id, :differs)
  publish(edit board, id, "Luzia", "The same in Recife and Fortaleza. Some people tap only once.")

  id = add(
    edit board,
    "Ingrid",
    "Vítor Gabi",
    sign("mãe/mother", "Thumb out/Cheek/Taps twice/Smile", [:sul], "Families around Porto Alegre"),
  )
  publish(edit board, id, "Gabi", "We understand the sign at the nose, but this is ours.")

  id = add(
    edit board,
    "Kenji",
    "Marina Bianca Ingrid Gabi Jurema Heitor",
    sign(
      "aprender/to learn",
      "Fist/Forehead/Opens and closes/Neutral",
      [:centro_oeste, :sudeste, :sul],
      "Students and teachers",
    ),
  )
  publish(edit board, id, "Heitor", "Worth showing beside sábado, since learners mix them up.")
}

fn add_discussed(edit board: Board) {
  var id = add(
    edit board,
    "Otávio",
    "Marina Kenji Cícero Dandara",
    sign(
      "sábado/Saturday",
      "Fist/Mouth/Opens and closes/Neutral",
      [:nordeste, :sudeste],
      "All ages",
    ),
  )
  discuss(edit board, id, "Dandara", "Context tells it from laranja. Ready, as far as I can see.")

  id = add(
    edit board,
    "Luzia",
    "Severino Cícero Tainá",
    sign("triste/sad", "Letter Y/Chin/Held still/Sad face", [:norte, :nordeste], "All ages"),
  )
  discuss(edit board, id, "Severino", "The face carries the meaning here.")
  board.add_note(
    named(board, "Tainá"),
    id,
    "Does the head tilt too, or is that only emphasis?",
    true,
  )
}

fn add_confirmed(edit board: Board) {
  _ = add(
    edit board,
    "Tainá",
    "Iara Raimundo Severino Heitor",
    sign(
      "mandioca/cassava",
      "Letter C/In front of the body/Slides down/Neutral",
      [:norte],
      "Market sellers",
    ),
  )
  _ = add(
    edit board,
    "Bianca",
    "Otávio Kenji",
    sign("verde/green", "Letter V/Chin/Arcs outward/Neutral", [:sudeste], "Younger signers"),
  )
  _ = add(
    edit board,
    "Gabi",
    "Ingrid Vítor",
    sign("chimarrão/mate tea", "Letter Y/Mouth/Rises/Pursed lips", [:sul], "All ages"),
  )
}

fn add_proposed(edit board: Board) {
  _ = add(
    edit board,
    "Kenji",
    "Bianca",
    sign("desculpa/sorry", "Letter Y/Chin/Held still/Raised brows", [:sudeste], "All ages"),
  )
  _ = add(
    edit board,
    "Dandara",
    "Severino Jurema",
    sign(
      "macaxeira/cassava",
      "Cup hand/Neutral space/Slides down/Neutral",
      [:nordeste],
      "Cooks and farmers",
    ),
  )
  _ = add(
    edit board,
    "Cícero",
    "Luzia",
    sign(
      "verde/green",
      "Letter V/Chest/Arcs outward/Neutral",
      [:nordeste],
      "Older signers in Salvador",
    ),
  )
  _ = add(
    edit board,
    "Vítor",
    "Ingrid",
    sign("laranja/orange", "Letter S/Mouth/Squeezes/Neutral", [:sudeste, :sul], "All ages"),
  )
  _ = add(
    edit board,
    "Jurema",
    "Heitor",
    sign("pequi/souari nut", "Letter O/Mouth/Twists/Frown", [:centro_oeste], "People from Goiás"),
  )
}

fn sign(meanings: Str, form: Str, regions: [Region], users: Str) -> Description {
  [meaning, translation] = meanings.split('/').list() else panic("a sign needs two meanings")
  [handshape, location, movement, expression] =
    form.split('/').list() else panic("a sign needs four parts")
  Description { meaning, translation, handshape, location, movement, expression, regions, users }
}

pub fn named(board: Board, name: Str) -> PersonId {
  board.community.people.keys().first_where(id => board.community.name_of(id) == name)
    else panic("nobody has this name")
}

fn add(edit board: Board, proposer: Str, confirmers: Str, description: Description) -> CardId {
  id = board.propose(named(board, proposer), description)
  for name in confirmers.words() { board.answer(named(board, name), id, :confirms) }
  id
}

fn discuss(edit board: Board, id: CardId, author: Str, note: Str) {
  board.add_note(named(board, author), id, note, false)
  board.move(named(board, author), id, :discussed)
}

fn publish(edit board: Board, id: CardId, author: Str, note: Str) {
  discuss(edit board, id, author, note)
  board.move(named(board, author), id, :published)
}
