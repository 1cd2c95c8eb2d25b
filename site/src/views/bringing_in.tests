// In each test, the board here and the file both start as the example.
import test_tabs { BrowserTab, css, open_tab }
import ../example { named }
import ../helpers {
  chips, counts, join, lane, offer_file, people_count, saved, standing, store_board, stored_board,
  summary, toast, who_you_are,
}
import ../rules/card { Answer, CardId }
import ../rules/description { Description }

with test_tabs

// Returns the last card that has a meaning.
pub fn card_of(board: Board, meaning: Str) -> CardId {
  board.cards.keys().last_where(id => board.cards[id].description().meaning == meaning)
    else panic("no card has this meaning")
}

fn described(board: Board, by: Str, words: Str) -> Description {
  [meaning, handshape, location, movement, expression] =
    words.split('/').list() else panic("a sign needs a meaning and four parts")
  regions = [board.community.people[named(board, by)].region]
  Description { meaning, handshape, location, movement, expression, regions }
}

fn propose(edit board: Board, by: Str, words: Str) -> ignorable CardId {
  board.propose(named(board, by), described(board, by, words))
}

pub fn say(edit board: Board, names: Str, meaning: Str, answer: Answer? = :confirms) {
  for name in names.words() {
    board.answer(named(board, name), card_of(board, meaning), answer)
  }
}

pub fn previewing(here: Board, file: Board) -> BrowserTab {
  tab = open_tab("/")
  store_board(tab, here)
  tab.reload()
  tab.type("You are", "Otávio · Sudeste")
  offer_file(tab, saved(file))
  tab
}

fn listed(tab: BrowserTab, topic: Str) -> List<Text> {
  tab.texts(css("[data-topic={topic}] .text"))
}

fn details(tab: BrowserTab, topic: Str) -> List<Text> {
  tab.texts(css("[data-topic={topic}] .words small"))
}

pub fn is_stored(tab: BrowserTab, board: Board) -> Bool {
  tab.stored(:local, "workspace") == saved(board)
}

fn with_rio() -> Board {
  var file = example.board()
  _ = file.add_person("Moacir", :norte)
  propose(edit file, "Iara", "rio/Flat hand/Chest/Waves/Neutral")
  say(edit file, "Moacir Tainá", "rio")
  say(edit file, "Raimundo", "triste")
  file
}

test "the work of both copies is on the board, once, and is one step of Undo" {
  set_time_limit(60s)
  var here = example.board()
  _ = here.add_person("Paula", :sul)
  propose(edit here, "Paula", "frio/Fist/Chest/Twists/Frown")
  say(edit here, "Otávio", "desculpa")
  tab = previewing(here, with_rio())
  expect summary(tab) == "This adds 1 person, 1 card and 3 answers."
  expect listed(tab, "people") == ["Moacir"] and listed(tab, "cards") == ["Iara's rio"]
  expect listed(tab, "answers") == [
    "Raimundo confirms Luzia's triste",
    "Moacir confirms Iara's rio",
    "Tainá confirms Iara's rio",
  ]
  expect listed(tab, "gains") == ["Luzia's triste, in Norte", "Iara's rio, in Norte"]
  tab.click("Bring it in")
  expect people_count(tab) == 18 and counts(tab) == ["5", "5", "2", "3"]
  expect chips(tab, "frio (S)") == ["Sul 0/2"] and chips(tab, "rio (N)") == ["Norte confirmed"]
  expect who_you_are(tab) == "Otávio · Sudeste"
  offer_file(tab, saved(with_rio()))
  expect summary(tab) == "Nothing in this file is new." and tab.count(css("[data-topic]")) == 0
  tab.click("Bring it in")
  tab.click("Undo")
  expect people_count(tab) == 17 and counts(tab) == ["5", "4", "2", "3"] and tab.is_disabled("Undo")
  expect who_you_are(tab) == "Otávio · Sudeste"
}

test "Cancel and Escape change nothing" {
  tab = previewing(example.board(), with_rio())
  if each(true, false) { tab.click("Cancel") } else { tab.press("escape") }
  expect tab.count(css("dialog")) == 0
    and is_stored(tab, example.board())
    and tab.is_disabled("Undo")
}

pub fn with_otavio_renamed() -> (Board, Board) {
  var here = example.board(), file = example.board()
  file.rename_person(named(file, "Otávio"), "Otavio")
  for meaning in ["laranja", "desculpa"] { say(edit file, "Otavio", meaning) }
  say(edit here, "Otávio", "laranja")
  (here, file)
}

test "a name that lost its accent is paired, and its person counts once" {
  (here, file) = with_otavio_renamed()
  tab = previewing(here, file)
  expect tab.value("Who Otavio is") == "{Int(named(here, "Otávio"))}"
  expect summary(tab) == "This adds 1 answer."
  tab.click("Bring it in")
  expect people_count(tab) == 16 and chips(tab, "laranja (SE, S)") == ["Sudeste 1/2", "Sul 1/2"]
  expect who_you_are(tab) == "Otávio · Sudeste"
  tab.click("Open desculpa (SE)")
  expect standing(tab, "SE") == ["Confirmed", "Confirmed by Otávio and Bianca."]
}

test "the editor can undo a pairing, and make one with anyone from that region who is free" {
  (here, renamed) = with_otavio_renamed()
  var file = copy renamed
  file.rename_person(named(file, "Kenji"), "Ken")
  file.rename_person(named(file, "Gabi"), "Gabriela")
  tab = previewing(here, file)
  kens = css("[aria-label='Who Ken is'] option")
  expect tab.texts(kens) == ["A new person", "The same as Kenji"]
  tab.type("Who Gabriela is", "The same as Gabi")
  tab.type("Who Otavio is", "A new person")
  expect tab.texts(kens) == ["A new person", "The same as Otávio", "The same as Kenji"]
  tab.type("Who Ken is", "The same as Kenji")
  expect listed(tab, "cards") == ["Otavio's sábado"]
  tab.click("Bring it in")
  expect people_count(tab) == 17 and who_you_are(tab) == "Otávio · Sudeste"
}

test "an answer here outlasts the file's, and so does one that the file took back" {
  var here = example.board(), file = example.board()
  say(edit here, "Marina", "desculpa", answer: :differs)
  say(edit file, "Marina", "desculpa")
  say(edit file, "Luzia", "verde", answer: none)
  tab = previewing(here, file)
  expect summary(tab) == "Nothing in this file is new."
  expect listed(tab, "left_out") == ["Marina confirms Kenji's desculpa"]
  expect details(tab, "left_out") == ["They've already given this card the opposite answer here."]
  tab.click("Bring it in")
  expect chips(tab, "verde (NE)") == ["Nordeste 1/2"] and is_stored(tab, here)
  tab.click("Open desculpa (SE)")
  expect standing(tab, "SE")[..3]
    == ["1 of 2", "Confirmed by Bianca.", "Signed differently by Marina."]
}

test "a detail that the file corrected, and an answer that it took back, aren't shown or taken" {
  var file = example.board()
  verde = file.cards.keys().first_where(id => file.cards[id].description().meaning == "verde")
    else panic("the example has Bianca's verde")
  file.answer(named(file, "Otávio"), verde, none)
  pequi = card_of(file, "pequi")
  corrected = Description { ..file.cards[pequi].description(), translation: "pequi fruit" }
  file.correct(named(file, "Jurema"), pequi, corrected)
  tab = previewing(example.board(), file)
  expect summary(tab) == "Nothing in this file is new." and tab.count(css("[data-topic]")) == 0
  tab.click("Bring it in")
  expect chips(tab, "verde (SE)") == ["Sudeste confirmed"]
  tab.click("Open pequi (CO)")
  expect tab.texts(css(".card-sheet h2 small")) == ["souari nut"]
}

test "answers to two cards that are merged here count once, and stay with their own words" {
  var here = example.board(), file = example.board()
  here.merge(card_of(here, "mandioca"), card_of(here, "macaxeira"))
  say(edit file, "Luzia Dandara", "mandioca")
  say(edit file, "Luzia Cícero", "macaxeira")
  say(edit file, "Cícero", "mandioca", answer: :differs)
  tab = previewing(here, file)
  expect listed(tab, "left_out") == [
    "Dandara confirms Tainá's mandioca",
    "Cícero says “Not this way” to Tainá's mandioca",
    "Cícero confirms Dandara's macaxeira",
  ]

  tab.click("Bring it in")
  tab.click("Open mandioca (N, NE, CO)")
  expect standing(tab, "NE") == ["Confirmed", "Confirmed by Severino and Luzia."]
  tab.click("Separate Dandara's description")
  for title in ["mandioca (N, NE, CO)", "macaxeira (NE, CO)"] {
    expect chips(tab, title).has("Nordeste confirmed")
  }
}

test "a description that the file merged into a published card gets a card of its own" {
  here = example.board()
  var file = copy here
  southern = card_of(file, "mãe")
  northern = propose(edit file, "Iara", "mãe/Thumb out/Cheek/Taps twice/Smile")
  say(edit file, "Raimundo Tainá", "mãe")
  file.merge(southern, northern)
  tab = previewing(here, file)
  expect listed(tab, "notes") == ["Gabi on Iara's mãe"]
  tab.click("Bring it in")
  expect stored_board(tab).cards[southern] == here.cards[southern]
  expect lane(tab, "confirmed").has("mãe")
  tab.click("Open mãe (N)")
  expect tab.texts(css(".notes p")) == ["We understand the sign at the nose, but this is ours."]
  expect tab.texts(css(".relative .link"))[0] == "mãe (S)"
  expect tab.texts(css(".relative .badge"))[0] == "Likely duplicate"
}

test "nothing is published or settled by a file" {
  var file = example.board()
  (taina, triste) = (named(file, "Tainá"), card_of(file, "triste"))
  file.settle_question(taina, triste, 1)
  file.move(taina, triste, :published)
  file.add_note(named(file, "Vítor"), card_of(file, "chimarrão"), "With a straw?", true)
  guri = propose(edit file, "Ingrid", "guri/Flat hand/Forehead/Rises/Smile")
  say(edit file, "Vítor Gabi", "guri")
  file.add_note(named(file, "Gabi"), guri, "Ready.", false)
  for stage in [board.Stage.discussed, :published] { file.move(taina, guri, stage) }
  tab = previewing(example.board(), file)
  expect listed(tab, "unpublished") == ["Luzia's triste", "Ingrid's guri"]
  expect details(tab, "questions") == [
    "“Does the head tilt too, or is that only emphasis?” is an open question here, and a settled question in the file.",
  ]

  tab.click("Bring it in")
  expect lane(tab, "discussed") == ["sábado", "triste", "guri"] and counts(tab)[3] == "3"
  expect stored_board(tab).cards[triste] == example.board().cards[triste]
  tab.click("Open chimarrão (S)")
  expect tab.texts(css(".notes :is(strong, .badge, p)"))
    == ["Vítor", "Open question", "With a straw?"]
}

test "a new word joins its group, and the required number stays this board's" {
  is_apart = each(false, true)
  var file = example.board()
  file.set_required(1)
  file.change_glossary(glossary => glossary.link(:handshape, "Fist", "Punho"))
  kenjis = card_of(file, "aprender")
  iaras = propose(edit file, "Iara", "aprender/Punho/Forehead/Opens and closes/Neutral")
  say(edit file, "Raimundo", "aprender")
  file.set_apart(kenjis, iaras, is_apart)
  tab = previewing(example.board(), file)
  expect listed(tab, "words") == ["Punho"] and listed(tab, "gains") == []
  expect details(tab, "words") == ["Handshape: another word for Fist"]
  expect tab.has_text(
    css("dialog"),
    "The file requires 1 confirmation, and this board still requires 2.",
  )
  expect listed(tab, "apart").has("Kenji's aprender and Iara's aprender") == is_apart
  tab.click("Bring it in")
  expect lane(tab, "proposed").has("aprender") and chips(tab, "aprender (N)") == ["Norte 1/2"]
  tile = ".tile[aria-label='aprender (N)']"
  expect tab.attribute(css("{tile} [data-hand]"), "data-hand") == "fist"
  expect tab.texts(css("{tile} .badge"))[0]
    == if is_apart { "Close variant" } else { "Likely duplicate" }
}

fn with_chuva() -> (Board, Board) {
  var here = example.board()
  id = propose(edit here, "Marina", "chuva/Fist/Chest/Rises/Neutral")
  var file = copy here
  here.correct(
    named(here, "Marina"),
    id,
    described(here, "Marina", "chuva/Fist/Chin/Rises/Neutral"),
  )
  say(edit file, "Kenji", "chuva")
  (here, file)
}

test "a confirmation stays with the words that were corrected here, on a card of their own" {
  (here, file) = with_chuva()
  tab = previewing(here, file)
  tab.click("Bring it in")
  tiles = ".tile[aria-label='chuva (SE)']"
  expect tab.texts(css("{tiles} .form"))
    == ["Fist · Chin · Rises · Neutral", "Fist · Chest · Rises · Neutral"]
  expect chips(tab, "chuva (SE)") == ["Sudeste 0/2", "Sudeste 1/2"]
  expect tab.texts(css("{tiles} .badge")) == ["Close variant", "Close variant"]
}

test "an unticked card takes its answers with it" {
  (here, file) = with_chuva()
  tab = previewing(here, file)
  expect listed(tab, "answers") == ["Kenji confirms Marina's chuva"]
  tab.click(css("[data-topic=cards] input"))
  expect listed(tab, "answers") == []
    and summary(tab) == "Nothing that's new in this file is ticked."
  tab.click("Bring it in")
  expect is_stored(tab, here) and tab.is_disabled("Undo")
}

test "an unticked answer stays out, and the preview follows each tick" {
  tab = previewing(example.board(), with_rio())
  for name in ["Moacir confirms Iara's rio", "Raimundo confirms Luzia's triste"] {
    tab.click(css("[data-topic=answers] .text", text: name))
  }

  expect summary(tab) == "This adds 1 person, 1 card and 1 answer." and listed(tab, "gains") == []
  tab.click(css("[data-topic=answers] .text", text: "Raimundo confirms Luzia's triste"))
  expect listed(tab, "gains") == ["Luzia's triste, in Norte"]
  tab.click("Bring it in")
  expect chips(tab, "rio (N)") == ["Norte 1/2"]
    and chips(tab, "triste (N, NE)")[0] == "Norte confirmed"
}

test "the preview says where the file's glossary differs" {
  var file = example.board()
  file.change_glossary(glossary => glossary.prefer(:handshape, "Letter S"))
  tab = previewing(example.board(), file)
  expect details(tab, "glossary") == [
    "The file has “Letter S” (or Fist), drawn as Fist. This board has “Fist” (or Letter S), drawn as Fist.",
  ]
}

test "once another tab has changed the board, the preview has to be seen again" {
  tab = previewing(example.board(), with_rio())
  other = open_tab("/")
  other.type("You are", "Raimundo · Norte")
  for label in ["Open triste (N, NE)", "Not this way"] { other.click(label) }
  tab.click("Bring it in")
  expect toast(tab, "Another tab has changed the board") and people_count(tab) == 16
  expect listed(tab, "left_out") == ["Raimundo confirms Luzia's triste"]
  tab.click("Bring it in")
  expect people_count(tab) == 17 and chips(tab, "triste (N, NE)")[0] == "Norte 1/2"
  expect who_you_are(tab) == "Raimundo · Norte"
}

test "a file that isn't a board has no preview" {
  tab = open_tab("/")
  offer_file(tab, `{"board":{}}`)
  expect toast(tab, "That file isn't a sign board") and not tab.is_visible("Bring it in")
}

test "on a phone, the preview fits and its buttons stay in sight" {
  var file = with_rio()
  _ = file.add_person("Maria".repeat(12), :sul)
  for n in 0..200 {
    propose(edit file, "Gabi", "{"sinal".repeat(n % 16 + 1)} {n}/Claw/Chin/Rises/Smile")
  }

  tab = previewing(example.board(), file)
  tab.resize(360, 640)
  expect not tab.overflows_horizontally(css(".findings"))
  for target in [css("dialog"), "Bring it in"] {
    box = tab.bounding_box(target)
    expect box.x >= 0.0 and box.x + box.width <= 360.0 and box.y + box.height <= 640.0
  }
}

test "a long list comes a page at a time, can be searched, and keeps its ticks" {
  var file = example.board()
  for n in 1..=45 {
    propose(edit file, "Gabi", "sinal {n}/Claw/Chin/Rises/Smile")
  }

  tab = previewing(example.board(), file)
  expect listed(tab, "cards").size == 20
  tab.click(css("[data-topic=cards] nav button", text: "3"))
  expect listed(tab, "cards") == [41, 42, 43, 44, 45].map(n => "Gabi's sinal {n}")
  tab.type("Search new cards", "33 gabi")
  tab.click(css("[data-topic=cards] li input"))
  tab.type("Search new cards", "34")
  expect tab.is_checked(css("[data-topic=cards] li input"))
  tab.click("Bring it in")
  expect counts(tab)[0] == "49" and not lane(tab, "proposed").has("sinal 33")
}

test "a name that was joined away isn't offered as new, and a renamed heir can still be paired" {
  var file = example.board()
  _ = file.add_person("Iarinha", :norte)
  say(edit file, "Iarinha", "pequi")
  var here = copy file
  here.join_people(named(here, "Iarinha"), named(here, "Iara"))
  here.rename_person(named(here, "Iara"), "Iara Silva")
  tab = previewing(here, file)
  expect listed(tab, "joined") == ["Iarinha is taken as Iara Silva"]
  expect listed(tab, "people") == ["Iara"]
  tab.type("Who Iara is", "The same as Iara Silva")
  expect summary(tab) == "Nothing in this file is new."
}

test "two names that were joined one after the other are both taken as the entry that stays" {
  var file = example.board()
  say(edit file, "Marina Otávio", "desculpa")
  tab = open_tab("/")
  join(tab, "Marina", "Otávio · Sudeste")
  join(tab, "Otávio", "Bianca · Sudeste")
  offer_file(tab, saved(file))
  expect listed(tab, "joined") == ["Marina is taken as Bianca", "Otávio is taken as Bianca"]
  expect summary(tab) == "Nothing in this file is new."
  for label in ["Bring it in", "Board"] { tab.click(label) }
  expect chips(tab, "desculpa (SE)") == ["Sudeste 1/2"] and who_you_are(tab) == "Bianca · Sudeste"
}
