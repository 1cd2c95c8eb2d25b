// Compares searching with a plain model, on glossaries that are drawn at random.
import random
import ./card { Card, CardId }
import ./fixtures { ana, mother, pick, six_people }

const words: List<Text> = [
  "abóbora", "jerimum", "Mão fechada", "Letra S", "avó", "avô", "pé-de-boi",
]

fn drawn_board(edit rng: random.Rng) -> Board {
  var board = six_people()
  for part in Part.all {
    for _ in 0..rng.below(4) {
      (usual, other) = (pick(edit rng, words), pick(edit rng, words))
      board.change_glossary(it => it.link(part, usual, other))
    }
  }

  for _ in 0..4 {
    [meaning, handshape, location, movement, expression] =
      Part.all.map(_ => pick(edit rng, words))[..] else panic("a sign has five parts")
    _ = board.propose(ana, Description {
      ..mother,
      meaning,
      handshape,
      location,
      movement,
      expression,
    })
  }

  board
}

fn found(board: Board, typed: Str) -> List<CardId> {
  search = Search(board, typed)
  overview.summaries(board, []).filter(it => search.finds(it)).map(it => it.id)
}

fn is_name_on(board: Board, card: Card, name: Str) -> Bool {
  Part.all.any(part => {
    board.glossary.head(part, name) == board.glossary.head(part, card.description().words(part))
  })
}

// Returns a few letters from anywhere in a word, with or without their accents.
fn any_piece(edit rng: random.Rng) -> Text {
  word = pick(edit rng, words)
  letters = word.chars.list()
  start = rng.below(letters.size)
  piece = letters[start..=start + rng.below(letters.size - start)].map(it => "{it}").join("")
  if rng.below(2) == 0 { piece } else { text_search.fold(piece) }
}

test "a search finds just the cards that have each of its words in some name for one of their parts" {
  var rng = random.new(each(0..100))
  board = drawn_board(edit rng)
  for _ in 0..20 {
    typed = List.filled_by(1 + rng.below(2), _ => any_piece(edit rng)).join(" ")
    expect found(board, typed) == board.cards.keys().filter(id => {
      names = words.filter(name => is_name_on(board, board.cards[id], name))
      is_name_on(board, board.cards[id], typed)
        or typed.words().list().all(piece => names.any(name => text_search.contains(name, piece)))
    })
  }
}

test "a whole name finds its cards, however it's punctuated" {
  var rng = random.new(each(0..20))
  board = drawn_board(edit rng)
  expect found(board, "Pé, de boi.")
    == board.cards.keys().filter(id => is_name_on(board, board.cards[id], "pé-de-boi"))
}
