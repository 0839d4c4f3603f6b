// A whole clue: a plain definition at one end, and wordplay for the same word at the other.
import ./piece { Letters, Piece, Side }
import ./stock

// `side` is where the definition stands, relative to the wordplay.
pub data Definition { words: Text, side: Side }

pub type Clue {
  pub readonly answer: Letters,
  pub readonly definition: Definition,
  pub readonly wordplay: Piece,
}
  // The wordplay makes exactly the letters of the answer.
  claim @wordplay.letters == @answer

  // What the learner types is never two pieces at once.
  claim has_distinct_letters(@wordplay.all_layers())

  // The learner never has to type a barred word, at any layer.
  claim every piece in @wordplay.all_layers() { not stock.is_barred(piece.letters) }

spec fn has_distinct_letters(pieces: [Piece]) -> Bool {
  every i in 0..pieces.size {
    every j in 0..pieces.size {
      if pieces[i].letters == pieces[j].letters { i == j }
    }
  }
}

// Returns none if two of the pieces have the same letters, or if one is a barred word.
pub fn Clue.of(answer: [u8], definition: Definition, take wordplay: Piece) -> Clue? {
  proved require wordplay.letters == answer
  claim if result is some(made) { made.definition == definition and made.wordplay == wordplay }
  claim (result is not none)
    == (has_distinct_letters(wordplay.all_layers())
      and every piece in wordplay.all_layers() { not stock.is_barred(piece.letters) })

  layers = wordplay.layers()
  if layers.any(layer => stock.is_barred(layer.letters)) { return none }
  for i, layer in layers {
    if layers[..i].any(earlier => earlier.letters == layer.letters) { return none }
  }

  Clue { answer, definition, wordplay }
}

// The words of a clue that has this definition and wordplay.
pub spec fn printed(definition: Definition, wordplay: Piece) -> [u8] {
  match definition.side {
    :before => piece.spaced(definition.words, wordplay.printed())
    :after => piece.spaced(wordplay.printed(), definition.words)
  }
}

// The clue as a crossword prints it, apart from the answer's length.
pub fn Clue.text(self) -> Text {
  claim result.bytes.lower_ascii() == printed(@definition, @wordplay).lower_ascii()

  capitalized(match @definition.side {
    :before => "{@definition.words} {@wordplay.wording()}"
    :after => "{@wordplay.wording()} {@definition.words}"
  })
}

// The stock is all ASCII.
pub fn capitalized(words: Str) -> Text {
  claim result.bytes.lower_ascii() == words.bytes.lower_ascii()

  initial = words.first_bytes(1)
  initial.upper_ascii() + words[initial.size..]
}
