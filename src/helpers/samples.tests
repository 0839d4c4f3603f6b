// Wordplay that's written by hand, for the other tests to share.
import ../attempt { Attempt }
import ../clue { Clue, Definition }
import ../piece { Piece, Side, Signal }

pub fn before(words: Str) -> Signal { Signal { words, side: :before } }
pub fn after(words: Str) -> Signal { Signal { words, side: :after } }

pub fn clue_for(definition: Str, wordplay: Piece, side: Side = :before) -> Clue {
  Clue.of(wordplay.letters, Definition { words: definition, side }, wordplay)
    else panic("its pieces all differ")
}

// "rodent turned inside street" is RAT, reversed to TAR, in ST.
pub fn start_wordplay() -> Piece {
  tar = piece.reverse(after("turned"), piece.stands_for("rodent", "RAT"))
  piece.wrap(before("inside"), piece.stands_for("street", "ST"), tar, 1)
}

pub fn start_clue() -> Clue { clue_for("begin", start_wordplay()) }

// The clue for START, after these guesses. A ? asks for a hint, and a / begins another look.
pub fn start_after(moves: Str) -> Attempt {
  var attempt = Attempt.new(start_clue())
  for word in moves.words() {
    match word {
      "?" => _ = attempt.hint()
      "/" => attempt = attempt.again()
      else => _ = attempt.guess(copy word.bytes)
    }
  }

  attempt
}
