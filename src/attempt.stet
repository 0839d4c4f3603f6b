// A learner's progress through one clue.
import ./clue { Clue }
import ./piece { Letters, Piece }

pub type Attempt {
  pub readonly clue: Clue,
  // The pieces that the learner found. Each earns one credit.
  pub readonly typed: Set<Letters> = Set(),
}

pub type Verdict = credited(Piece) | already_solved | not_a_piece

pub fn Attempt.new(take clue: Clue) -> Attempt { Attempt { clue } }

pub fn Attempt.is_solved(self, piece: Piece) -> Bool { @typed.has(piece.letters) }

// Knowing the answer isn't enough. The learner has to be able to explain it.
pub fn Attempt.is_finished(self) -> Bool { @clue.wordplay.layers().all(piece => @is_solved(piece)) }

pub fn Attempt.credit(self) -> Size { @typed.size }

spec fn Attempt.has_piece(self, letters: [u8]) -> Bool {
  any piece in @clue.wordplay.all_layers() { piece.letters == letters }
}

pub fn Attempt.guess(edit self, letters: Letters) -> Verdict {
  // A correct piece earns credit the first time, whatever else is solved, and nothing else does.
  spec is_earned = (old self).has_piece(letters) and not (old @typed).has(letters)
  claim (result is :credited(_)) == is_earned
  claim @credit() == (old self).credit() + if is_earned { 1 } else { 0 }
  claim every other: Letters {
    @typed.has(other) == ((old @typed).has(other) or (other == letters and is_earned))
  }

  claim identical(self, Attempt { ..old self, typed: @typed })

  layers = @clue.wordplay.layers()
  piece = layers.first_where(layer => layer.letters == letters) else return :not_a_piece
  if @is_solved(piece) { return :already_solved }

  @typed.add(letters)
  :credited(piece)
}

// Swapping two guesses changes nothing, so any order of the same guesses ends the same way.
pub fn order_is_ignored(attempt: Attempt, first: Letters, second: Letters) -> Bool {
  claim result

  var one = copy attempt, other = copy attempt
  _ = one.guess(first)
  _ = one.guess(second)
  _ = other.guess(second)
  _ = other.guess(first)
  one.typed == other.typed and one.credit() == other.credit()
}
