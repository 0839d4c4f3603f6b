// A learner's progress through one clue.
import bytes { Bytes }
import ./clue { Clue, Definition }
import ./judge { can_set }
import ./piece { Letters, Piece }

pub type Attempt {
  pub readonly clue: Clue,
  // The pieces that the learner found. Each earns one credit, unless it did on an earlier look.
  pub readonly typed: Set<Letters> = Set(),
  // The pieces of which a hint has shown the words and device, the first letter, and every letter.
  pub readonly outlined: Set<Letters> = Set(),
  pub readonly first_letter_shown: Set<Letters> = Set(),
  pub readonly revealed: Set<Letters> = Set(),
  // The pieces that earned their credit on earlier looks at this clue.
  pub readonly earned_earlier: Set<Letters> = Set(),
}
  // No hint has shown a step before its smaller pieces were solved.
  claim every piece in @clue.wordplay.all_layers() {
    if @outlined.has(piece.letters) or @revealed.has(piece.letters) {
      every smaller in piece.all_smaller() {
        @typed.has(smaller.letters) or @revealed.has(smaller.letters)
      }
    }
  }

  // A first letter is only shown in an outline, and is never the whole of its piece.
  claim every letters in @first_letter_shown { @outlined.has(letters) and letters.size > 1 }

pub type Verdict = credited(Piece) | found_again | already_solved | not_a_piece

// What the hints on a piece show, in order.
pub type Help = outline | first_letter | whole_piece

pub data Hint { piece: Piece, help: Help }

pub fn Attempt.new(take clue: Clue) -> Attempt { Attempt { clue } }

// The same clue with nothing on show, for another look.
pub fn Attempt.again(self) -> Attempt {
  claim result.is_another_look_at(self)

  Attempt { clue: @clue, earned_earlier: @earned_earlier.union(@typed) }
}

// It remembers every piece that has earned credit, however many looks ago, and no other.
pub spec fn Attempt.is_another_look_at(self, earlier: Attempt) -> Bool {
  @clue == earlier.clue
    and @is_blank()
    and every letters: Letters { @has_earned(letters) == earlier.has_earned(letters) }
}

pub spec fn Attempt.is_blank(self) -> Bool {
  @typed.is_empty()
    and @outlined.is_empty()
    and @first_letter_shown.is_empty()
    and @revealed.is_empty()
}

pub spec fn Attempt.has_earned(self, letters: Letters) -> Bool {
  @typed.has(letters) or @earned_earlier.has(letters)
}

pub fn Attempt.is_solved(self, piece: Piece) -> Bool {
  @typed.has(piece.letters) or @revealed.has(piece.letters)
}

// Knowing the answer isn't enough. The learner has to be able to explain it.
pub fn Attempt.is_finished(self) -> Bool {
  claim result == @is_all_solved()

  @clue.wordplay.layers().all(piece => @is_solved(piece))
}

pub spec fn Attempt.is_all_solved(self) -> Bool {
  every piece in @clue.wordplay.all_layers() {
    @typed.has(piece.letters) or @revealed.has(piece.letters)
  }
}

// The first hint on any piece is its outline, which is never taken back.
pub fn Attempt.has_had_hint(self) -> Bool { not @outlined.is_empty() }

// What this look at the clue has earned.
pub fn Attempt.credit(self) -> Size { @typed.count(letters => not @earned_earlier.has(letters)) }

pub spec fn Attempt.has_piece(self, letters: [u8]) -> Bool {
  any piece in @clue.wordplay.all_layers() { piece.letters == letters }
}

pub fn Attempt.guess(edit self, letters: Letters) -> Verdict {
  // A correct piece earns credit the first time, whatever else is solved, and nothing else does.
  spec is_found = (old self).has_piece(letters)
    and not (old @typed).has(letters)
    and not (old @revealed).has(letters)
  spec is_earned = is_found and not (old @earned_earlier).has(letters)
  claim (result is :credited(_)) == is_earned
  claim (result is :found_again) == (is_found and not is_earned)
  claim @credit() == (old self).credit() + if is_earned { 1 } else { 0 }
  claim every other: Letters {
    @typed.has(other) == ((old @typed).has(other) or (other == letters and is_found))
  }

  claim identical(self, Attempt { ..old self, typed: @typed })

  layers = @clue.wordplay.layers()
  piece = layers.first_where(layer => layer.letters == letters) else return :not_a_piece
  if @is_solved(piece) { return :already_solved }

  @typed.add(letters)
  if @earned_earlier.has(letters) { :found_again } else { :credited(piece) }
}

// Nothing calls this. It's here to carry a claim about several calls of `guess`: swapping two
// guesses changes nothing, so any order of the same guesses ends the same way.
pub fn order_is_ignored(attempt: Attempt, first: Letters, second: Letters) -> Bool {
  claim result

  var one = copy attempt, other = copy attempt
  _ = one.guess(first)
  _ = one.guess(second)
  _ = other.guess(second)
  _ = other.guess(first)
  one.typed == other.typed and one.credit() == other.credit()
}

// Returns the first unsolved piece of `whole`, working from the inside out.
fn Attempt.next_step(self, whole: Piece) -> Piece? {
  claim (result is none) == every piece in whole.all_layers() { @is_solved(piece) }
  claim if result is some(step) {
    whole.all_layers().has(step)
      and not @is_solved(step)
      and every smaller in step.all_smaller() { @is_solved(smaller) }
  }

  inner = match whole.recipe {
    :stands_for(_) | :as_written(_) => none
    :changed(_, _, source) => @next_step(source)
    :joined(_, one, other) | :wrapped(_, one, other, _) => @next_step(one) else @next_step(other)
  }

  if inner is not none or @is_solved(whole) { inner } else { whole }
}

// A piece of a single letter has no first-letter step, which would give all of it away.
pub fn Attempt.next_help(self, piece: Piece) -> Help {
  if not @outlined.has(piece.letters) { return :outline }
  if piece.letters.size > 1 and not @first_letter_shown.has(piece.letters) {
    :first_letter
  } else {
    :whole_piece
  }
}

pub fn Attempt.hint(edit self) -> Hint? {
  // There's a hint until the clue is finished.
  claim (result is none) == (old self).is_all_solved()

  // It's about an unsolved piece of this clue, whose smaller pieces were already solved.
  claim if result is some(hint) {
    @clue.wordplay.all_layers().has(hint.piece)
      and not (old self).is_solved(hint.piece)
      and every smaller in hint.piece.all_smaller() { (old self).is_solved(smaller) }
  }

  // It shows something new of that piece and nothing of any other, and it costs no credit.
  claim if result is some(hint) {
    spec letters = hint.piece.letters
    spec lacks_first_letter = letters.size > 1 and not (old @first_letter_shown).has(letters)
    match hint.help {
      :outline => not (old @outlined).has(letters)
      :first_letter => (old @outlined).has(letters) and lacks_first_letter
      :whole_piece => (old @outlined).has(letters) and not lacks_first_letter
    }
  }

  claim every letters: Letters {
    spec is_hinted = result is some(hint) and hint.piece.letters == letters
    @outlined.has(letters) == ((old @outlined).has(letters) or is_hinted)
      and @first_letter_shown.has(letters)
        == ((old @first_letter_shown).has(letters) or (is_hinted and result?.help == :first_letter))
      and @revealed.has(letters)
        == ((old @revealed).has(letters) or (is_hinted and result?.help == :whole_piece))
  }

  claim identical(self, Attempt {
    ..old self,
    outlined: @outlined,
    first_letter_shown: @first_letter_shown,
    revealed: @revealed,
  })

  piece = try @next_step(@clue.wordplay)
  help = @next_help(piece)
  match help {
    :outline => @outlined.add(piece.letters)
    :first_letter => @first_letter_shown.add(piece.letters)
    :whole_piece => @revealed.add(piece.letters)
  }

  Hint { piece, help }
}

// An attempt whose clue may no longer be one that the tutor would set.
pub data SavedAttempt {
  definition: Definition,
  wordplay: Piece,
  typed: Set<Letters>,
  outlined: Set<Letters>,
  first_letter_shown: Set<Letters> = Set(),  // Older files don't have this.
  revealed: Set<Letters>,
  earned_earlier: Set<Letters>,
}
  where has_hints_in_order(wordplay, typed, outlined, revealed)
    and first_letter_shown.all(letters => outlined.has(letters) and letters.size > 1)

// Learners' files have the field under its first name.
pub SavedAttempt is Bytes { first_letter_shown as "started" }

fn has_hints_in_order(
  wordplay: Piece,
  typed: Set<Letters>,
  outlined: Set<Letters>,
  revealed: Set<Letters>,
) -> Bool {
  claim result == every piece in wordplay.all_layers() {
    if outlined.has(piece.letters) or revealed.has(piece.letters) {
      every smaller in piece.all_smaller() {
        typed.has(smaller.letters) or revealed.has(smaller.letters)
      }
    }
  }

  wordplay.layers().all(piece => {
    is_hinted = outlined.has(piece.letters) or revealed.has(piece.letters)
    not is_hinted
      or piece.smaller().all(smaller => typed.has(smaller.letters) or revealed.has(smaller.letters))
  })
}

pub spec fn SavedAttempt.is_of(self, attempt: Attempt) -> Bool {
  @definition == attempt.clue.definition
    and @wordplay == attempt.clue.wordplay
    and identical(@typed, attempt.typed)
    and identical(@outlined, attempt.outlined)
    and identical(@first_letter_shown, attempt.first_letter_shown)
    and identical(@revealed, attempt.revealed)
    and identical(@earned_earlier, attempt.earned_earlier)
}

pub fn Attempt.saved(self) -> SavedAttempt {
  claim result.is_of(self)

  SavedAttempt {
    definition: @clue.definition,
    wordplay: @clue.wordplay,
    typed: @typed,
    outlined: @outlined,
    first_letter_shown: @first_letter_shown,
    revealed: @revealed,
    earned_earlier: @earned_earlier,
  }
}

// Returns none if the stock or the barred words now rule its clue out.
pub fn Attempt.restore(saved: SavedAttempt) -> Attempt? {
  claim if result is some(attempt) { can_set(attempt.clue) and saved.is_of(attempt) }

  // Any other attempt comes back just as it was.
  claim every was: Attempt {
    if saved.is_of(was) and can_set(was.clue) { result is some(now) and identical(now, was) }
  }

  clue = try Clue.of(saved.wordplay.letters, saved.definition, saved.wordplay)
  if not can_set(clue) { return none }
  Attempt {
    clue,
    typed: saved.typed,
    outlined: saved.outlined,
    first_letter_shown: saved.first_letter_shown,
    revealed: saved.revealed,
    earned_earlier: saved.earned_earlier,
  }
}
