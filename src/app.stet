// The tutor's state, and what the learner can do to it. This module knows nothing about the screen.
import ./attempt { Attempt, Hint, SavedAttempt }
import ./clue
import ./grammar { Reading, is_reading }
import ./guess { letters_in, spelled_by }
import ./judge { can_set }
import ./lesson { Lesson }
import ./piece { Letters, Piece }
import ./progress { Progress }
import ./second_look { Line, Waiting }
import ./setter { Setter }

// What the tutor has to say about the learner's last move.
pub type Feedback =
  | new_clue
  | credited(Letters)
  | found_again(Letters)  // It earned its credit on an earlier look.
  | already_solved(Letters)
  | not_a_piece(Letters)
  | hinted(Hint)

pub type Screen = lessons | puzzle | crib

// A line of the menu.
pub type Choice = lesson(Lesson) | second_look

// Why the screens say "Not saved".
pub type NotSaved = no_home | failed_in(Path)

// Guesses and hints go to the open clue. This says where that's kept.
type Place =
  | in_lesson             // It's the clue of the last lesson that was opened.
  | in_line(at: Size)     // It's open in Second look, and keeps its place in the line meanwhile.
  | out_of_line(Attempt)  // It was just finished in Second look, and is only here to be read.

pub type App {
  setter: Setter,
  pub screen: Screen = :lessons,
  // Where the menu's highlight is. That lesson isn't opened until the learner starts it.
  pub highlighted: Choice = :lesson(:joining),
  // The last lesson that was opened.
  pub readonly lesson: Lesson,
  // The clue of each lesson that has been opened.
  attempts: Map<Lesson, Attempt>,
  // The number of clues that have been explained in each lesson.
  explained: Map<Lesson, Int> = Map(),
  pub readonly line: Line = Line.new(),
  place: Place = :in_lesson,
  pub readonly feedback: Feedback = :new_clue,
  // The number of pieces that the learner has found, counting each once, in all of their clues.
  pub readonly credit: Int = 0,
  pub draft: Text = "",
  // This is none while progress is saved, or if the learner asked for nothing to be.
  pub not_saved: NotSaved? = none,
}
  claim every method { @credit >= old @credit }
  claim every method except [submit] { @credit == old @credit }

  // Every clue that the learner can work on has passed the judge, so it's fair, and a restart
  // doesn't drop it.
  claim every _, attempt in @attempts { can_set(attempt.clue) }

  claim @attempts.has(@lesson)
  claim match @place {
    :in_lesson => is_true_of(@feedback, @attempts[@lesson])
    :in_line(at) => at < @line.clues.size
      and @line.clues[at].wait == 0
      and is_true_of(@feedback, @line.clues[at].attempt)
    :out_of_line(attempt) =>
      can_set(attempt.clue) and attempt.is_all_solved() and is_true_of(@feedback, attempt)
  }

pub spec fn is_true_of(feedback: Feedback, attempt: Attempt) -> Bool {
  match feedback {
    :new_clue => true
    :credited(letters) => attempt.typed.has(letters) and not attempt.earned_earlier.has(letters)
    :found_again(letters) => attempt.typed.has(letters) and attempt.earned_earlier.has(letters)
    :already_solved(letters) => attempt.typed.has(letters) or attempt.revealed.has(letters)
    :not_a_piece(letters) => not attempt.has_piece(letters)
    :hinted(hint) => attempt.clue.wordplay.all_layers().has(hint.piece)
      and attempt.outlined.has(hint.piece.letters)
      and (hint.help is not :first_letter or attempt.first_letter_shown.has(hint.piece.letters))
      and (hint.help is not :whole_piece or attempt.revealed.has(hint.piece.letters))
  }
}

pub fn App.new(seed: i128) -> App {
  var setter = Setter.new(seed)
  var attempts = Map<Lesson, Attempt>()
  attempts[:joining] = Attempt.new(setter.next_clue(:joining))
  App { setter, lesson: :joining, attempts }
}

// The open clue.
pub fn App.attempt(self) -> read Attempt {
  claim can_set(result.clue) and is_true_of(@feedback, result)

  match @place {
    :in_lesson => @attempts[@lesson]
    :in_line(at) => @line.clues[at].attempt
    :out_of_line(attempt) => attempt
  }
}

pub fn App.is_second_look(self) -> Bool { @place is not :in_lesson }

pub fn App.progress(self) -> Progress {
  claim every lesson, attempt in @attempts {
    result.attempts.get(lesson) is some(saved) and saved.is_of(attempt)
  }

  var attempts = Map<Lesson, SavedAttempt>()
  for lesson, attempt in @attempts {
    invariant every done, earlier in @attempts {
      if not _rest.has(done) { attempts.get(done) is some(saved) and saved.is_of(earlier) }
    }

    attempts[lesson] = attempt.saved()
  }

  Progress {
    credit: @credit,
    last_lesson: @lesson,
    attempts,
    explained: @explained,
    answers: @setter.saved(),
    line: @line.saved(),
  }
}

// Starts at the menu. The seed only chooses the clues that are set from now on.
pub fn App.restore(saved: Progress, seed: i128) -> App {
  claim every lesson: Lesson {
    every was: Attempt {
      if saved.attempts.has(lesson) and saved.attempts[lesson].is_of(was) and can_set(was.clue) {
        result.attempts.get(lesson) is some(now) and identical(now, was)
      }
    }
  }

  var setter = Setter.restore(saved.answers, seed), attempts = Map<Lesson, Attempt>()
  for lesson, kept in saved.attempts {
    invariant every _, attempt in attempts { can_set(attempt.clue) }
    invariant every done, earlier in saved.attempts {
      every was: Attempt {
        if not _rest.has(done) and earlier.is_of(was) and can_set(was.clue) {
          attempts.get(done) is some(now) and identical(now, was)
        }
      }
    }

    if Attempt.restore(kept) is some(attempt) { attempts[lesson] = attempt }
  }

  lesson = saved.last_lesson
  if not attempts.has(lesson) { attempts[lesson] = Attempt.new(setter.next_clue(lesson)) }
  App {
    setter,
    highlighted: :lesson(lesson),
    lesson,
    attempts,
    explained: saved.explained,
    line: Line.restore(saved.line),
    credit: saved.credit,
  }
}

// Nothing calls this. It's here to carry the claims about `progress` and `restore` together: with
// the same stock, stopping and starting again keeps the credit, the clues and the line.
pub fn restarted(app: App, seed: i128) -> App {
  claim result.credit == app.credit and result.lesson == app.lesson
  claim identical(result.explained, app.explained)
  claim result.keeps_lessons_of(app)
  claim identical(result.line, app.line)

  saved = app.progress()
  restored = App.restore(saved, seed)
  prove every lesson: Lesson {
    if app.attempts.get(lesson) is some(was) {
      restored.attempts.get(lesson) is some(now) and identical(now, was)
    }
  } by {
    if app.attempts.get(lesson) is some(was) {
      prove can_set(was.clue)
      prove saved.attempts.has(lesson) and saved.attempts[lesson].is_of(was)
    }
  }

  restored
}

// Tries the draft as a piece.
pub fn App.submit(edit self) {
  claim @credit - old @credit == @attempt().credit() - (old self).attempt().credit()
  claim @keeps_other_lessons_of(old self)

  // If it spells an unsolved piece, it solves that piece alone. It earns one credit just if it
  // does, and the piece has earned none on an earlier look.
  spec was = (old self).attempt()
  spec guess = spelled_by(old @draft)
  spec is_found = guess.size > 0
    and was.has_piece(guess)
    and not was.typed.has(guess)
    and not was.revealed.has(guess)
  spec is_earned = is_found and not was.earned_earlier.has(guess)
  claim @credit == old @credit + if is_earned { 1 } else { 0 }
  claim every other: Letters {
    @attempt().typed.has(other) == (was.typed.has(other) or (other == guess and is_found))
  }

  claim @attempt().clue == was.clue
    and @attempt().outlined == was.outlined
    and @attempt().first_letter_shown == was.first_letter_shown
    and @attempt().revealed == was.revealed
    and @attempt().earned_earlier == was.earned_earlier

  // What the tutor says is about this guess, and it only says yes to one that has just earned
  // credit.
  claim if guess.size > 0 {
    match @feedback {
      :credited(said) => said == guess and is_earned
      :found_again(said) => said == guess and is_found and not is_earned
      :already_solved(said) | :not_a_piece(said) => said == guess and not is_found
      :new_clue | :hinted(_) => false
    }
  }

  // The line is cleared, and a guess with nothing left doesn't change what the tutor says.
  claim @draft.is_empty()
  claim if guess.size == 0 { identical(@feedback, old @feedback) }

  // A piece that the learner got by reading the clue correctly is never turned down.
  claim every reading: Reading {
    if is_reading(clue.printed(was.clue.definition, was.clue.wordplay), reading)
        and reading.wordplay.letters.size == was.clue.answer.size {
      every piece in reading.wordplay.all_layers() {
        if piece.letters == guess { @attempt().is_solved(piece) }
      }
    }
  } by {
    grammar.pieces_are_capitals(reading.wordplay)
  }

  letters = letters_in(replace(edit @draft, ""))
  if letters.is_empty() { return }

  var attempt = copy @attempt()
  feedback: Feedback = match attempt.guess(letters) {
    :credited(_) => {
      @credit += 1
      :credited(letters)
    }
    :found_again => :found_again(letters)
    :already_solved => :already_solved(letters)
    :not_a_piece => :not_a_piece(letters)
  }

  @record_move(attempt, feedback)
  if feedback is :credited(_) | :found_again(_) { @count_if_finished() }
}

pub fn App.ask_for_hint(edit self) {
  claim @keeps_other_lessons_of(old self)

  // Until the clue is finished, it tells of an unsolved piece whose smaller pieces were solved.
  spec was = (old self).attempt()
  claim was.is_all_solved()
    or (@feedback is :hinted(hint)
      and not was.is_solved(hint.piece)
      and every smaller in hint.piece.all_smaller() { was.is_solved(smaller) })

  // It shows nothing of any other piece, and leaves the learner's own work alone.
  claim every letters: Letters {
    (@feedback is :hinted(hint) and hint.piece.letters == letters)
      or (@attempt().outlined.has(letters) == was.outlined.has(letters)
        and @attempt().first_letter_shown.has(letters) == was.first_letter_shown.has(letters)
        and @attempt().revealed.has(letters) == was.revealed.has(letters))
  }

  claim @attempt().clue == was.clue and @attempt().typed == was.typed and @draft == old @draft
  claim @attempt().earned_earlier == was.earned_earlier

  // A first letter is that of an outlined piece, and isn't all of it. It solves nothing, and
  // changes no credit, count or place in Second look.
  claim if not was.is_all_solved() and @feedback is :hinted(hint) and hint.help is :first_letter {
    was.outlined.has(hint.piece.letters)
      and hint.piece.letters.size > 1
      and (every piece: Piece { @attempt().is_solved(piece) == was.is_solved(piece) })
      and @credit == old @credit
      and identical(@explained, old @explained)
      and identical(@place, old @place)
      and identical(@others_in_line(), (old self).others_in_line())
  }

  var attempt = copy @attempt()
  hint = attempt.hint() else return
  @record_move(attempt, :hinted(hint))
  @count_if_finished()
}

// Puts the open clue back in its place, as a guess or a hint has left it.
fn App.record_move(edit self, attempt: Attempt, feedback: Feedback) {
  proved require can_set(attempt.clue) and is_true_of(feedback, attempt)
  proved require if @place is :out_of_line(_) { attempt.is_all_solved() }
  claim identical(@attempt(), attempt) and identical(@feedback, feedback)
  claim identical(@others_in_line(), (old self).others_in_line())

  @feedback = feedback
  match @place {
    :in_lesson => @attempts[@lesson] = attempt
    :in_line(at) => @line.update(at, attempt)
    :out_of_line(_) => @place = :out_of_line(attempt)
  }
}

fn App.count_if_finished(edit self) {
  claim identical(@attempt(), (old self).attempt())

  // A finished clue brings each of the others one closer, and joins them just if a piece of it was
  // revealed.
  spec was = (old self).others_in_line()
  spec attempt = (old self).attempt()
  spec joins = attempt.is_all_solved() and not attempt.revealed.is_empty()
  claim if attempt.is_all_solved() {
    @place is not :in_line(_) and @line.clues.size == was.size + if joins { 1 } else { 0 }
  } else {
    identical(self, old self)
  }

  claim if attempt.is_all_solved() {
    every at in 0..was.size {
      identical(@line.clues[at].attempt, was[at].attempt)
        and @line.clues[at].wait == max(was[at].wait - 1, 0)
    }
  }

  claim if joins {
    @line.clues[was.size].wait == 3 and @line.clues[was.size].attempt.is_another_look_at(attempt)
  }

  claim if @is_second_look() { identical(@explained, old @explained) }

  if not @attempt().is_finished() { return }
  if @place is :in_lesson { @explained.increment(@lesson) }
  if @place is :in_line(at) { @place = :out_of_line(@line.remove(at)) }
  @line.count_finished_clue()
  if not @attempt().revealed.is_empty() { @line.join(@attempt()) }
}

// The clues in the line, apart from the open one.
spec fn App.others_in_line(self) -> [Waiting] {
  if @place is :in_line(at) { @line.clues[..at] + @line.clues[at + 1..] } else { @line.clues }
}

pub fn App.explained_count(self, lesson: Lesson) -> Int { @explained.get(lesson) else 0 }

// Each lesson carries on from where it was left.
pub fn App.choose_lesson(edit self, lesson: Lesson) {
  claim @lesson == lesson and not @is_second_look()
  claim identical(@line, old @line)
  claim @keeps_lessons_of(old self)

  if lesson == @lesson and @place is :in_lesson { return }
  @clear_feedback_and_draft()
  if not @attempts.has(lesson) { @attempts[lesson] = Attempt.new(@setter.next_clue(lesson)) }
  (@lesson, @place) = (lesson, :in_lesson)
}

spec fn App.keeps_lessons_of(self, earlier: App) -> Bool {
  every lesson: Lesson {
    if earlier.attempts.get(lesson) is some(was) {
      @attempts.get(lesson) is some(now) and identical(now, was)
    }
  }
}

// Every lesson's clue is as it was, unless that was the open one.
spec fn App.keeps_other_lessons_of(self, earlier: App) -> Bool {
  every lesson: Lesson {
    (earlier.place is :in_lesson and lesson == earlier.lesson)
      or identical(@attempts.get(lesson), earlier.attempts.get(lesson))
  }
}

// Opens the first clue that's due. Returns false, and changes nothing, if there's none.
pub fn App.choose_second_look(edit self) -> Bool {
  claim if result { @is_second_look() } else { identical(self, old self) }
  claim identical(@line, old @line)
  claim @keeps_lessons_of(old self)

  if @place is :in_line(_) { return true }
  at = @line.find_due() else return false
  @clear_feedback_and_draft()
  @place = :in_line(at)
  true
}

// Whether another clue follows the one that's just finished. A lesson always has one.
pub fn App.has_next_clue(self) -> Bool { @place is :in_lesson or @line.due_count() > 0 }

// Moves on from a clue of Second look, to the next that's due. Returns false if there's none.
pub fn App.next_look(edit self) -> Bool {
  proved require @is_second_look()
  claim @is_second_look() == result

  // A clue that's skipped goes to the back, and the others stay as they were.
  spec was = (old self).attempt()
  claim if not was.is_all_solved() {
    second_look.has_joined((old self).others_in_line(), was, @line.clues)
  }

  claim if old @place is :out_of_line(_) { identical(@line, old @line) }
  claim @keeps_lessons_of(old self)

  @clear_feedback_and_draft()
  if @place is :in_line(at) {
    skipped = @line.remove(at)
    @line.join(skipped)
  }

  @place = if @line.find_due() is some(at) { :in_line(at) } else { :in_lesson }
  @is_second_look()
}

pub fn App.next_clue(edit self) {
  proved require not @is_second_look()

  // Nothing of the new clue is on show, and the other lessons keep theirs.
  claim @attempt().is_blank() and @attempt().earned_earlier.is_empty()
  claim @lesson == old @lesson
  claim @keeps_other_lessons_of(old self)

  // A clue that's skipped after any hint joins the line, which is otherwise left as it was. The
  // first hint is always an outline.
  spec was = (old self).attempt()
  claim if not was.is_all_solved() and not was.outlined.is_empty() {
    second_look.has_joined(old @line.clues, was, @line.clues)
  } else {
    identical(@line, old @line)
  }

  @clear_feedback_and_draft()
  if not @attempt().is_finished() and @attempt().has_had_hint() { @line.join(@attempt()) }
  @attempts[@lesson] = Attempt.new(@setter.next_clue(@lesson))
}

// Both are about the open clue, so call this before opening another.
fn App.clear_feedback_and_draft(edit self) {
  @feedback = :new_clue
  @draft.clear()
}
