// The tutor's state, and what the learner can do to it. This module knows nothing about the screen.
import ./attempt { Attempt, Hint }
import ./lesson { Lesson }
import ./piece { Letters }
import ./setter { Setter }

// What the tutor has to say about the learner's last move.
pub type Feedback =
  | new_clue
  | credited(Letters)
  | already_solved(Letters)
  | not_a_piece(Letters)
  | hinted(Hint)

pub type Screen = lessons | puzzle | crib

pub type App {
  setter: Setter,
  pub screen: Screen = :lessons,
  pub readonly lesson: Lesson,
  pub readonly attempt: Attempt,
  // The clue that each of the other lessons was left on.
  paused: Map<Lesson, Attempt> = Map(),
  // The number of clues that have been explained in each lesson.
  explained: Map<Lesson, Int> = Map(),
  pub readonly feedback: Feedback = :new_clue,
  // The number of pieces that the learner has found, in all of their clues.
  pub readonly credit: Int = 0,
  pub draft: Text = "",
}
  claim every method { @credit >= old @credit }

pub fn App.new(seed: i128) -> App {
  var setter = Setter.new(seed)
  attempt = Attempt.new(setter.next_clue(:joining))
  App { setter, lesson: :joining, attempt }
}

// Tries the draft as a piece.
pub fn App.submit(edit self) {
  claim @credit - old @credit == @attempt.credit() - (old @attempt).credit()

  letters = letters_in(replace(edit @draft, ""))
  if letters.is_empty() { return }
  @feedback = match @attempt.guess(letters) {
    :credited(_) => {
      @credit += 1
      :credited(letters)
    }
    :already_solved => :already_solved(letters)
    :not_a_piece => :not_a_piece(letters)
  }

  if @feedback is :credited(_) { @count_if_finished() }
}

// Solvers write their working as in "s(tar)t" or "car + pet".
const separators = ascii_set(" ()+-")

fn letters_in(draft: Str) -> Letters {
  draft.upper_ascii().bytes.filter(byte => not separators.has(byte))
}

pub fn App.ask_for_hint(edit self) {
  hint = @attempt.hint() else return
  @feedback = :hinted(hint)
  @count_if_finished()
}

fn App.count_if_finished(edit self) {
  if @attempt.is_finished() { @explained.increment(@lesson) }
}

pub fn App.explained_count(self, lesson: Lesson) -> Int { @explained.get(lesson) else 0 }

// Each lesson carries on from where it was left.
pub fn App.choose_lesson(edit self, lesson: Lesson) {
  if lesson == @lesson { return }
  @paused[@lesson] = @attempt
  @lesson = lesson
  @start(@paused.swap_remove(lesson) else Attempt.new(@setter.next_clue(lesson)))
}

pub fn App.next_clue(edit self) { @start(Attempt.new(@setter.next_clue(@lesson))) }

fn App.start(edit self, take attempt: Attempt) {
  @attempt = attempt
  @feedback = :new_clue
  @draft.clear()
}
