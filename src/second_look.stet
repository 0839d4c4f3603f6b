// The line of clues that beat the learner, and are waiting for a second look.
import ./attempt { Attempt, SavedAttempt }
import ./judge { can_set }

pub const key: Char = '8'
pub const title = "Second look"

// The number of other clues that the learner has to finish before a clue is due.
const clues_between_looks = 3

pub type Wait = Int where 0 <= it <= clues_between_looks

pub data Waiting { attempt: Attempt, wait: Wait }

pub type Line { pub readonly clues: List<Waiting> = [] }
  claim every waiting in @clues { can_set(waiting.attempt.clue) }

pub fn Line.new() -> Line { Line {} }

// Sends a clue to the back, with nothing on show.
pub fn Line.join(edit self, attempt: Attempt) {
  proved require can_set(attempt.clue)
  claim has_joined(old @clues, attempt, @clues)

  @clues.push(Waiting { attempt: attempt.again(), wait: clues_between_looks })
}

// Whether `now` is `was` with this clue behind it, blank, and waiting for three others.
pub spec fn has_joined(was: [Waiting], attempt: Attempt, now: [Waiting]) -> Bool {
  now.size == was.size + 1
    and (every at in 0..was.size { identical(now[at], was[at]) })
    and now[was.size].wait == 3
    and now[was.size].attempt.is_another_look_at(attempt)
}

// Call this before the finished clue joins, since it doesn't count toward its own wait.
pub fn Line.count_finished_clue(edit self) {
  claim @clues.size == old @clues.size
  claim every at in 0..@clues.size {
    identical(@clues[at].attempt, (old @clues)[at].attempt)
      and @clues[at].wait == max((old @clues)[at].wait - 1, 0)
  }

  @clues = @clues.map(waiting => Waiting { ..waiting, wait: max(waiting.wait - 1, 0) })
}

// The position of the first clue that's due.
pub fn Line.find_due(self) -> Size? {
  claim match result {
    some(at) => at < @clues.size
      and @clues[at].wait == 0
      and every earlier in 0..at { @clues[earlier].wait > 0 }
    none => every waiting in @clues { waiting.wait > 0 }
  }

  @clues.find_where(waiting => waiting.wait == 0)
}

// Keeps the learner's work on a clue, which stays in its place.
pub fn Line.update(edit self, at: Size, take attempt: Attempt) {
  proved require at < @clues.size and can_set(attempt.clue)

  @clues[at].attempt = attempt
}

pub fn Line.remove(edit self, at: Size) -> Attempt {
  proved require at < @clues.size
  claim identical(result, (old @clues)[at].attempt)
  claim identical(@clues, (old @clues)[..at] + (old @clues)[at + 1..])

  @clues.remove(at).attempt
}

pub fn Line.due_count(self) -> Size { @clues.count(waiting => waiting.wait == 0) }

// How many more clues have to be finished before one is due, or none if none is waiting.
pub fn Line.shortest_wait(self) -> Wait? { @clues.map(waiting => waiting.wait).min() }

pub data SavedWaiting { attempt: SavedAttempt, wait: Wait }

pub spec fn is_saved_as(line: Line, saved: [SavedWaiting]) -> Bool {
  saved.size == line.clues.size and every at in 0..saved.size {
    saved[at].attempt.is_of(line.clues[at].attempt) and saved[at].wait == line.clues[at].wait
  }
}

pub fn Line.saved(self) -> List<SavedWaiting> {
  claim is_saved_as(self, result)

  @clues.map(waiting => SavedWaiting { attempt: waiting.attempt.saved(), wait: waiting.wait })
}

// The clues that can still be set keep their order and their waits.
pub fn Line.restore(saved: [SavedWaiting]) -> Line {
  claim every was: Line {
    if is_saved_as(was, saved) { identical(result, was) }
  }

  var clues = List<Waiting>()
  for at, waiting in saved {
    invariant every was: Line {
      if is_saved_as(was, saved) { identical(clues, was.clues[..at]) }
    }

    attempt = Attempt.restore(waiting.attempt) else continue
    clues.push(Waiting { attempt, wait: waiting.wait })
  }

  Line { clues }
}
