import ./app { App }
import ./attempt { Attempt }
import ./clue { Definition }
import ./judge { can_set }
import ./piece { Piece }
import ./helpers/samples { after, before }

// Joining has a clue with a piece outlined, Wrapping has a blank one, and two more are in the line.
fn sample() -> Progress {
  var app = App.new(4392)
  app.choose_lesson(:wrapping)
  app.choose_lesson(:joining)
  while not app.attempt().is_finished() { app.ask_for_hint() }
  app.next_clue()
  app.ask_for_hint()
  app.next_clue()
  app.ask_for_hint()
  Progress { ..app.progress(), credit: 11 }
}

test "progress that's cut short, added to or damaged anywhere isn't whole" {
  whole = encode(sample())
  expect decode(whole) == sample() and decode(whole + [0]) is none
  for at in 0..whole.size {
    var damaged = copy whole
    damaged[at] ^= 1
    expect decode(whole[..at]) is none and decode(damaged) is none
  }
}

fn blank(words: Str, wordplay: Piece) -> SavedAttempt {
  SavedAttempt {
    definition: Definition { words, side: :before },
    wordplay,
    typed: Set(),
    outlined: Set(),
    revealed: Set(),
    earned_earlier: Set(),
  }
}

// Clues that an earlier stock might have had.
fn retired() -> SavedAttempt {
  rape = piece.anagram(before("wild"), piece.as_written("reap"), "RAPE") else panic("it's one")
  each(
    blank("fruit", piece.join(after("with"), piece.stands_for("good", "G"), rape)),
    blank("celebrity", piece.reverse(before("retreating"), piece.stands_for("rodents", "RATS"))),
    blank("celebrity", piece.reverse(after("turned"), piece.stands_for("no such cue", "RATS"))),
  )
}

test "a clue that's now barred, unfair or out of stock is dropped from the line" {
  var saved = sample()
  saved.line.insert(each(0..=2), SavedWaiting { attempt: retired(), wait: 0 })
  read_back = decode(encode(saved)) else panic("it's whole")
  expect App.restore(read_back, 1).progress() == sample()
}

test "a lesson whose clue is dropped sets a new one, and the rest stays" {
  lesson = each(Lesson.joining, Lesson.wrapping)
  var saved = sample()
  saved.attempts[lesson] = retired()
  var app = App.restore(saved, 1)
  app.choose_lesson(lesson)
  expect can_set(app.attempt().clue) and not saved.answers.used.has(app.attempt().clue.answer)

  saved.attempts[lesson] = Attempt.new(app.attempt().clue).saved()
  saved.answers.used.add(app.attempt().clue.answer)
  expect app.progress() == Progress { ..saved, last_lesson: lesson }
}
