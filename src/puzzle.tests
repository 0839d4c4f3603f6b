import ./piece { Signal }
import ./helpers/samples { after, clue_for, start_after }
import ./stock { Device }

// The middle of the screen, which has 78 columns and 17 rows in a window of 80 by 24.
fn drawn(attempt: Attempt, size: (Int, Int) = (78, 17)) -> Text {
  var session = ui.Session.new(size)
  frame =
    session.render((edit provider) => with ui.View = edit provider { clue_and_working(attempt) })

  frame.text()
}

test "the working names the whole of a long signal" {
  able = piece.behead(after("losing its head"), piece.stands_for("legend", "FABLE"))
  var attempt = Attempt.new(clue_for("competent", able))
  while attempt.hint() is not none {}
  expect drawn(attempt).contains("because of “losing its head”")
}

// This device, at work on the stock's longest word.
fn longest_wordplay(device: Device, signal: Signal) -> Piece {
  word = stock.words.map(entry => entry.letters).max_by(letters => letters.size)
    else panic("the stock has words")
  cued = piece.stands_for("cue", word)
  match device {
    :change(:reverse) => piece.reverse(signal, cued)
    :change(:behead) => piece.behead(signal, cued)
    :change(:curtail) => piece.curtail(signal, cued)
    :change(:anagram) => piece.anagram(signal, piece.as_written(cued.text()), word.sorted())
      else panic("they're the same letters")
    :join =>
      piece.join(signal, piece.stands_for("cue", word[..1]), piece.stands_for("cue", word[1..]))
    :wrap => {
      outer = piece.stands_for("cue", word[..1] + word[2..])
      piece.wrap(signal, outer, piece.stands_for("cue", word[1..2]), 1)
    }
  }
}

// A widget ends in an ellipsis if it's cut short.
fn expect_whole_working(wordplay: Piece) {
  clue = clue_for("definition", wordplay)
  var typed = Attempt.new(clue), hinted = Attempt.new(clue)
  _ = typed.guess(wordplay.letters)
  while hinted.hint() is not none {}
  expect drawn(typed).contains(" +1 ") and not drawn(typed).contains("…")
  expect drawn(hinted).contains(" hint ") and not drawn(hinted).contains("…")
}

test "the working has room for every signal and every cue in the stock" {
  for device in stock.devices {
    for signal in stock.signals(device) { expect_whole_working(longest_wordplay(device, signal)) }
  }

  for size in 1..=letters_width {
    for letters in stock.letters_of_size(size) {
      for cue in stock.cues(letters) { expect_whole_working(piece.stands_for(cue, letters)) }
    }
  }
}

// It may be wrapped, or have the sides of boxes between its words.
fn has_start_clue(screen: Str) -> Bool {
  words = screen.replace("│", " ").replace("┆", " ").words().list()
  words.join(" ").contains("Begin rodent turned inside street (5)")
}

test "a small window doesn't cut off the end of the clue" {
  expect has_start_clue(drawn(start_after("RAT"), (36, 5)))
}

test "the whole clue is shown wherever it would fit by itself" {
  attempt = start_after(each("", "?", "RAT TAR", "ST RAT TAR START"))
  for columns in 6..=78 {
    needed = tui.wrap([tui.Run { text: "{attempt.clue.text()} (5)" }], columns).size
    for rows in needed..=17 { expect has_start_clue(drawn(attempt, (columns, rows))) }
  }
}

test "the working only marks a piece +1 on the look that earned it" {
  screen = drawn(start_after("RAT ST / RAT TAR"))
  expect screen.lines().any(line => line.contains("│ RAT ") and line.contains(" +0 "))
  expect screen.count(" +0 ") == 1 and screen.count(" +1 ") == 1
}
