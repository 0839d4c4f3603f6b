// The three steps of a hint: an outline, a first letter and the whole piece.
import ../helpers/keys { ctrl_n }
import ../helpers/play { Play, screen_after }
import ../lesson { Lesson }

// The remark's two rows, as one line.
fn remark_on(screen: Str) -> Text { screen.lines()[19..21].join(" ").words().list().join(" ") }

// Checks the label of an unsolved piece, in its box and at the start of its row.
fn expect_outline(screen: Str, label: Str, explanation: Str) {
  expect screen.lines().any(line => line.contains("╰") and line.contains(" {label} "))
  expect screen.contains("│ {label.pad_end(10)}{explanation}")
}

// On "Bill allow pill", for TAB + LET.
fn pill_game() -> Play {
  var play = Play.new()
  expect play.press("1" + ctrl_n.repeat(3)).contains("Bill allow pill (6)")
  play
}

const about_bill = "another way to say “bill”"

test "a hint doesn't disturb what's being typed" {
  expect screen_after("ai?").contains("Hint: try crossword shorthand for “left” (1 letter).")
  expect screen_after("ai??").contains("Hint: that piece is L.")
  expect screen_after("ai??r\r").contains("● ● ○ 2 of 3 pieces")
}

test "the second hint shows a first letter, which costs nothing" {
  var play = Play.new()
  var screen = play.press("1l\r?")
  expect_outline(screen, "???", "another way to say “tune”")
  expect screen.contains("┆ tune ┆")
    and remark_on(screen)
      == "Hint: try another way to say “tune” (3 letters). Press ? again for its first letter."

  screen = play.press("?")
  expect_outline(screen, "A??", "another way to say “tune”")
  expect remark_on(screen) == "Hint: that piece starts with A. Press ? again to be told."
  expect screen.contains("┆ tune ┆") and screen.contains("1 of 3 pieces")
  expect screen.contains("Credit 1")

  expect play.press("air\rlair\r").contains("Credit 3")
  expect play.at_menu().contains("0 waiting, 0 due")
}

test "the third hint reveals a piece, and the answer's first letter is in the definition's box" {
  var play = Play.new()
  var screen = play.press("1l\r???")
  expect screen.contains("Hint: that piece is AIR.") and screen.contains("╰ AIR ─╯")
  expect screen.contains("2 of 3 pieces") and screen.contains("Credit 1")

  screen = play.press("??")
  expect_outline(screen, "L???", "L then AIR")
  expect screen.lines().any(line => line.contains("╰┄┄┄ L??? ┄┄┄╯")) and screen.count("L???") == 3

  expect play.press("lair\r").contains("Credit 2")
  expect play.at_menu().contains("1 waiting, 0 due")
}

test "a piece of a single letter has no first-letter step, which would give it away" {
  var play = Play.new()
  var screen = play.press("1?")
  expect_outline(screen, "?", "crossword shorthand for “left”")
  expect remark_on(screen).ends_with("(1 letter). Press ? again to be told.")

  screen = play.press("?")
  expect remark_on(screen) == "Hint: that piece is L." and screen.contains("1 of 3 pieces")
  expect play.press("l\r").contains("Already solved.") and play.app.credit == 0
}

test "a first letter leaves the input line alone, and stays through other guesses" {
  var play = pill_game()
  var screen = play.press("ta??")
  expect_outline(screen, "T??", about_bill)
  expect screen.contains("› ta")
  expect remark_on(play.press("\r")) == "Not this time. TA isn't a piece of this clue."
  expect remark_on(play.press("t\r")) == "Not this time. T isn't a piece of this clue."

  screen = play.press("tablet\rlet\r")
  expect screen.contains("Credit 2") and screen.contains("2 of 3 pieces")
  expect_outline(screen, "T??", about_bill)
}

test "Second look brings a clue back without its first letter, and lets it go despite another" {
  var play = pill_game()
  _ = play.press("??{ctrl_n}")
  expect play.at_menu().contains("1 waiting, 0 due")
  _ = play.press("1")
  for _ in 0..3 {
    for piece in play.clue().wordplay.layers() { _ = play.press("{piece.text()}\r") }
    _ = play.press("\r")
  }

  // The one box is the working's.
  screen = play.at_menu("8")
  expect screen.contains("Bill allow pill (6)") and screen.count("╭") == 1
  expect_outline(play.press("?"), "???", about_bill)
  expect_outline(play.press("?"), "T??", about_bill)
  for guess in ["tab", "let", "tablet"] {
    credit = play.app.credit
    expect play.press("{guess}\r").contains("Credit {credit + 1}")
  }

  expect play.at_menu().contains("0 waiting, 0 due")
}

test "the remark has room for every hint's offer" (seed: Int, lesson: Lesson) {
  var play = Play.new(seed)
  _ = play.press("{lesson.key}")
  for piece in play.clue().wordplay.layers() {
    letters = piece.text()
    if letters.size > 1 {
      expect remark_on(play.press("?")).ends_with("Press ? again for its first letter.")
      expect remark_on(play.press("?")).contains("starts with {letters[..1]}.")
    } else {
      _ = play.press("?")
    }

    expect remark_on(play.press("")).ends_with("Press ? again to be told.")
    _ = play.press("{letters}\r")
  }

  expect play.app.credit == play.clue().wordplay.layers().size
  expect play.at_menu().contains("0 waiting, 0 due")
}
