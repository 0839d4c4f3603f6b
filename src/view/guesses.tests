// What a guess earns, and what the tutor says of it.
import ../helpers/keys { ctrl_n, pasted }
import ../helpers/play { Play, screen_after }

test "a clue starts with nothing solved" {
  screen = screen_after("")
  expect screen.contains("Left tune den (4)") and screen.contains("○ ○ ○ 0 of 3 pieces")
}

test "a piece is credited however it's capitalized or spaced" {
  screen = screen_after("{each("air", "AIR", " a i r ", "(A)+i-r")}\r")
  expect screen.contains("╰ AIR ─╯") and screen.contains("Credit 1")
}

test "a piece is credited once, however it's punctuated" {
  var play = Play.new()
  expect play.press("\rair,\r").contains("Yes! AIR is one") and play.app.credit == 1
  expect play.press("air.\r").contains("Already solved. AIR is") and play.app.credit == 1
  expect play.press("\"l\"\r").contains("Yes! L is one") and play.app.credit == 2
  expect play.press("[l]air!\r").contains("Explained!") and play.app.credit == 3
}

test "every punctuation mark is ignored, wherever it's typed" {
  mark = each("!\"#$%&'()*+,-./:;<=>@[\\]^_`\{|}~".char_list())
  expect screen_after("{mark}a{mark}ir{mark}\r") == screen_after("air\r")
}

test "a pasted question mark is ignored" {
  expect screen_after("{pasted("air?")}\r") == screen_after("air\r")
}

test "a pasted tab is ignored, but a no-break space makes a miss" {
  expect screen_after("{pasted(each("air\t", "\tair", "a\tir"))}\r") == screen_after("air\r")
  expect screen_after("{pasted("\t")}\r") == screen_after("")

  screen = screen_after("{pasted("air\u{a0}")}\r")
  expect screen.contains("isn't a piece") and screen.contains("Credit 0")
}

test "a digit or a character outside ASCII makes a guess a miss" {
  screen = screen_after("{each("air1", "0air", "ai9r", "aír", "airé", "“air”", "air…")}\r")
  expect screen.contains("isn't a piece") and screen.contains("0 of 3 pieces")
  expect screen.contains("Credit 0")
}

test "a guess that's all punctuation only clears the line" {
  earlier = each("", "air\r", "arse\r", "?")
  expect screen_after("{earlier}...") != screen_after(earlier)
  expect screen_after("{earlier}...\r") == screen_after(earlier)
}

test "a wrong, empty or repeated guess costs nothing" {
  expect screen_after("air\rsong\r").contains("SONG isn't a piece")
  expect screen_after("air\rair\r").contains("Already solved.")
  expect screen_after("air\r{each("song", "air", "", "  ", "l1", "é")}\r").contains("Credit 1")
}

test "a sensible miss is told apart from a wild one, and earns nothing" {
  expect screen_after("tune\r").contains("That's a word of the clue.")
  expect screen_after("une\r").contains("UNE isn't a piece")
  expect screen_after("{each("tune", "une")}\r").contains("Credit 0")
}

test "a barred word is an ordinary miss" {
  expect screen_after("arse\r") == screen_after("song\r").replace("SONG", "ARSE")
}

test "the answer by itself doesn't finish the clue" {
  screen = screen_after("lair\r\r")
  expect screen.contains("Now explain it") and screen.contains("1 of 3 pieces")
}

test "a finished clue stays until Enter, whatever else is pressed" {
  var play = Play.new()
  finished = play.press("1l\rair\rlair\r")
  for key in [ctrl_n, "?", "q"] { expect play.press(key) == finished }
  expect play.press("\t").contains("Crib sheet")
  expect play.press("\t") == finished
  expect play.press("\r").contains("Vessel bishop cereal (4)")
}

test "credit carries on after a clue is finished or skipped" {
  expect screen_after("lair\rl\rair\r").contains("You found all 3 pieces yourself.")
  screen = screen_after(each("lair\rl\rair\r\r", "lair\rl\rair\r\r{ctrl_n}"))
  expect screen.contains("Credit 3")
    and screen.contains("0 of 3")
    and not screen.contains("tune den")
  expect screen_after("l\r{ctrl_n}").contains("Credit 1")
}
