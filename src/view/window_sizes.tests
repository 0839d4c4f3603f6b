// What fits in a window of each size.
import ../helpers/keys { every_hint }
import ../helpers/play { Play }
import ../lesson { Lesson }

test "a terminal of 80 by 24 has room for the diagram and the working" (seed: Int, lesson: Lesson) {
  var play = Play.new(seed)
  screen = play.press("{lesson.key}" + every_hint)
  expect screen.contains("Explained!") and screen.contains("definition")
  expect screen.count(" hint  │") == play.clue().wordplay.layers().size
  expect not screen.contains("…")
}

test "a short window keeps the diagram, and drops the working" {
  var play = Play.new(size: (80, 14))
  screen = play.press("\rlair\rair\r")
  expect screen.contains("╰ AIR ─╯") and screen.contains("2 of 3 pieces")
  expect not screen.contains("another way to say")
}

test "a small window still has the clue and the working" {
  var play = Play.new(size: (24, 20))
  screen = play.press("\rlair\r")
  expect screen.contains("Left tune den (4)") and screen.contains("larger window")
  expect screen.contains("│ LAIR")
}

test "a screen of any size can be drawn" (columns: u8, rows: u8, hints: u8) {
  var play = Play.new(size: (Int(columns), Int(rows)))
  _ = play.press("")
  _ = play.press("\r" + "?".repeat(Int(hints) % 9))
  _ = play.press("\t")
}

test "every screen has room for Not saved, even in a small window" {
  var play = Play.new(size: each((80, 24), (40, 14), (24, 20)))
  play.app.not_saved = :no_home
  for keys in ["", "7", "\t"] { expect play.press(keys).contains("Not saved") }
}
