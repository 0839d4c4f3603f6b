// Which clues come back in Second look, when they do, and what they earn there.
import ../helpers/keys { boat, crate, ctrl_n, down, escape, every_hint, tablet }
import ../helpers/play { Play, spelled_out, with_lair_due }
import ../lesson { Lesson }

test "Second look is the menu's last line, and says when no clue is waiting" {
  var play = Play.new()
  expect play.press("").contains(" 8 Second look   0 waiting, 0 due.")
  screen = play.press(each("8", down.repeat(9) + "\r"))
  expect screen.contains("No clue is waiting.") and play.app.screen is :lessons
  expect screen.contains("│ rodent │ turned │ inside │ street │") and not screen.contains("…")
}

test "a clue that's finished with a piece revealed is due after three others" {
  var play = Play.new()
  expect play.press("1air\r??lair\r").contains("Credit 2")
  expect play.at_menu().contains("1 waiting, 0 due")
  expect play.press("8").contains("Finish 3 more clues first.") and play.app.screen is :lessons

  _ = play.press("1\r{boat}\r{crate}")
  expect play.at_menu("8").contains("Finish 1 more clue first.")

  expect play.press("1\r{tablet}").contains("Credit 11")
  screen = play.at_menu()
  expect screen.contains("1 waiting, 1 due") and screen.contains("✓ 4")
}

test "a skip after a hint joins the line, but outlines alone or a plain skip don't" {
  var play = Play.new()
  expect play.press("1{ctrl_n}?{boat}").contains("Explained!")
  expect play.at_menu().contains("0 waiting, 0 due")
  _ = play.press("1\r?{ctrl_n}")
  expect play.at_menu().contains("1 waiting, 0 due")
  _ = play.press("1" + ctrl_n.repeat(5))
  screen = play.at_menu("8")
  expect screen.contains("1 waiting, 0 due") and screen.contains("Finish 3 more clues")
}

test "a skip after guesses alone keeps their credit, and is neither counted nor brought back" {
  var play = Play.new()
  screen = play.press("1air\rsong\r{ctrl_n}")
  expect screen.contains("Vessel bishop cereal (4)") and screen.contains("Credit 1")
  menu = play.at_menu()
  expect menu.contains("0 waiting, 0 due") and not menu.contains("✓")
}

test "clues that are finished with hints, in any lesson, count toward the wait" {
  var play = Play.new()
  _ = play.press("1?{ctrl_n}")
  for key in ["2", "5", "7"] { _ = play.at_menu(key + every_hint) }
  expect play.at_menu().contains("4 waiting, 1 due")
}

test "Second look brings a clue back blank" {
  var play = with_lair_due()
  screen = play.press(each("8", down.repeat(7) + "\r"))
  expect screen.contains("Second look") and screen.contains("Left tune den (4)")
  expect screen.contains("0 of 3 pieces") and screen.count("╭") == 1
  expect ["L", "AIR", "LAIR"].all(piece => not spelled_out(screen).has(piece))
}

test "only a new piece earns credit, and a clue that's finished unaided leaves the line" {
  var play = with_lair_due()
  var screen = play.press("8air\r")
  expect screen.contains("╰ AIR ─╯") and screen.contains("Credit 11")
  expect screen.contains("AIR earned its credit on an earlier look.")
  expect play.press("l\r").contains("Credit 12")

  screen = play.press("{each("", "?", "??")}lair\r")
  expect screen.contains("Explained!") and screen.contains("Credit 12")
  expect screen.contains("earlier look.") and screen.contains("Press Enter for the lessons")

  screen = play.press(each("\r", ctrl_n, escape))
  expect screen.contains("0 waiting, 0 due") and screen.contains("✓ 4")
  expect play.press("8").contains("No clue is waiting.")
  expect play.press("1").contains(" TABLET ")
}

test "the remark has room to say why the last piece earned nothing" (seed: Int, lesson: Lesson) {
  var play = Play.new(seed)
  _ = play.press("{lesson.key}")
  guesses = play.clue().wordplay.layers().reversed().map(piece => "{piece.text()}\r")
  _ = play.press("{guesses[0]}?{ctrl_n}")
  _ = play.at_menu("1" + "{every_hint}\r".repeat(3))
  screen = play.at_menu("8" + guesses.reversed().join(""))
  expect screen.contains("Explained!") and screen.contains("look.") and not screen.contains("…")
}

test "a second look that's skipped or has a piece revealed waits for three more clues" {
  var play = with_lair_due()
  expect play.press("8l\r").contains("Credit 12")
  _ = play.press(each("???lair\r", "???lair\r\r", "???lair\r{ctrl_n}", ctrl_n))
  screen = play.at_menu("8")
  expect screen.contains("1 waiting, 0 due") and screen.contains("Finish 3 more clues")

  _ = play.press("1" + "\r{every_hint}".repeat(3))
  expect play.at_menu("8").contains("0 of 3 pieces")
  expect play.press("l\rair\rlair\r").contains("Explained!") and play.app.credit == 12
  expect play.at_menu().contains("3 waiting, 1 due")
}

test "Second look keeps its clue while a lesson is tried, and it's still waiting and due" {
  var play = with_lair_due()
  _ = play.press("8air\r?")
  expect play.at_menu().contains("1 waiting, 1 due")
  _ = play.press(each("1", "2"))
  expect play.at_menu().contains("1 waiting, 1 due")
  screen = play.press("8?")
  expect screen.contains("╰ AIR ─╯") and screen.contains("Hint: that piece is L.")
}

test "Second look goes through its due clues in order, and a finished one counts toward a wait" {
  var play = Play.new()
  _ = play.press("1" + "?{ctrl_n}".repeat(2) + "{crate}\r{tablet}\r{every_hint}")
  expect play.at_menu().contains("3 waiting, 2 due")
  expect play.press("8l\rair\rlair\r").contains("Press Enter for another clue")
  expect play.press("\r").contains("Vessel bishop cereal (4)")
  screen = play.press(ctrl_n)
  expect screen.contains("2 waiting, 0 due") and screen.contains("Finish 2 more clues")
}
