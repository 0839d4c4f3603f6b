// What the screens show after the tutor has stopped and started again.
import ../helpers/keys { down }
import ../helpers/play { Play, with_lair_due }

test "a restart begins at the last lesson that was opened, and keeps each lesson's clue" {
  var play = Play.new()
  joining = play.press("1air\r?")
  wrapping = play.at_menu("3{each("????", "?????")}")
  _ = play.at_menu(down)
  _ = play.restart()
  expect play.app.screen is :lessons and play.app.highlighted == :lesson(:wrapping)

  // The last rows have the remark, which isn't kept.
  expect play.press("\r").lines()[..19] == wrapping.lines()[..19]
  expect play.at_menu("1").lines()[..19] == joining.lines()[..19]
}

test "a finished clue isn't counted again after a restart" {
  var play = Play.new()
  _ = play.press("1air\r??lair\r")
  _ = play.restart()
  expect play.press("1?").contains("Explained!")
  _ = play.press("\r")
  screen = play.at_menu("8")
  expect screen.contains("✓ 1") and screen.contains("1 waiting") and screen.contains("3 more")
}

test "a restart keeps the clue that's open in Second look" {
  var play = with_lair_due()
  _ = play.press("8l\r?")
  expect play.restart().contains("1 waiting, 1 due") and play.app.highlighted == :lesson(:joining)
  screen = play.press("8")
  expect screen.contains("1 of 3 pieces") and screen.contains("┆ tune ┆")
  expect play.press("air\rlair\r").contains("Credit 12")
}

test "a clue that's brought back again after a restart earns nothing twice" {
  var play = with_lair_due()
  expect play.press("8l\r???lair\r").contains("Credit 12")
  expect play.at_menu().contains("1 waiting, 0 due")
  _ = play.restart()
  _ = play.press("3")
  for _ in 0..3 {
    for piece in play.clue().wordplay.layers() { _ = play.press("{piece.text()}\r") }
    _ = play.press("\r")
  }

  screen = play.at_menu("8")
  expect screen.contains("Left tune den (4)") and screen.contains("0 of 3 pieces")
  expect screen.contains("Credit 21")
  expect play.press("l\rair\rlair\r").contains("Explained!") and play.app.credit == 21
  expect play.press("\r").contains("0 waiting, 0 due")
}
