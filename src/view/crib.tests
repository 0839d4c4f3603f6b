// The crib sheet.
import ../helpers/keys { down, escape }
import ../helpers/play { Play }

test "the crib sheet has the signals and the shorthand, and keeps what was being typed" {
  var play = Play.new(size: (80, 40))
  screen = play.press("\rai\t")
  expect screen.contains("returning, backward") and screen.contains("street ST")
  _ = play.press(each("\t", escape))
  expect play.press("r\r").contains("╰ AIR ─╯")
}

test "the crib sheet scrolls to its end" {
  var play = Play.new()
  expect not play.press("\r\t").contains("hospital H")
  expect play.press(down.repeat(20)).contains("hospital H")
}
