// The menu, and choosing, leaving and counting lessons.
import ../helpers/keys { ctrl_n, down, escape, every_hint, up }
import ../helpers/play { Play }
import ../lesson { Lesson }

test "the first screen has an example and the lessons, and q or Esc quits" {
  var play = Play.new()
  screen = play.press("")
  expect screen.contains("│ rodent │ turned │ inside │ street │")
  expect Lesson.all.all(lesson => screen.contains(lesson.title) and screen.contains(lesson.summary))
  _ = play.press(each("q", escape))
  expect play.session.has_quit()
}

test "a lesson is chosen by its number or by the arrows" {
  var play = Play.new()
  _ = play.press(each("3", "{down}{down}\r"))
  expect play.app.screen is :puzzle and play.clue().wordplay.recipe is :wrapped(_, _, _, _)
}

test "each lesson sets the wordplay that it's named for" (seed: Int, lesson: Lesson) {
  var play = Play.new(seed)
  for keys in ["{lesson.key}", "\r"] {
    screen = play.press(keys + every_hint)

    // Each layer of boxes has a row for its top edges, as do the cues and the working.
    layers = screen.lines().count(line => line.contains("╭")) - 2
    expect match lesson {
      :joining => screen.contains(" join ") and layers == 1
      :reversing => screen.contains(" reverse ")
      :wrapping => screen.contains(" wrap ") and layers == 1
      :trimming => screen.contains(" trim ")
      :anagrams => screen.contains(" anagram ")
      :two_deep => layers == 2
      :three_deep => layers == 3
    }
  }
}

test "seed 4392 opens each lesson on the clue that it always has" {
  (key, clue) = each(
    ("1", "Left tune den (4)"),
    ("2", "Make merry crowbar turned (5)"),
    ("3", "Vessel club holding love (4)"),
    ("4", "Journey headless newlywed (4)"),
    ("5", "Foot lever plead confused (5)"),
    ("6", "Expert beheaded swallowing article stick (4)"),
    ("7", "Compartment editor holding conflict back right (6)"),
  )

  var play = Play.new()
  expect play.press(key).contains(clue)
}

test "a seed gives a lesson the same clue, whether it's chosen by its number or by the arrows" {
  var by_number = Play.new(), by_arrows = Play.new()
  expect by_arrows.press("{down}{down}\r") == by_number.press("3")
}

type Arrows = List<Bool> where it.size <= 12

test "looking through the lessons changes nothing" (seed: Int, lesson: Lesson, arrows: Arrows) {
  var direct = Play.new(seed), browsing = Play.new(seed)
  _ = direct.press("1?ab{escape}")
  _ = browsing.press("1?ab{escape}")
  for is_down in arrows {
    _ = browsing.press(if is_down { down } else { up })
  }

  expect browsing.press("{lesson.key}") == direct.press("{lesson.key}")
  expect browsing.press(ctrl_n) == direct.press(ctrl_n)
}

test "a lesson keeps its clue while another is tried" {
  var play = Play.new()
  _ = play.press("\rair\r{escape}")
  _ = play.press("2?{escape}")
  screen = play.press("{up}\r")
  expect screen.contains("╰ AIR ─╯") and screen.contains("1 of 3") and screen.contains("Credit 1")
}

test "a finished clue is counted once" {
  var play = Play.new()
  _ = play.press("\r{each("lair\rair\rl\r", "????????", "lair\r?????")}??{escape}")
  expect play.press("\r{escape}").contains("✓ 1")
}
