import ./helpers/keys { boat, crate, ctrl_n, down, escape, every_hint, pasted, tablet, up }
import ./helpers/play {
  Play, expect_outline, pill_game, remark_on, screen_after, spelled_out, with_lair_due,
}
import ./lesson { Lesson }

test "a clue starts with nothing solved" {
  screen = screen_after("")
  expect screen.contains("Left tune den (4)") and screen.contains("○ ○ ○ 0 of 3 pieces")
}

test "a piece is credited however it's capitalized or spaced" {
  screen = screen_after("{each("air", "AIR", " a i r ", "(A)+i-r")}\r")
  expect screen.contains("╰ AIR ─╯") and screen.contains("Credit 1")
}

test "a piece is credited once, however it's punctuated" {
  var play = Play.new()
  expect play.press("\rair,\r").contains("Yes! AIR is one") and play.app.credit == 1
  expect play.press("air.\r").contains("Already solved. AIR is") and play.app.credit == 1
  expect play.press("\"l\"\r").contains("Yes! L is one") and play.app.credit == 2
  expect play.press("[l]air!\r").contains("Explained!") and play.app.credit == 3
}

test "every punctuation mark is ignored, wherever it's typed" {
  mark = each("!\"#$%&'()*+,-./:;<=>@[\\]^_`\{|}~".char_list())
  expect screen_after("{mark}a{mark}ir{mark}\r") == screen_after("air\r")
}

test "a question mark that's pasted is ignored too" {
  expect screen_after("{pasted("air?")}\r") == screen_after("air\r")
}

test "so is a pasted tab, but not a no-break space" {
  expect screen_after("{pasted(each("air\t", "\tair", "a\tir"))}\r") == screen_after("air\r")
  expect screen_after("{pasted("\t")}\r") == screen_after("")

  screen = screen_after("{pasted("air\u{a0}")}\r")
  expect screen.contains("isn't a piece") and screen.contains("Credit 0")
}

test "a digit or a character outside ASCII makes a guess a miss" {
  screen = screen_after("{each("air1", "0air", "ai9r", "aír", "airé", "“air”", "air…")}\r")
  expect screen.contains("isn't a piece") and screen.contains("0 of 3 pieces")
  expect screen.contains("Credit 0")
}

test "a guess that's all punctuation only clears the line" {
  earlier = each("", "air\r", "arse\r", "?")
  expect screen_after("{earlier}...") != screen_after(earlier)
  expect screen_after("{earlier}...\r") == screen_after(earlier)
}

test "a wrong, empty or repeated guess costs nothing" {
  expect screen_after("air\rsong\r").contains("SONG isn't a piece")
  expect screen_after("air\rair\r").contains("Already solved.")
  expect screen_after("air\r{each("song", "air", "", "  ", "l1", "é")}\r").contains("Credit 1")
}

test "the answer by itself doesn't finish the clue" {
  screen = screen_after("lair\r\r")
  expect screen.contains("Now explain it") and screen.contains("1 of 3 pieces")
}

test "a hint doesn't disturb what's being typed" {
  expect screen_after("ai?").contains("Hint: try crossword shorthand for “left” (1 letter).")
  expect screen_after("ai??").contains("Hint: that piece is L.")
  expect screen_after("ai??r\r").contains("● ● ○ 2 of 3 pieces")
}

test "credit carries on after a clue is finished or skipped" {
  expect screen_after("lair\rl\rair\r").contains("You found all 3 pieces yourself.")
  screen = screen_after(each("lair\rl\rair\r\r", "lair\rl\rair\r\r{ctrl_n}"))
  expect screen.contains("Credit 3")
    and screen.contains("0 of 3")
    and not screen.contains("tune den")
  expect screen_after("l\r{ctrl_n}").contains("Credit 1")
}

test "a small window still has the clue and the working" {
  var play = Play.new(size: (24, 20))
  screen = play.press("\rlair\r")
  expect screen.contains("Left tune den (4)") and screen.contains("larger window")
  expect screen.contains("│ LAIR")
}

test "a screen of any size can be drawn" (columns: u8, rows: u8, hints: u8) {
  var play = Play.new(size: (Int(columns), Int(rows)))
  _ = play.press("")
  _ = play.press("\r" + "?".repeat(Int(hints) % 9))
  _ = play.press("\t")
}

test "the first screen has an example and the lessons, and q or Esc quits" {
  var play = Play.new()
  screen = play.press("")
  expect screen.contains("│ rodent │ turned │ inside │ street │")
  expect Lesson.all.all(lesson => screen.contains(lesson.title) and screen.contains(lesson.summary))
  _ = play.press(each("q", escape))
  expect play.session.has_quit()
}

test "a lesson is chosen by its number or by the arrows" {
  var play = Play.new()
  _ = play.press(each("3", "{down}{down}\r"))
  expect play.app.screen is :puzzle and play.clue().wordplay.recipe is :wrapped(_, _, _, _)
}

test "each lesson sets the wordplay that it's named for" (seed: Int, lesson: Lesson) {
  var play = Play.new(seed)
  for keys in ["{lesson.key}", "\r"] {
    screen = play.press(keys + every_hint)

    // Each layer of boxes has a row for its top edges, as do the cues and the working.
    layers = screen.lines().count(line => line.contains("╭")) - 2
    expect match lesson {
      :joining => screen.contains(" join ") and layers == 1
      :reversing => screen.contains(" reverse ")
      :wrapping => screen.contains(" wrap ") and layers == 1
      :trimming => screen.contains(" trim ")
      :anagrams => screen.contains(" anagram ")
      :two_deep => layers == 2
      :three_deep => layers == 3
    }
  }
}

test "a seed gives a lesson the same clue, whether it's chosen by its number or by the arrows" {
  var by_number = Play.new(), by_arrows = Play.new()
  expect by_arrows.press("{down}{down}\r") == by_number.press("3")
}

type Arrows = List<Bool> where it.size <= 12

test "looking through the lessons changes nothing" (seed: Int, lesson: Lesson, arrows: Arrows) {
  var direct = Play.new(seed), browsing = Play.new(seed)
  _ = direct.press("1?ab{escape}")
  _ = browsing.press("1?ab{escape}")
  for is_down in arrows {
    _ = browsing.press(if is_down { down } else { up })
  }

  expect browsing.press("{lesson.key}") == direct.press("{lesson.key}")
  expect browsing.press(ctrl_n) == direct.press(ctrl_n)
}

test "a lesson keeps its clue while another is tried" {
  var play = Play.new()
  _ = play.press("\rair\r{escape}")
  _ = play.press("2?{escape}")
  screen = play.press("{up}\r")
  expect screen.contains("╰ AIR ─╯") and screen.contains("1 of 3") and screen.contains("Credit 1")
}

test "a finished clue is counted once" {
  var play = Play.new()
  _ = play.press("\r{each("lair\rair\rl\r", "????????", "lair\r?????")}??{escape}")
  expect play.press("\r{escape}").contains("✓ 1")
}

test "the crib sheet has the signals and the shorthand, and keeps what was being typed" {
  var play = Play.new(size: (80, 40))
  screen = play.press("\rai\t")
  expect screen.contains("returning, backward") and screen.contains("street ST")
  _ = play.press(each("\t", escape))
  expect play.press("r\r").contains("╰ AIR ─╯")
}

test "the crib sheet scrolls to its end" {
  var play = Play.new()
  expect not play.press("\r\t").contains("hospital H")
  expect play.press(down.repeat(20)).contains("hospital H")
}

test "a sensible miss is told apart from a wild one, and earns nothing" {
  expect screen_after("tune\r").contains("That's a word of the clue.")
  expect screen_after("une\r").contains("UNE isn't a piece")
  expect screen_after("{each("tune", "une")}\r").contains("Credit 0")
}

test "a barred word is an ordinary miss" {
  expect screen_after("arse\r") == screen_after("song\r").replace("SONG", "ARSE")
}

test "a short window keeps the diagram, and drops the working" {
  var play = Play.new(size: (80, 14))
  screen = play.press("\rlair\rair\r")
  expect screen.contains("╰ AIR ─╯") and screen.contains("2 of 3 pieces")
  expect not screen.contains("another way to say")
}

test "a terminal of 80 by 24 has room for the diagram and the working" (seed: Int, lesson: Lesson) {
  var play = Play.new(seed)
  screen = play.press("{lesson.key}" + every_hint)
  expect screen.contains("Explained!") and screen.contains("definition")
  expect screen.count(" hint  │") == play.clue().wordplay.layers().size
  expect not screen.contains("…")
}

test "Second look is the menu's last line, and says when no clue is waiting" {
  var play = Play.new()
  expect play.press("").contains(" 8 Second look   0 waiting, 0 due.")
  screen = play.press(each("8", down.repeat(9) + "\r"))
  expect screen.contains("No clue is waiting.") and play.app.screen is :lessons
  expect screen.contains("│ rodent │ turned │ inside │ street │") and not screen.contains("…")
}

test "a clue that's finished with a piece revealed is due after three others" {
  var play = Play.new()
  expect play.press("1air\r??lair\r").contains("Credit 2")
  expect play.at_menu().contains("1 waiting, 0 due")
  expect play.press("8").contains("Finish 3 more clues first.") and play.app.screen is :lessons

  _ = play.press("1\r{boat}\r{crate}")
  expect play.at_menu("8").contains("Finish 1 more clue first.")

  expect play.press("1\r{tablet}").contains("Credit 11")
  screen = play.at_menu()
  expect screen.contains("1 waiting, 1 due") and screen.contains("✓ 4")
}

test "a skip after a hint joins the line, but outlines alone or a plain skip don't" {
  var play = Play.new()
  expect play.press("1{ctrl_n}?{boat}").contains("Explained!")
  expect play.at_menu().contains("0 waiting, 0 due")
  _ = play.press("1\r?{ctrl_n}")
  expect play.at_menu().contains("1 waiting, 0 due")
  _ = play.press("1" + ctrl_n.repeat(5))
  screen = play.at_menu("8")
  expect screen.contains("1 waiting, 0 due") and screen.contains("Finish 3 more clues")
}

test "clues that are finished with hints, in any lesson, count toward the wait" {
  var play = Play.new()
  _ = play.press("1?{ctrl_n}")
  for key in ["2", "5", "7"] { _ = play.at_menu(key + every_hint) }
  expect play.at_menu().contains("4 waiting, 1 due")
}

test "Second look brings a clue back blank" {
  var play = with_lair_due()
  screen = play.press(each("8", down.repeat(7) + "\r"))
  expect screen.contains("Second look") and screen.contains("Left tune den (4)")
  expect screen.contains("0 of 3 pieces") and screen.count("╭") == 1
  expect ["L", "AIR", "LAIR"].all(piece => not spelled_out(screen).has(piece))
}

test "only a new piece earns credit, and a clue that's finished unaided leaves the line" {
  var play = with_lair_due()
  var screen = play.press("8air\r")
  expect screen.contains("╰ AIR ─╯") and screen.contains("Credit 11")
  expect screen.contains("AIR earned its credit on an earlier look.")
  expect play.press("l\r").contains("Credit 12")

  screen = play.press("{each("", "?", "??")}lair\r")
  expect screen.contains("Explained!") and screen.contains("Credit 12")
  expect screen.contains("earlier look.") and screen.contains("Press Enter for the lessons")

  screen = play.press(each("\r", ctrl_n, escape))
  expect screen.contains("0 waiting, 0 due") and screen.contains("✓ 4")
  expect play.press("8").contains("No clue is waiting.")
  expect play.press("1").contains(" TABLET ")
}

test "a second look that's skipped or has a piece revealed waits for three more clues" {
  var play = with_lair_due()
  expect play.press("8l\r").contains("Credit 12")
  _ = play.press(each("???lair\r", "???lair\r\r", "???lair\r{ctrl_n}", ctrl_n))
  screen = play.at_menu("8")
  expect screen.contains("1 waiting, 0 due") and screen.contains("Finish 3 more clues")

  _ = play.press("1" + "\r{every_hint}".repeat(3))
  expect play.at_menu("8").contains("0 of 3 pieces")
  expect play.press("l\rair\rlair\r").contains("Explained!") and play.app.credit == 12
  expect play.at_menu().contains("3 waiting, 1 due")
}

test "Second look keeps its clue while a lesson is tried, and it's still waiting and due" {
  var play = with_lair_due()
  _ = play.press("8air\r?")
  expect play.at_menu().contains("1 waiting, 1 due")
  _ = play.press(each("1", "2"))
  expect play.at_menu().contains("1 waiting, 1 due")
  screen = play.press("8?")
  expect screen.contains("╰ AIR ─╯") and screen.contains("Hint: that piece is L.")
}

test "Second look goes through its due clues in order, and a finished one counts toward a wait" {
  var play = Play.new()
  _ = play.press("1" + "?{ctrl_n}".repeat(2) + "{crate}\r{tablet}\r{every_hint}")
  expect play.at_menu().contains("3 waiting, 2 due")
  expect play.press("8l\rair\rlair\r").contains("Press Enter for another clue")
  expect play.press("\r").contains("Vessel bishop cereal (4)")
  screen = play.press(ctrl_n)
  expect screen.contains("2 waiting, 0 due") and screen.contains("Finish 2 more clues")
}

test "the remark has room to say why the last piece earned nothing" (seed: Int, lesson: Lesson) {
  var play = Play.new(seed)
  _ = play.press("{lesson.key}")
  guesses = play.clue().wordplay.layers().reversed().map(piece => "{piece.text()}\r")
  _ = play.press("{guesses[0]}?{ctrl_n}")
  _ = play.at_menu("1" + "{every_hint}\r".repeat(3))
  screen = play.at_menu("8" + guesses.reversed().join(""))
  expect screen.contains("Explained!") and screen.contains("look.") and not screen.contains("…")
}

test "a restart begins at the last lesson that was opened, and keeps each lesson's clue" {
  var play = Play.new()
  joining = play.press("1air\r?")
  wrapping = play.at_menu("3{each("????", "?????")}")
  _ = play.at_menu(down)
  _ = play.restart()
  expect play.app.screen is :lessons and play.app.highlighted == :lesson(:wrapping)

  // The last rows have the remark, which isn't kept.
  expect play.press("\r").lines()[..19] == wrapping.lines()[..19]
  expect play.at_menu("1").lines()[..19] == joining.lines()[..19]
}

test "a finished clue isn't counted again after a restart" {
  var play = Play.new()
  _ = play.press("1air\r??lair\r")
  _ = play.restart()
  expect play.press("1?").contains("Explained!")
  _ = play.press("\r")
  screen = play.at_menu("8")
  expect screen.contains("✓ 1") and screen.contains("1 waiting") and screen.contains("3 more")
}

test "a restart keeps the clue that's open in Second look" {
  var play = with_lair_due()
  _ = play.press("8l\r?")
  expect play.restart().contains("1 waiting, 1 due") and play.app.highlighted == :lesson(:joining)
  screen = play.press("8")
  expect screen.contains("1 of 3 pieces") and screen.contains("┆ tune ┆")
  expect play.press("air\rlair\r").contains("Credit 12")
}

test "a clue that's brought back again after a restart earns nothing twice" {
  var play = with_lair_due()
  expect play.press("8l\r???lair\r").contains("Credit 12")
  expect play.at_menu().contains("1 waiting, 0 due")
  _ = play.restart()
  _ = play.press("3")
  for _ in 0..3 {
    for piece in play.clue().wordplay.layers() { _ = play.press("{piece.text()}\r") }
    _ = play.press("\r")
  }

  screen = play.at_menu("8")
  expect screen.contains("Left tune den (4)") and screen.contains("0 of 3 pieces")
  expect screen.contains("Credit 21")
  expect play.press("l\rair\rlair\r").contains("Explained!") and play.app.credit == 21
  expect play.press("\r").contains("0 waiting, 0 due")
}

test "the second hint shows a first letter, which costs nothing" {
  var play = Play.new()
  var screen = play.press("1l\r?")
  expect_outline(screen, "???", "another way to say “tune”")
  expect screen.contains("┆ tune ┆")
    and remark_on(screen)
      == "Hint: try another way to say “tune” (3 letters). Press ? again for its first letter."

  screen = play.press("?")
  expect_outline(screen, "A??", "another way to say “tune”")
  expect remark_on(screen) == "Hint: that piece starts with A. Press ? again to be told."
  expect screen.contains("┆ tune ┆") and screen.contains("1 of 3 pieces")
  expect screen.contains("Credit 1")

  expect play.press("air\rlair\r").contains("Credit 3")
  expect play.at_menu().contains("0 waiting, 0 due")
}

test "the third hint reveals a piece, and the answer's first letter is in the definition's box" {
  var play = Play.new()
  var screen = play.press("1l\r???")
  expect screen.contains("Hint: that piece is AIR.") and screen.contains("╰ AIR ─╯")
  expect screen.contains("2 of 3 pieces") and screen.contains("Credit 1")

  screen = play.press("??")
  expect_outline(screen, "L???", "L then AIR")
  expect screen.lines().any(line => line.contains("╰┄┄┄ L??? ┄┄┄╯")) and screen.count("L???") == 3

  expect play.press("lair\r").contains("Credit 2")
  expect play.at_menu().contains("1 waiting, 0 due")
}

test "a piece of a single letter has no first-letter step, which would give it away" {
  var play = Play.new()
  var screen = play.press("1?")
  expect_outline(screen, "?", "crossword shorthand for “left”")
  expect remark_on(screen).ends_with("(1 letter). Press ? again to be told.")

  screen = play.press("?")
  expect remark_on(screen) == "Hint: that piece is L." and screen.contains("1 of 3 pieces")
  expect play.press("l\r").contains("Already solved.") and play.app.credit == 0
}

const about_bill = "another way to say “bill”"

test "a first letter leaves the input line alone, and stays through other guesses" {
  var play = pill_game()
  var screen = play.press("ta??")
  expect_outline(screen, "T??", about_bill)
  expect screen.contains("› ta")
  expect remark_on(play.press("\r")) == "Not this time. TA isn't a piece of this clue."
  expect remark_on(play.press("t\r")) == "Not this time. T isn't a piece of this clue."

  screen = play.press("tablet\rlet\r")
  expect screen.contains("Credit 2") and screen.contains("2 of 3 pieces")
  expect_outline(screen, "T??", about_bill)
}

test "Second look brings a clue back without its first letter, and lets it go despite another" {
  var play = pill_game()
  _ = play.press("??{ctrl_n}")
  expect play.at_menu().contains("1 waiting, 0 due")
  _ = play.press("1")
  for _ in 0..3 {
    for piece in play.clue().wordplay.layers() { _ = play.press("{piece.text()}\r") }
    _ = play.press("\r")
  }

  // The one box is the working's.
  screen = play.at_menu("8")
  expect screen.contains("Bill allow pill (6)") and screen.count("╭") == 1
  expect_outline(play.press("?"), "???", about_bill)
  expect_outline(play.press("?"), "T??", about_bill)
  for guess in ["tab", "let", "tablet"] {
    credit = play.app.credit
    expect play.press("{guess}\r").contains("Credit {credit + 1}")
  }

  expect play.at_menu().contains("0 waiting, 0 due")
}

test "the remark has room for every hint's offer" (seed: Int, lesson: Lesson) {
  var play = Play.new(seed)
  _ = play.press("{lesson.key}")
  for piece in play.clue().wordplay.layers() {
    letters = piece.text()
    if letters.size > 1 {
      expect remark_on(play.press("?")).ends_with("Press ? again for its first letter.")
      expect remark_on(play.press("?")).contains("starts with {letters[..1]}.")
    } else {
      _ = play.press("?")
    }

    expect remark_on(play.press("")).ends_with("Press ? again to be told.")
    _ = play.press("{letters}\r")
  }

  expect play.app.credit == play.clue().wordplay.layers().size
  expect play.at_menu().contains("0 waiting, 0 due")
}

test "every screen has room for Not saved, even in a small window" {
  var play = Play.new(size: each((80, 24), (40, 14), (24, 20)))
  play.app.is_unsaved = true
  for keys in ["", "7", "\t"] { expect play.press(keys).contains("Not saved") }
}
