// Generated games, in which each screen is compared with a plain score sheet.
import ../helpers/keys { ctrl_n }
import ../helpers/play { Play }
import ../helpers/sheet { Move, Sheet }
import ../lesson { Lesson }

type Moves = List<Move> where it.size <= 16

test "the screen spells just the pieces that are solved" (seed: Int, lesson: Lesson, moves: Moves) {
  var play = Play.new(seed), credit = 0
  _ = play.press("{lesson.key}")
  var sheet = Sheet.blank(play.clue())
  for move in moves {
    if sheet.is_finished() { break }
    screen = play.press(move.keys(sheet))
    if sheet.mark(move) is not none { credit += 1 }
    sheet.expect_on(screen)
    expect screen.contains("Credit {credit}")
  }
}

// Half of the steps stay on the clue, so that some clues get finished.
type Step = move(Move) | detour(Detour)
type Detour = skip | crib | change_lesson(Lesson)
type Steps = List<Step> where it.size <= 24

test "keys agree with a plain score sheet, across clues and lessons" (seed: Int, steps: Steps) {
  set_time_limit(120s)
  var play = Play.new(seed), lesson = Lesson.joining, sheets = Map<Lesson, Sheet>(), credit = 0
  _ = play.press("1")
  sheets[lesson] = Sheet.blank(play.clue())
  for step in steps {
    var sheet = copy sheets[lesson]
    match step {
      :move(move) => {
        _ = play.press(move.keys(sheet))
        if sheet.mark(move) is not none { credit += 1 }
      }
      :detour(:skip) => {
        _ = play.press(ctrl_n)
        sheet = Sheet.blank(play.clue())
      }
      :detour(:crib) => _ = play.press("\t\t")
      :detour(:change_lesson(other)) => {
        _ = play.at_menu("{other.key}")
        lesson = other
        sheet = sheets.get(lesson) else Sheet.blank(play.clue())
      }
    }

    screen = play.press("")
    expect screen.contains("Credit {credit} ") or screen.contains("Credit {credit}\n")
    expect screen.contains(" {sheet.solved.size} of {sheet.pieces.size} pieces")
    expect not screen.contains("…")
    sheet.expect_on(screen)

    if sheet.is_finished() {
      _ = play.press("\r")
      sheet = Sheet.blank(play.clue())
    }

    sheets[lesson] = sheet
  }
}
