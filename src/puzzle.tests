import ./clue { Clue, Definition }
import ./samples { after }

// The middle of the screen, which has 78 columns and 17 rows in a window of 80 by 24.
fn drawn(attempt: Attempt) -> Text {
  var session = ui.Session.new((78, 17))
  frame =
    session.render((edit provider) => with ui.View = edit provider { clue_and_working(attempt) })

  frame.text()
}

fn attempt_at(definition: Str, wordplay: Piece) -> Attempt {
  clue = Clue.of(wordplay.letters, Definition { words: definition, side: :before }, wordplay)
    else panic("its pieces all differ")
  Attempt.new(clue)
}

test "the working names the whole of a long signal" {
  able = piece.behead(after("losing its head"), piece.stands_for("legend", "FABLE"))
  var attempt = attempt_at("competent", able)
  while attempt.hint() is not none {}
  expect drawn(attempt).contains("because of “losing its head”")
}
