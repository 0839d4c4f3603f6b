// Shows whichever screen the learner is on.
import extra/term_ui as ui
import ./app { App }
import ./crib
import ./menu
import ./puzzle

// This runs again after every key, so the screens only change the state inside a handler.
pub fn show(edit app: App) {
  // A guess is only tried when the input reports Enter.
  claim before App.submit(_) { last ui.text_input returned true }

  // Drawing a screen or moving the highlight never opens a lesson or replaces a clue.
  claim before App.choose_lesson(_, _) { last ui.is_pressed returned true }
  claim before App.next_clue(_) { last ui.is_pressed returned true }
  claim before App.choose_second_look(_) { last ui.is_pressed returned true }
  claim before App.next_look(_) { last ui.is_pressed returned true }

  ui.column(height: :fill, padding: (1, 0), () => match app.screen {
    :lessons => menu.show(edit app)
    :puzzle => puzzle.show(edit app)
    :crib => crib.show(edit app)
  })
}
