// The screen for working on a clue, and its keys.
import extra/term_ui as ui
import extra/tui { Style }
import ./app { App }
import ./attempt { Attempt }
import ./bars { dim, header, key_bar }
import ./diagram
import ./remarks
import ./working

// The longest answer has nine letters.
const letters_width = 10

pub fn show(edit app: App) {
  header(app, app.lesson.title)
  clue_diagram(app.attempt)
  working_list(app.attempt)
  ui.column(height: :fixed(2), () => ui.styled_text(remarks.about(app.feedback, app.attempt)))
  guess_line(edit app)
}

// The clue stays on one row while the diagram grows above and below it.
pub fn clue_diagram(attempt: Attempt) {
  ui.with_size((columns, rows) => {
    if diagram.draw(attempt, columns) is some(picture) and picture.rows <= rows {
      ui.canvas((edit frame) => {
        frame.put_frame((columns - picture.columns) / 2, (rows - 1) / 2 - picture.rows / 2, picture)
      })
    } else {
      ui.text("{attempt.clue.text()} ({attempt.clue.answer.size})", style: Style { bold: true })
      ui.text("The diagram needs a larger window.", style: dim)
    }
  })
}

fn working_list(attempt: Attempt) {
  layers = attempt.clue.wordplay.layers()
  solved = layers.count(piece => attempt.is_solved(piece))
  dots = "● ".repeat(solved) + "○ ".repeat(layers.size - solved)
  ui.panel(
    "{dots}{solved} of {layers.size} pieces",
    height: :fixed(layers.size + 2),
    padding: (1, 0),
    border_style: dim,
    () => {
      for piece in layers.filter(layer => working.is_shown(attempt, layer)) {
        ui.row(() => {
          ui.styled_text(
            working.spelling(attempt, piece),
            wraps: false,
            width: :fixed(letters_width),
          )
          ui.styled_text(working.explanation(attempt, piece), wraps: false, width: :fill)
          if attempt.typed.has(piece.letters) {
            ui.label(" +1", style: Style { color: :green })
          } else {
            ui.label(" hint", style: dim)
          }
        })
      }
    },
  )
}

fn guess_line(edit app: App) {
  is_finished = app.attempt.is_finished()
  ui.row(gap: 1, () => {
    ui.label("›", style: Style { color: :cyan, bold: true })
    if is_finished {
      ui.label("Press Enter for another clue", style: dim)
    } else if ui.text_input("guess", edit app.draft, placeholder: "Type a piece, then Enter") {
      app.submit()
    }
  })

  if is_finished {
    if ui.is_pressed(:enter) { app.next_clue() }
    key_bar([("Enter", "next clue"), ("Tab", "crib sheet"), ("Esc", "lessons")])
  } else {
    // The input would take a question mark as text.
    ui.intercept_keys(event => {
      if event is not :key(:char('?'), :plain) { return false }
      app.ask_for_hint()
      true
    })

    if ui.is_pressed(:char('n'), mods: :ctrl) { app.next_clue() }
    key_bar([
      ("Enter", "try it"),
      ("?", "hint"),
      ("Ctrl-N", "skip"),
      ("Tab", "crib sheet"),
      ("Esc", "lessons"),
    ])
  }

  if ui.is_pressed(:tab) { app.screen = :crib }
  if ui.is_pressed(:escape) { app.screen = :lessons }
}
