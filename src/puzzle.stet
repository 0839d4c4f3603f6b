// The screen for working on a clue, and its keys.
import extra/term_ui as ui
import extra/tui { Run, Style }
import ./app { App }
import ./attempt { Attempt }
import ./bars { dim, header, key_bar }
import ./diagram
import ./piece { Piece }
import ./remarks
import ./second_look
import ./working

// The longest answer has nine letters.
const letters_width = 10

pub fn show(edit app: App) {
  header(app, if app.is_second_look() { second_look.title } else { app.lesson.title })
  clue_and_working(app.attempt())
  ui.column(height: :fixed(2), () => ui.styled_text(remarks.about(app.feedback, app.attempt())))
  guess_line(edit app)
}

// A small window keeps the diagram if that fits, and otherwise the working.
fn clue_and_working(attempt: Attempt) {
  ui.with_size((columns, rows) => {
    working_rows = attempt.clue.wordplay.layers().size + 2
    if diagram.draw(attempt, columns) is some(picture) and picture.rows < rows {
      ui.canvas((edit frame) => diagram.put_centered(edit frame, picture))
      if picture.rows + working_rows <= rows {
        working_panel(attempt, :fixed(working_rows))
      } else {
        ui.label(solved_dots(attempt), style: dim)
      }
    } else {
      without_diagram(attempt, columns, rows)
    }
  })
}

// The clue's height is fixed, or the layout would give some of its rows to what's below it.
fn without_diagram(attempt: Attempt, columns: Size, rows: Size) {
  text = "{attempt.clue.text()} ({attempt.clue.answer.size})"
  clue_rows = tui.wrap([Run { text }], columns).size
  ui.column(height: :fixed(clue_rows), () => ui.text(text, style: Style { bold: true }))
  if clue_rows < rows {
    ui.text("The diagram needs a larger window.", style: dim)
    working_panel(attempt, :fill)
  }
}

fn working_panel(attempt: Attempt, height: ui.Length) {
  shown = attempt.clue.wordplay.layers().filter(piece => working.is_shown(attempt, piece))
  ui.panel(solved_dots(attempt), height: height, padding: (1, 0), border_style: dim, () => {
    ui.scroll_list("working", shown.size, follows_end: true, takes_focus: false, at => {
      working_row(attempt, shown[at])
    })
  })
}

fn solved_dots(attempt: Attempt) -> Text {
  layers = attempt.clue.wordplay.layers()
  solved = layers.count(piece => attempt.is_solved(piece))
  "{"● ".repeat(solved)}{"○ ".repeat(layers.size - solved)}{solved} of {layers.size} pieces"
}

fn working_row(attempt: Attempt, piece: Piece) {
  proved require working.is_shown(attempt, piece)

  ui.row(() => {
    ui.styled_text(working.spelling(attempt, piece), wraps: false, width: :fixed(letters_width))
    ui.styled_text(working.explanation(attempt, piece), wraps: false, width: :fill)
    if not attempt.typed.has(piece.letters) {
      ui.label(" hint", style: dim)
    } else if attempt.earned_earlier.has(piece.letters) {
      ui.label(" +0", style: dim)
    } else {
      ui.label(" +1", style: Style { color: :green })
    }
  })
}

fn guess_line(edit app: App) {
  // No Enter in the input goes untried.
  claim after ui.text_input returned true { App.submit called }

  is_finished = app.attempt().is_finished()
  has_next = app.has_next_clue()
  ui.row(gap: 1, () => {
    ui.label("›", style: Style { color: :cyan, bold: true })
    if is_finished {
      ui.label(
        "Press Enter for {if has_next { "another clue" } else { "the lessons" }}",
        style: dim,
      )
    } else if ui.text_input("guess", edit app.draft, placeholder: "Type a piece, then Enter") {
      app.submit()
    }
  })

  if is_finished {
    if ui.is_pressed(:enter) { move_on(edit app) }
    next = if has_next { "next clue" } else { "done" }
    key_bar([("Enter", next), ("Tab", "crib sheet"), ("Esc", "lessons")])
  } else {
    // The input would take a question mark as text.
    ui.intercept_keys(event => {
      if event is not :key(:char('?'), :plain) { return false }
      app.ask_for_hint()
      true
    })

    key_bar([
      ("Enter", "try it"),
      ("?", "hint"),
      ("Ctrl-N", "skip"),
      ("Tab", "crib sheet"),
      ("Esc", "lessons"),
    ])
  }

  can_skip = not is_finished or app.is_second_look()
  if can_skip and ui.is_pressed(:char('n'), mods: :ctrl) { move_on(edit app) }
  if ui.is_pressed(:tab) { app.screen = :crib }
  if ui.is_pressed(:escape) { app.screen = :lessons }
}

fn move_on(edit app: App) {
  if not app.is_second_look() { return app.next_clue() }
  if not app.next_look() { app.screen = :lessons }
}
