// The first screen: a worked example, and the list of lessons.
import extra/term_ui as ui
import extra/tui { Style }
import ./app { App }
import ./attempt { Attempt }
import ./bars { header, key_bar }
import ./clue { Clue, Definition }
import ./diagram
import ./lesson { Lesson }
import ./piece { Signal }

const introduction = "A cryptic clue says the same word twice. One end defines it, and the rest tells you how to build it from smaller pieces. You type the pieces."

pub fn show(edit app: App) {
  header(app, "")
  ui.text(introduction)
  ui.canvas((edit frame) => if diagram.draw(worked_example(), frame.columns) is some(picture) {
    diagram.put_centered(edit frame, picture)
  })

  lessons = Lesson.all
  height = ui.Length.fixed(lessons.size)
  chosen = ui.list("lessons", lessons.size, Int(app.highlighted), height: height, at => {
    lesson_row(lessons[at], app.explained_count(lessons[at]))
  })

  app.highlighted = lessons[chosen]

  key_bar([("↑↓", "choose"), ("Enter", "start"), ("q", "quit")])
  if ui.is_pressed(:enter) { open(edit app, lessons[chosen]) }
  for lesson in lessons {
    if ui.is_pressed(:char(lesson.key)) { open(edit app, lesson) }
  }

  if ui.is_pressed(:char('q')) or ui.is_pressed(:escape) { ui.quit() }
}

fn open(edit app: App, lesson: Lesson) {
  app.choose_lesson(lesson)
  app.highlighted = lesson
  app.screen = :puzzle
}

fn lesson_row(lesson: Lesson, explained: Int) {
  ui.row(() => {
    ui.label(" {lesson.key} {lesson.title}", style: Style { bold: true }, width: :fixed(17))
    ui.label(lesson.summary, width: :fill)
    if explained > 0 { ui.label(" ✓ {explained} ", style: Style { color: :green }) }
  })
}

fn worked_example() -> Attempt {
  tar = piece.reverse(Signal { words: "turned", side: :after }, piece.stands_for("rodent", "RAT"))
  inside = Signal { words: "inside", side: :before }
  start = piece.wrap(inside, piece.stands_for("street", "ST"), tar, 1)
  clue = Clue.of(start.letters, Definition { words: "begin", side: :before }, start)
    else panic("its pieces all differ, and none is barred")

  var attempt = Attempt.new(clue)
  for layer in clue.wordplay.layers() { _ = attempt.guess(layer.letters) }
  attempt
}
