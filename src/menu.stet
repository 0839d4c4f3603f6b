// The first screen: a worked example, and the list of lessons.
import extra/term_ui as ui
import extra/tui { Style }
import ./app { App, Choice }
import ./attempt { Attempt }
import ./bars { header, key_bar }
import ./clue { Clue, Definition }
import ./diagram
import ./lesson { Lesson }
import ./piece { Signal }
import ./second_look { Line }

const introduction = "A cryptic clue says the same word twice. One end defines it, and the rest tells you how to build it from smaller pieces. You type the pieces."

const choices: List<Choice> = Lesson.all.map(it => Choice.lesson(it)) + [Choice.second_look]

const notice = Style { color: :yellow }

pub fn show(edit app: App) {
  header(app, "")
  ui.text(introduction)
  ui.canvas((edit frame) => {
    example = worked_example() else return
    picture = diagram.draw(example, frame.columns) else return
    diagram.put_centered(edit frame, picture)
  })

  height = ui.Length.fixed(choices.size)
  highlighted = choices.find(app.highlighted) else panic("every choice is in the menu")
  chosen = ui.list("lessons", choices.size, highlighted, height: height, at => match choices[at] {
    :lesson(lesson) => lesson_row(lesson, app.explained_count(lesson))
    :second_look => second_look_row(app.line)
  })

  app.highlighted = choices[chosen]
  ui.label(
    if app.highlighted is :second_look { why_none_is_due(app.line) } else { "" },
    style: notice,
  )

  key_bar([("↑↓", "choose"), ("Enter", "start"), ("q", "quit")])
  if ui.is_pressed(:enter) { open(edit app, choices[chosen]) }
  for lesson in Lesson.all {
    if ui.is_pressed(:char(lesson.key)) { open(edit app, :lesson(lesson)) }
  }

  if ui.is_pressed(:char(second_look.key)) { open(edit app, :second_look) }
  if ui.is_pressed(:char('q')) or ui.is_pressed(:escape) { ui.quit() }
}

fn open(edit app: App, choice: Choice) {
  app.highlighted = choice
  match choice {
    :lesson(lesson) => app.choose_lesson(lesson)
    :second_look => if not app.choose_second_look() { return }
  }

  app.screen = :puzzle
}

fn lesson_row(lesson: Lesson, explained: Int) {
  ui.row(() => {
    title_label(lesson.key, lesson.title)
    ui.label(lesson.summary, width: :fill)
    if explained > 0 { ui.label(" ✓ {explained} ", style: Style { color: :green }) }
  })
}

fn second_look_row(line: Line) {
  ui.row(() => {
    title_label(second_look.key, second_look.title)
    counts = "{line.clues.size} waiting, {line.due_count()} due"
    ui.label("{counts}. A clue that beats you comes back.", width: :fill)
  })
}

fn title_label(key: Char, title: Str) {
  ui.label(" {key} {title}", style: Style { bold: true }, width: :fixed(17))
}

fn why_none_is_due(line: Line) -> Text {
  match line.shortest_wait() {
    none => " No clue is waiting."
    some(0) => ""
    some(wait) => " No clue is due yet. Finish {wait.with_noun("more clue", "more clues")} first."
  }
}

// Returns none if one of its pieces is barred.
fn worked_example() -> Attempt? {
  // Anyone may add to the barred words, so no list of them can be taken for granted.
  claim never panics except ["deep recursion"]

  tar = piece.reverse(Signal { words: "turned", side: :after }, piece.stands_for("rodent", "RAT"))
  inside = Signal { words: "inside", side: :before }
  start = piece.wrap(inside, piece.stands_for("street", "ST"), tar, 1)
  clue = try Clue.of(start.letters, Definition { words: "begin", side: :before }, start)

  var attempt = Attempt.new(clue)
  for layer in clue.wordplay.layers() { _ = attempt.guess(layer.letters) }
  attempt
}
