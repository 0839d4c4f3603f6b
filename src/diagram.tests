import ./lesson { Lesson }
import ./helpers/samples { start_after }
import ./setter { Setter }

fn picture(moves: Str, max_columns: Size = 80) -> Text? {
  frame = try draw(start_after(moves), max_columns)
  frame.text().lines().map(line => copy line.trim_end()).join("\n")
}

test "the diagram starts as just the clue" {
  expect picture("") == "Begin rodent turned inside street (5)"
}

test "a piece that's found early is boxed by itself" {
  expect picture("TAR") == """
          ╭─── reverse ───╮
    Begin │ rodent turned │ inside street (5)
          ╰───── TAR ─────╯
    """
}

test "a hint's outline is dashed, and has no letters" {
  expect picture("ST RAT ?") == """
          ╭┄┄┄┄┄ reverse ┄┄┄┄┄╮
          ┆ ╭────────╮        ┆        ╭────────╮
    Begin ┆ │ rodent │ turned ┆ inside │ street │ (5)
          ┆ ╰─ RAT ──╯        ┆        ╰── ST ──╯
          ╰┄┄┄┄┄┄┄ ??? ┄┄┄┄┄┄┄╯
    """
}

test "a finished clue has every layer, and the definition" {
  expect picture("START TAR RAT ST") == """
                   ╭───────────────── wrap ──────────────────╮
                   │ ╭───── reverse ─────╮                   │
    ╭ definition ╮ │ │ ╭────────╮        │        ╭────────╮ │
    │   Begin    │ │ │ │ rodent │ turned │ inside │ street │ │ (5)
    ╰── START ───╯ │ │ ╰─ RAT ──╯        │        ╰── ST ──╯ │
                   │ ╰─────── TAR ───────╯                   │
                   ╰───────────────── START ─────────────────╯
    """
}

test "boxes lose their padding when room is short, and then give up" {
  expect picture("START TAR RAT ST", 52)?.contains("│││rodent│ turned│ inside │street││ (5)")
    == true
  expect picture("START TAR RAT ST", 51) is none
}

// Reads each box off the picture, as "LETTERS: the words in it".
fn boxes_in(frame: Frame) -> List<Text> {
  rows = frame.text().lines().map(line => line.char_list())
  var boxes = List<Text>()
  for row in rows {
    for left, char in row {
      if char != '╰' { continue }
      right = left + (row[left..].find('╯') else panic("a box isn't closed"))
      words = words_in(rows[frame.rows / 2][left..right]).lower_ascii()
      boxes.push("{words_in(row[left..right])}: {words}")
    }
  }

  boxes.sorted()
}

fn words_in(cells: [Char]) -> Text {
  text = cells.map(cell => if Int(cell) < 128 { "{cell}" } else { " " }).join("")
  text.words().list().join(" ")
}

type Move = hint | type_piece(u8)

test "each box holds just its piece's words" (seed: Int, lesson: Lesson, moves: List<Move>) {
  var setter = Setter.new(seed)
  var attempt = Attempt.new(setter.next_clue(lesson))
  layers = attempt.clue.wordplay.layers()
  for move in moves {
    match move {
      :hint => _ = attempt.hint()
      :type_piece(at) => _ = attempt.guess(layers[at % layers.size].letters)
    }
  }

  var expected = List<Text>()
  for layer in layers {
    is_solved = attempt.typed.has(layer.letters) or attempt.revealed.has(layer.letters)
    if not is_solved and not attempt.outlined.has(layer.letters) { continue }
    known = if attempt.first_letter_shown.has(layer.letters) { 1 } else { 0 }
    label = if is_solved {
      layer.text()
    } else {
      layer.text()[..known].pad_end(layer.letters.size, '?')
    }

    expected.push("{label}: {layer.wording().lower_ascii()}")
    if layer.letters == attempt.clue.answer {
      expected.push("{label}: {attempt.clue.definition.words.lower_ascii()}")
    }
  }

  expect draw(attempt, 78) is some(frame) and boxes_in(frame) == expected.sorted()
}

test "finished clues fit a terminal of 80 by 24" {
  set_time_limit(120s)
  lesson = each(Lesson.all)
  var setter = Setter.new(1)
  for _ in 0..100 {
    var attempt = Attempt.new(setter.next_clue(lesson))
    while attempt.hint() is not none {}
    expect draw(attempt, 78) is some(frame) and frame.rows <= 9
  }
}
