// Draws a clue with a box around the words of each piece that's on show. A piece that's still
// hidden takes up no room, so that not even the spacing gives it away.
import extra/tui { Frame, Run, Style }
import ./attempt { Attempt }
import ./clue
import ./piece { Piece }
import ./working

// A picture whose middle row is part of the clue. `depth` is how deeply its boxes nest, and each of
// those layers takes a row above the words and a row below.
type Block { frame: Frame, depth: Size }

// Returns none if it's too wide even with no padding in its boxes.
pub fn draw(attempt: Attempt, max_columns: Size) -> Frame? {
  for padding in [1, 0] {
    frame = whole_clue(attempt, padding).frame
    if frame.columns <= max_columns { return frame }
  }

  none
}

// The clue stays on the same row while the diagram grows above and below it. A diagram that
// doesn't fit is left out, since part of one would mislead.
pub fn put_centered(edit frame: Frame, picture: Frame) {
  if picture.columns > frame.columns or picture.rows > frame.rows { return }
  frame.put_frame((frame.columns - picture.columns) / 2, (frame.rows - picture.rows) / 2, picture)
}

fn whole_clue(attempt: Attempt, padding: Size) -> Block {
  is_defined_first = attempt.clue.definition.side is :before
  definition = definition_block(attempt, is_defined_first, padding)
  wordplay = piece_block(attempt, attempt.clue.wordplay, not is_defined_first, padding)
  length = words_block("({attempt.clue.answer.size})", false, Style { dim: true })
  side_by_side(
    if is_defined_first { [definition, wordplay, length] } else { [wordplay, definition, length] }
  )
}

// The answer explains the definition, so the two appear together.
fn definition_block(attempt: Attempt, starts_clue: Bool, padding: Size) -> Block {
  (words, answer) = (attempt.clue.definition.words, attempt.clue.wordplay)
  if not working.is_shown(attempt, answer) {
    return words_block(words, starts_clue, Style { bold: true })
  }

  style = Style { color: working.color(attempt, answer) }
  inside = words_block(words, starts_clue, Style { ..style, bold: true, underline: true })
  letters = working.spelling(attempt, answer)
    .map(run => Run { ..run, style: Style { ..style, bold: true } })
  boxed(inside, "definition", letters, pen(attempt, answer), padding)
}

fn piece_block(attempt: Attempt, piece: Piece, starts_clue: Bool, padding: Size) -> Block {
  is_shown = working.is_shown(attempt, piece)
  style = Style { color: if is_shown { working.color(attempt, piece) } else { :usual }, bold: true }
  var blocks = List<Block>()
  for at, part in piece.parts() {
    is_first = starts_clue and at == 0
    blocks.push(match part {
      :words(words) => words_block(words, is_first, style)
      :piece(smaller) => piece_block(attempt, smaller, is_first, padding)
    })
  }

  inside = side_by_side(blocks)
  if not is_shown { return inside }
  boxed(inside, title(piece), working.spelling(attempt, piece), pen(attempt, piece), padding)
}

fn title(piece: Piece) -> Str {
  match piece.recipe {
    :stands_for(_) | :as_written(_) => ""
    :changed(:reverse, _, _) => "reverse"
    :changed(:anagram, _, _) => "anagram"
    :changed(:behead | :curtail, _, _) => "trim"
    :joined(_, _, _) => "join"
    :wrapped(_, _, _, _) => "wrap"
  }
}

fn words_block(words: Str, starts_clue: Bool, style: Style) -> Block {
  var frame = Frame.new((words.size, 1))
  frame.put(0, 0, if starts_clue { clue.capitalized(words) } else { copy words }, style)
  Block { frame, depth: 0 }
}

// Lines the blocks up by their middle rows, with a space between each and the next.
fn side_by_side(blocks: [Block]) -> Block {
  depth = blocks.map(block => block.depth).max() else panic("every piece has a part")
  columns = blocks.sum(block => block.frame.columns) + blocks.size - 1
  var frame = Frame.new((columns, 2 * depth + 1)), column = 0
  for block in blocks {
    frame.put_frame(column, depth - block.depth, block.frame)
    column += block.frame.columns + 1
  }

  Block { frame, depth }
}

type Pen { across: Str, down: Str, style: Style }

// An outline is dashed until its piece is solved.
fn pen(attempt: Attempt, piece: Piece) -> Pen {
  // Every box needs a pen, so no box is drawn for a piece that's still hidden.
  proved require working.is_shown(attempt, piece)

  style = Style { color: working.color(attempt, piece) }
  if attempt.is_solved(piece) { return Pen { across: "─", down: "│", style } }
  Pen { across: "┄", down: "┆", style }
}

// Draws a box around a block, with a title in its top edge and letters in its bottom edge.
fn boxed(inside: Block, title: Str, letters: [Run], pen: Pen, padding: Size) -> Block {
  label_width = max(title.size, tui.row_width(letters))
  width = max(inside.frame.columns, label_width) + 2 * padding
  bottom = inside.frame.rows + 1
  var frame = Frame.new((width + 2, bottom + 1))
  frame.put_frame(1 + (width - inside.frame.columns) / 2, 1, inside.frame)
  for row in 1..bottom {
    frame.put(0, row, pen.down, pen.style)
    frame.put(width + 1, row, pen.down, pen.style)
  }

  frame.put(0, 0, "╭{pen.across.repeat(width)}╮", pen.style)
  frame.put(0, bottom, "╰{pen.across.repeat(width)}╯", pen.style)
  if not title.is_empty() {
    put_label(edit frame, 0, [Run { text: title, style: pen.style }])
  }

  put_label(edit frame, bottom, letters)
  Block { frame, depth: inside.depth + 1 }
}

// Centers a label in a box's edge, with a space at each end if there's room.
fn put_label(edit frame: Frame, row: Int, label: [Run]) {
  width = tui.row_width(label)
  column = (frame.columns - width) / 2
  if column > 1 { frame.put(column - 1, row, " ".repeat(width + 2), Style {}) }
  frame.put_row(column, row, label)
}
