// The learner's working: how each piece that's on show is colored, spelled and explained. The
// diagram and the list of pieces get their letters from here, so that an unsolved piece isn't given
// away. remarks.stet prints letters too, and has its own claims about which.
import extra/tui { Color, Run, Style }
import ./attempt { Attempt }
import ./grammar { is_capitals }
import ./piece { Change, Piece, Signal }
import ./stock

const answer_color = Color.green
const piece_colors: List<Color> = [:cyan, :yellow, :magenta, :numbered(208), :numbered(75)]

// Whether the screen has this piece, even if only as an outline.
pub fn is_shown(attempt: Attempt, piece: Piece) -> Bool {
  claim result
    == (attempt.typed.has(piece.letters)
      or attempt.revealed.has(piece.letters)
      or attempt.outlined.has(piece.letters))

  attempt.is_solved(piece) or attempt.outlined.has(piece.letters)
}

pub fn color(attempt: Attempt, piece: Piece) -> Color {
  if piece.letters == attempt.clue.answer { return answer_color }
  layers = attempt.clue.wordplay.layers()
  at = layers.find_where(layer => layer.letters == piece.letters) else panic("it's in this clue")
  piece_colors[at % piece_colors.size]
}

// A piece's letters, or a question mark for each that's still hidden. The letters of a join or a
// wrap keep the colors of the solved pieces that they came from.
pub fn spelling(attempt: Attempt, piece: Piece) -> List<Run> {
  proved require is_shown(attempt, piece)
  spec has_first_letter = attempt.first_letter_shown.has(piece.letters)
  claim if not attempt.is_solved(piece) and not has_first_letter {
    result.size == 1
      and result[0].text.size == piece.letters.size
      and every byte in result[0].text.bytes { byte == '?' }
  }

  claim if not attempt.is_solved(piece) and has_first_letter and is_capitals(piece.letters) {
    result.size == 1
      and result[0].text.size == piece.letters.size
      and every at, byte in result[0].text.bytes {
        byte == if at == 0 { piece.letters[0] } else { '?' }
      }
  }

  claim if attempt.is_solved(piece) and is_capitals(piece.letters) {
    result.flat_map(run => run.text.bytes) == piece.letters
  }

  if not attempt.is_solved(piece) {
    known = if attempt.first_letter_shown.has(piece.letters) {
      first_letter(attempt, piece)
    } else {
      ""
    }

    return [colored(known + "?".repeat(piece.letters.size - known.size), attempt, piece)]
  }

  segments(piece).map(((letters, source)) => {
    colored(letters.utf8_lossy(), attempt, if attempt.is_solved(source) { source } else { piece })
  })
}

pub fn first_letter(attempt: Attempt, piece: Piece) -> Text {
  proved require attempt.first_letter_shown.has(piece.letters)
  claim if is_capitals(piece.letters) { result.bytes == [piece.letters[0]] }

  piece.letters[..1].utf8_lossy()
}

// A piece's letters in order, each stretch with the piece that it came from.
fn segments(piece: Piece) -> List<(List<u8>, Piece)> {
  match piece.recipe {
    :stands_for(_) | :as_written(_) | :changed(_, _, _) => [(piece.letters, piece)]
    :joined(_, first, second) => [(first.letters, first), (second.letters, second)]
    :wrapped(_, outer, inner, at) => [
      (outer.letters[..at], outer),
      (inner.letters, inner),
      (outer.letters[at..], outer),
    ]
  }
}

// Says how a piece is made, as in: RAT backward, because of “turned”.
pub fn explanation(attempt: Attempt, piece: Piece) -> List<Run> {
  proved require is_shown(attempt, piece)
  claim before Piece.text(named) { attempt.is_solved(named) }

  match piece.recipe {
    :stands_for(cue) => [plain(cue_explanation(cue, piece.letters))]
    :as_written(words) => [plain("the letters of “{words}”, just as they are")]
    :changed(change, signal, source) => [
      mention(attempt, source),
      plain(" {effect(change)}{reason(signal)}"),
    ]
    :joined(signal, first, second) => [
      mention(attempt, first),
      plain(" then "),
      mention(attempt, second),
      plain(reason(signal)),
    ]
    :wrapped(signal, outer, inner, _) => [
      mention(attempt, inner),
      plain(" inside "),
      mention(attempt, outer),
      plain(reason(signal)),
    ]
  }
}

fn cue_explanation(cue: Str, letters: [u8]) -> Text {
  if cue.strip_suffix(" perhaps") is some(example) { return "what “{example}” is an example of" }
  is_shorthand = stock.abbreviations.any(entry => entry.letters == letters)
  if is_shorthand { "crossword shorthand for “{cue}”" } else { "another way to say “{cue}”" }
}

pub table effect(change: Change) -> Str {
  :reverse => "backward"
  :anagram => "shuffled"
  :behead  => "minus first letter"
  :curtail => "minus last letter"
}

fn reason(signal: Signal) -> Text {
  if signal.words.is_empty() { ", side by side" } else { ", because of “{signal.words}”" }
}

fn mention(attempt: Attempt, piece: Piece) -> Run {
  claim result.text == if attempt.is_solved(piece) { piece.text() } else { "something" }

  if attempt.is_solved(piece) { colored(piece.text(), attempt, piece) } else { plain("something") }
}

fn colored(text: Str, attempt: Attempt, piece: Piece) -> Run {
  Run { text, style: Style { color: color(attempt, piece), bold: true } }
}

fn plain(text: Str) -> Run { Run { text } }
