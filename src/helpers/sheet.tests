// A plain model of one clue, for generated games. It only takes the clue's pieces from the tutor,
// and shares none of its rules, so that a slip in those shows up as a difference.
import ../clue { Clue }
import ./play { spelled_out }

// A move on a clue. A near miss is a piece with letters added, and a wild one has a digit.
pub type Move = hint | type_piece(at: u8, in_capitals: Bool) | miss(is_near: Bool)

pub fn Move.keys(self, sheet: Sheet) -> Text {
  match self {
    :hint => "?"
    :type_piece(at, true) => "{sheet.piece(at)}\r"
    :type_piece(at, false) => "{sheet.piece(at).lower_ascii()}\r"
    :miss(true) => "{sheet.pieces[0]}qq\r"
    :miss(false) => "q1\r"
  }
}

// What the learner should have on one clue, in plain words.
pub data Sheet {
  pieces: List<Text>,
  solved: Set<Text> = Set(),
  outlined: Set<Text> = Set(),
  first_letter_shown: Set<Text> = Set(),
  has_reveal: Bool = false,
}

pub fn Sheet.blank(clue: Clue) -> Sheet {
  Sheet { pieces: clue.wordplay.layers().map(piece => piece.text()) }
}

// Any number picks a piece.
pub fn Sheet.piece(self, at: u8) -> Text { @pieces[at % @pieces.size] }

pub fn Sheet.is_finished(self) -> Bool { @solved.size == @pieces.size }

// Returns the piece that the learner found by this move, if there is one.
pub fn Sheet.mark(edit self, move: Move) -> Text? {
  match move {
    :hint => @mark_hint()
    :type_piece(at, _) => if @solved.add(@piece(at)) { return @piece(at) }
    :miss(_) => {}
  }

  none
}

fn Sheet.mark_hint(edit self) {
  next = copy (@pieces.first_where(piece => not @solved.has(piece)) else panic("it's unfinished"))
  if @outlined.add(next) { return }
  if next.size > 1 and @first_letter_shown.add(next) { return }
  @solved.add(next)
  @has_reveal = true
}

// The screen has the sheet's solved pieces, its first letter, and no more of any piece.
pub fn Sheet.expect_on(self, screen: Str) {
  // The key bar has an N, in Ctrl-N.
  var rest = screen.replace("Ctrl-N", "")
  for piece in @pieces {
    if @solved.has(piece) or not @outlined.has(piece) { continue }
    known = piece.first_bytes(if @first_letter_shown.has(piece) { 1 } else { 0 })
    label = known.pad_end(piece.size, '?')
    expect screen.contains("│ {label.pad_end(10)}")
    if known != "" {
      rest = rest.replace(label, "").replace("piece starts with {known}.", "")
    }
  }

  expect not rest.contains("piece starts with")
  expect rest.split('?').all(part => part.bytes.last() is not some('A'..='Z'))
  spelled = spelled_out(rest)
  for piece in @pieces { expect spelled.has(piece) == @solved.has(piece) }
}
