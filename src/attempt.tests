import ./samples { start_after, start_clue }

const pieces = ["ST", "RAT", "TAR", "START"]

fn Attempt.try_word(edit self, word: Str) -> Verdict { @guess(copy word.bytes) }

test "every order of the pieces earns full credit, and only the last finishes the clue" {
  var attempt = Attempt.new(start_clue()), left = copy pieces[..]
  while not left.is_empty() {
    expect not attempt.is_finished()
    word = left.remove(each(0..left.size))
    expect attempt.try_word(word) is :credited(piece) and piece.text() == word
  }

  expect attempt.is_finished() and attempt.credit() == 4
}

test "a wrong or repeated guess changes nothing" {
  var attempt = Attempt.new(start_clue())
  _ = attempt.try_word("TAR")
  expect attempt.try_word("TAR") is :already_solved
  expect attempt.try_word(each("", "S", "STAR", "STARTS", "ART", "RODENT")) is :not_a_piece
  expect attempt.credit() == 1
}

// Asks for hints until there are none. An outline is in lower case.
fn Attempt.all_hints(edit self) -> Text {
  var shown = List<Text>()
  while @hint() is some(hint) {
    shown.push(if hint.is_revealed { hint.piece.text() } else { hint.piece.text().lower_ascii() })
  }

  shown.join(" ")
}

test "hints outline and then reveal each piece, from the inside out, for no credit" {
  var attempt = Attempt.new(start_clue())
  expect attempt.all_hints() == "st ST rat RAT tar TAR start START"
  expect attempt.is_finished() and attempt.credit() == 0
  expect attempt.try_word("RAT") is :already_solved
}

test "hints go back for a small piece that the learner skipped" {
  var attempt = Attempt.new(start_clue())
  _ = attempt.try_word("ST")
  _ = attempt.try_word("TAR")
  expect attempt.all_hints() == "rat RAT start START"
}

test "a piece that's only outlined still earns credit" {
  var attempt = Attempt.new(start_clue())
  _ = attempt.hint()
  expect attempt.try_word("ST") is :credited(_)
  expect attempt.all_hints() == "rat RAT tar TAR start START"
}

test "another look starts with nothing on show" {
  var attempt = start_after("TAR ? ? ? /")
  expect attempt.credit() == 0 and attempt.all_hints() == "st ST rat RAT tar TAR start START"
}

test "a piece earns credit on just one look, however long ago" {
  var attempt = start_after(each("TAR ? ? /", "TAR ? ? / /", "TAR / ? ? ? ? ? ? /", "TAR / TAR /"))
  expect attempt.try_word("TAR") is :found_again and attempt.credit() == 0
  expect attempt.try_word("TAR") is :already_solved
  expect attempt.try_word("ST") is :credited(_) and attempt.credit() == 1
  expect attempt.all_hints() == "rat RAT start START"
}
