import ./samples { start_clue }

const pieces = ["ST", "RAT", "TAR", "START"]

fn Attempt.try_word(edit self, word: Str) -> Verdict { @guess(copy word.bytes) }

test "every order of the pieces earns full credit, and only the last finishes the clue" {
  var attempt = Attempt.new(start_clue()), left = copy pieces[..]
  while not left.is_empty() {
    expect not attempt.is_finished()
    word = left.remove(each(0..left.size))
    expect attempt.try_word(word) is :credited(piece) and piece.text() == word
  }

  expect attempt.is_finished() and attempt.credit() == 4
}

test "a wrong or repeated guess changes nothing" {
  var attempt = Attempt.new(start_clue())
  _ = attempt.try_word("TAR")
  expect attempt.try_word("TAR") is :already_solved
  expect attempt.try_word(each("", "S", "STAR", "STARTS", "ART", "RODENT")) is :not_a_piece
  expect attempt.credit() == 1
}
