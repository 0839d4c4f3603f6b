import ./helpers/samples { start_after, start_clue }

const pieces = ["ST", "RAT", "TAR", "START"]

fn Attempt.try_word(edit self, word: Str) -> Verdict { @guess(copy word.bytes) }

test "every order of the pieces earns full credit, and only the last finishes the clue" {
  var attempt = Attempt.new(start_clue()), left = copy pieces[..]
  while not left.is_empty() {
    expect not attempt.is_finished()
    word = left.remove(each(0..left.size))
    expect attempt.try_word(word) is :credited(piece) and piece.text() == word
  }

  expect attempt.is_finished() and attempt.credit() == 4
}

test "a wrong or repeated guess changes nothing" {
  var attempt = Attempt.new(start_clue())
  _ = attempt.try_word("TAR")
  expect attempt.try_word("TAR") is :already_solved
  expect attempt.try_word(each("", "S", "STAR", "STARTS", "ART", "RODENT")) is :not_a_piece
  expect attempt.credit() == 1
}

// Asks for hints until there are none. An outline is in lower case, and a first letter has a dash.
fn Attempt.all_hints(edit self) -> Text {
  var shown = List<Text>()
  while @hint() is some(hint) {
    text = hint.piece.text()
    shown.push(match hint.help {
      :outline => text.lower_ascii()
      :first_letter => "{text.first_bytes(1)}-"
      :whole_piece => text
    })
  }

  shown.join(" ")
}

test "hints show an outline, a first letter and the whole piece, inside out, for no credit" {
  var attempt = Attempt.new(start_clue())
  expect attempt.all_hints() == "st S- ST rat R- RAT tar T- TAR start S- START"
  expect attempt.is_finished() and attempt.credit() == 0
  expect attempt.try_word("RAT") is :already_solved
}

test "hints go back for a small piece that the learner skipped" {
  var attempt = Attempt.new(start_clue())
  _ = attempt.try_word("ST")
  _ = attempt.try_word("TAR")
  expect attempt.all_hints() == "rat R- RAT start S- START"
}

test "a piece that only has its outline or first letter shown still earns credit" {
  var attempt = start_after(each("?", "? ?"))
  expect attempt.try_word("ST") is :credited(_)
  expect attempt.all_hints() == "rat R- RAT tar T- TAR start S- START"
}

test "another look starts with nothing on show" {
  var attempt = start_after(each("TAR ? ? ? ? /", "TAR ? ? ? ? ? /"))
  expect attempt.credit() == 0
    and attempt.all_hints() == "st S- ST rat R- RAT tar T- TAR start S- START"
}

test "a piece earns credit on just one look, however long ago" {
  var attempt =
    start_after(each("TAR ? ? ? /", "TAR ? ? ? / /", "TAR / ? ? ? ? ? ? ? ? ? /", "TAR / TAR /"))
  expect attempt.try_word("TAR") is :found_again and attempt.credit() == 0
  expect attempt.try_word("TAR") is :already_solved
  expect attempt.try_word("ST") is :credited(_) and attempt.credit() == 1
  expect attempt.all_hints() == "rat R- RAT start S- START"
}
