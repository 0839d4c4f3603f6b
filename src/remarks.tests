import ./helpers/samples { clue_for, start_after }

fn said(feedback: Feedback, moves: Str) -> Text {
  about(feedback, start_after(moves)).map(run => copy run.text).join("")
}

test "another meaning of a cue is a good thought" {
  expect said(:not_a_piece(copy "MOUSE".bytes), "")
    == "Good thought. “rodent” can be MOUSE, but it isn't here."
}

test "a finished clue is summed up with its definition" {
  expect said(:new_clue, "START TAR ? ? ? RAT")
    == "Explained! “Begin” defines START. You found 3 of the 4 pieces yourself."
}

test "a word of the clue is recognized without its punctuation" {
  (cue, letters, guess) = each(("Noah's boat", "ARK", "noah's"), ("stand-in", "SUB", "stand-in"))
  clue = clue_for("unused", piece.stands_for(cue, letters))
  expect about_miss(letters_in(guess), clue)[0].text == "That's a word of the clue."
}

test "the tutor says why a piece that's found again earns nothing, even if it's the last" {
  again = Feedback.found_again(copy "RAT".bytes)
  expect said(again, "RAT / RAT") == "Found again! RAT earned its credit on an earlier look."
  expect said(again, "RAT / ST TAR START RAT")
    == "Explained! “Begin” defines START. You found all 4 pieces yourself."
      + " RAT earned its credit on an earlier look."
}
