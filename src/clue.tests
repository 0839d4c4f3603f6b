import ./helpers/samples { after, start_clue, start_wordplay }

test "the definition goes at either end" {
  expect start_clue().text() == "Begin rodent turned inside street"
  clue = Clue.of("START", Definition { words: "begin", side: :after }, start_wordplay())
  expect clue?.text() == "Rodent turned inside street begin"
}

test "two pieces can't have the same letters" {
  twice = piece.join(after(""), piece.stands_for("tin", "CAN"), piece.stands_for("is able", "CAN"))
  expect Clue.of("CANCAN", Definition { words: "dance", side: :before }, twice) is none
}
