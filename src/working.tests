import ./helpers/samples { start_after, start_wordplay }

fn text_of(runs: [Run]) -> Text { runs.map(run => copy run.text).join("") }

fn lines_after(moves: Str) -> List<Text> {
  attempt = start_after(moves)
  shown = attempt.clue.wordplay.layers().filter(piece => is_shown(attempt, piece))
  shown.map(piece => "{text_of(spelling(attempt, piece))}: {text_of(explanation(attempt, piece))}")
}

test "a finished clue is explained from the inside out" {
  expect lines_after("START TAR RAT ST") == [
    "ST: crossword shorthand for “street”",
    "RAT: another way to say “rodent”",
    "TAR: RAT backward, because of “turned”",
    "START: TAR inside ST, because of “inside”",
  ]
}

test "a piece that's found early doesn't name its smaller pieces" {
  expect lines_after("TAR") == ["TAR: something backward, because of “turned”"]
  expect lines_after("START") == ["START: something inside something, because of “inside”"]
}

test "an outline hides its letters" {
  expect lines_after("ST RAT ?")[2] == "???: RAT backward, because of “turned”"
}

test "a second hint shows its first letter, and no other" {
  expect lines_after("ST RAT ? ?")[2] == "T??: RAT backward, because of “turned”"
}

fn answer_colors(moves: Str) -> List<Color> {
  spelling(start_after(moves), start_wordplay()).map(run => run.style.color)
}

test "the answer's letters take the colors of the solved pieces, and no others" {
  expect answer_colors("START") == [:green, :green, :green]
  expect answer_colors("START TAR") == [:green, :magenta, :green]
  expect answer_colors("START TAR ST") == [:cyan, :magenta, :cyan]
}

test "a cue that ends in perhaps is explained as an example" {
  expect cue_explanation("Mars perhaps", "PLANET") == "what “Mars” is an example of"
}
