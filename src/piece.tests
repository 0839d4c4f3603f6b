import ./helpers/samples { after, before, start_wordplay }

fn car() -> Piece { stands_for("vehicle", "CAR") }
fn pet() -> Piece { stands_for("favorite", "PET") }

test "each device makes the letters that a solver would expect" {
  expect reverse(after("back"), car()).text() == "RAC"
  expect behead(before("headless"), car()).text() == "AR"
  expect curtail(before("endless"), car()).text() == "CA"
  expect join(after(""), car(), pet()).text() == "CARPET"
  expect wrap(after("holding"), car(), pet(), 2).text() == "CAPETR"
}

test "an anagram has to use each letter once" {
  expect anagram(before("mixed"), as_written("LISTEN"), "SILENT")?.text() == "SILENT"
  expect anagram(before("mixed"), as_written("LISTEN"), each("SILENTS", "SILEN", "SILENN")) is none
}

test "words that are used as written give their own letters" {
  written = as_written("Moon starer")
  expect written.text() == "MOONSTARER" and written.wording() == "moon starer"
}

test "a signal's side sets the order of the words, and not of the letters" {
  expect join(after(""), car(), pet()).wording() == "vehicle favorite"
  expect join(before("after"), car(), pet()).wording() == "favorite after vehicle"
  expect join(before("after"), car(), pet()).text() == "CARPET"
  expect wrap(after("holding"), car(), pet(), 1).wording() == "vehicle holding favorite"
  expect reverse(before("returning"), as_written("ON")).wording() == "returning on"
  expect start_wordplay().wording() == "rodent turned inside street"
}

test "each layer comes after the ones that it's made from" {
  expect start_wordplay().layers().map(layer => layer.text()) == ["ST", "RAT", "TAR", "START"]
}

test "a saved piece is only read if its recipe makes its letters" {
  (rat, nothing, signal) =
    (stands_for("rodent", "RAT"), as_written(""), Signal { words: "", side: :after })
  recipe = each(
    Recipe.as_written("rats"),
    Recipe.changed(each(Change.reverse, Change.behead, Change.curtail), signal, rat),
    Recipe.changed(each(Change.all), signal, nothing),
    Recipe.joined(signal, rat, rat),
    Recipe.wrapped(signal, rat, nothing, each(0, 3, 4)),
  )

  expect Piece.from_stand_in(SavedPiece { letters: "RAT".bytes, recipe }) is none
  expect Piece.from_stand_in(rat.stand_in()) == rat
}
