import ./piece
import ./samples { after, start_clue }

fn first_clues(seed: Int, lesson: Lesson, count: Size) -> List<Clue> {
  var setter = Setter.new(seed)
  List.filled_by(count, _ => setter.next_clue(lesson))
}

test "a seed always gives the same clues, and another gives others" {
  lesson = each(Lesson.all)
  expect first_clues(1, lesson, 3) == first_clues(1, lesson, 3)
  expect first_clues(1, lesson, 3) != first_clues(2, lesson, 3)
}

test "each lesson has at least 50 answers before one comes up again" {
  expect Set.of(first_clues(7, each(Lesson.all), 50).map(clue => clue.answer)).size == 50
}

test "a lesson starts over when every answer has been used" {
  used_answers = Set.of(stock.words.map(word => word.letters))
  var setter = Setter { rng: random.new(1), used_answers }
  clue = setter.next_clue(each(Lesson.all))
  expect setter.used_answers.keys() == [clue.answer]
}

test "every clue that can be assembled reads back to its answer" {
  set_time_limit(120s)
  var rng = random.new(1)
  for shape in each(Lesson.all).shapes() {
    for answer in stock.words {
      clue = assemble(answer, shape, edit rng) else continue
      expect reader.count_readings(clue.text(), answer.letters) >= 1
    }
  }
}

fn clue_for(definition: Str, wordplay: Piece) -> Clue {
  Clue.of(wordplay.letters, Definition { words: definition, side: :before }, wordplay)
    else panic("its pieces all differ")
}

test "a clue with a second reading is unfair" {
  (south, tap) = (piece.stands_for("south", "S"), piece.stands_for("faucet", "TAP"))
  tamp = piece.wrap(after("swallowing"), tap, piece.stands_for("male", "M"), 2)
  expect not is_fair(clue_for("postage", piece.join(after(""), south, tamp)))
  expect is_fair(start_clue())
}

test "a clue that prints one of its own pieces is unfair" {
  (initial, ton) = (piece.stands_for("ton", "T"), piece.stands_for("heavy weight", "TON"))
  expect gives_piece_away(clue_for("unused", piece.join(after(""), initial, ton)))
}

test "an ending on a word is dull" {
  heard =
    piece.join(after(""), piece.stands_for("listen to", "HEAR"), piece.stands_for("daughter", "D"))
  expect is_dull(heard) and not is_dull(start_clue().wordplay)
}
