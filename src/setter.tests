fn first_clues(seed: Int, lesson: Lesson, count: Size) -> List<Clue> {
  var setter = Setter.new(seed)
  List.filled_by(count, _ => setter.next_clue(lesson))
}

test "a seed always gives the same clues, and another gives others" {
  lesson = each(Lesson.all)
  expect first_clues(1, lesson, 3) == first_clues(1, lesson, 3)
  expect first_clues(1, lesson, 3) != first_clues(2, lesson, 3)
}

test "each lesson has at least 50 answers before one comes up again" {
  expect Set.of(first_clues(7, each(Lesson.all), 50).map(clue => clue.answer)).size == 50
}

test "a lesson starts over when every answer has been used" {
  used_answers = Set.of(stock.words.map(word => word.letters))
  var setter = Setter { rng: random.new(1), used_answers }
  clue = setter.next_clue(each(Lesson.all))
  expect setter.used_answers.keys() == [clue.answer]
}
