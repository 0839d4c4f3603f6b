import ./app { App }
import ./judge { own_reading }
import ./reader

fn first_clues(seed: Int, lesson: Lesson, count: Size) -> List<Clue> {
  var setter = Setter.new(seed)
  List.filled_by(count, _ => setter.next_clue(lesson))
}

test "a seed always gives the same clues, and another gives others" {
  lesson = each(Lesson.all)
  expect first_clues(1, lesson, 3) == first_clues(1, lesson, 3)
  expect first_clues(1, lesson, 3) != first_clues(2, lesson, 3)
}

test "each lesson has at least 150 answers before one comes up again" {
  expect Set.of(first_clues(7, each(Lesson.all), 150).map(clue => clue.answer)).size == 150
}

test "the longest clues have exactly 48 characters" {
  expect first_clues(1, :three_deep, 100).map(clue => clue.text().char_count()).max() == 48
}

test "a lesson starts over when every answer has been used" {
  used_answers = Set.of(stock.words.map(word => word.letters))
  var setter = Setter { rng: random.new(1), used_answers }
  clue = setter.next_clue(each(Lesson.all))
  expect setter.reused_answers.values() == [Set.of([clue.answer])]
}

test "a lesson doesn't start over while a plain reversal is unused" (seed: Int) {
  // In this lesson, KEEP can only be made from PEEK.
  used_answers = Set.of(stock.words.map(word => word.letters).filter(word => word != "KEEP".bytes))
  var setter = Setter { rng: random.new(seed), used_answers }
  expect setter.next_clue(:reversing).answer == "KEEP".bytes
}

fn Setter.next_answers(edit self, lesson: Lesson, count: Size) -> List<Letters> {
  List.filled_by(count, _ => @next_clue(lesson).answer)
}

test "Three layers doesn't start over with answers to spare" {
  set_time_limit(120s)
  var setter = Setter.new(1)
  answers = setter.next_answers(:three_deep, 600)
  count = Set.of(answers).size
  expect Set.of(answers[..count]).size == count
}

test "Trimming doesn't repeat itself because Wrapping has run out" {
  var setter = Setter.new(1)
  earlier = setter.next_answers(:trimming, 50)
  _ = setter.next_answers(:wrapping, 200)
  expect Set.of(earlier + setter.next_answers(:trimming, 50)).size == 100
}

test "a lesson that has started over goes through all of its answers again" {
  var setter = Setter.new(1)
  answers = setter.next_answers(:wrapping, 600)
  count = Set.of(answers).size
  expect count < 300 and answers.chunks(count).all(round => Set.of(round).size == round.size)
}

test "a lesson that has given a used answer never has a new one, however they're mixed" {
  set_time_limit(120s)
  favorite = each(Lesson.all)
  var setter = Setter.new(Int(favorite)), rng = random.new(Int(favorite))
  var seen = Set<Letters>(), repeating = Set<Lesson>()
  for _ in 0..800 {
    lesson = if rng.chance(0.8) { favorite } else { shuffled(Lesson.all, edit rng)[0] }
    answer = setter.next_clue(lesson).answer
    if seen.has(answer) { repeating.add(lesson) } else { expect not repeating.has(lesson) }
    seen.add(answer)
  }

  expect repeating.has(favorite)
}

test "every clue that can be assembled reads back to its own pieces" {
  set_time_limit(120s)
  var rng = random.new(1)
  for shape in each(Lesson.all).shapes() {
    for answer in stock.words {
      wordplay = search.find(shape, answer.letters, edit rng) else continue
      for clue in assemble(answer, wordplay, edit rng) {
        expect reader.readings(clue.text(), answer.letters).has(own_reading(clue))
      }
    }
  }
}

test "Reversing sets clues with one answer, and some are plain reversals" {
  var app = App.new(each(1..=20)), plain = 0
  app.choose_lesson(:reversing)
  for _ in 0..30 {
    clue = copy app.attempt().clue
    text = clue.text()
    answers = stock.words
      .map(word => word.letters)
      .filter(word => word.size == clue.answer.size and reader.count_readings(text, word) > 0)

    expect answers == [clue.answer]
    if clue.wordplay.recipe is :changed(:reverse, _, _) { plain += 1 }
    app.next_clue()
  }

  expect plain > 1
}

test "a learner who skips ahead isn't made to type an offensive piece" {
  (seed, lesson, skips, word) = each(
    (21, Lesson.three_deep, 19, "RAPED"),
    (10, Lesson.anagrams, 30, "RAPE"),
    (18, Lesson.three_deep, 28, "ARSE"),
  )

  var app = App.new(seed)
  app.choose_lesson(lesson)
  for _ in 0..skips { app.next_clue() }
  expect not app.attempt().clue.wordplay.layers().map(layer => layer.text()).has(word)
}

test "Trimming never just takes an ending off, even after it has started over" {
  set_time_limit(120s)
  clues = first_clues(11, :trimming, 1000)
  expect Set.of(clues.map(clue => clue.answer)).size < clues.size

  ways = clues.map(clue => clue.wordplay.layers().map(layer => layer.text()))
  for way in ways {
    if way is [word, answer] {
      expect ["S", "D", "R"].all(ending => word != answer + ending)
    }
  }

  // An answer isn't lost if another word can be trimmed to it.
  expect ways.any(way => way.join(" ") == "PARTY PART")
}

test "all the wordplay that the search finds is in the stock" {
  var rng = random.new(2)
  for shape in each(Lesson.all).shapes() {
    for answer in stock.words {
      if search.find(shape, answer.letters, edit rng) is some(found) {
        expect search.is_in_stock(found)
      }
    }
  }
}

test "a lesson that has started over carries on through its answers after each restart" {
  var setter = Setter.new(1), answers = List<Letters>()
  for _ in 0..6 {
    answers.append(setter.next_answers(:wrapping, 80))
    setter = Setter.restore(setter.saved(), 1)
  }

  count = Set.of(answers).size
  expect count < 240 and answers.chunks(count).all(round => Set.of(round).size == round.size)
}

test "a lesson that had started over gives an answer that the stock has gained" (seed: Int) {
  used = Set.of(stock.words.map(word => word.letters).filter(word => word != "KEEP".bytes))
  saved = UsedAnswers { used, reused: Map.of_pairs([(Lesson.reversing, Set<Letters>())]) }
  var setter = Setter.restore(saved, seed)
  expect setter.next_clue(:reversing).answer == "KEEP".bytes
}
