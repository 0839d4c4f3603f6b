import ./app { App }
import ./piece { Signal }
import ./helpers/samples { after, before, clue_for, start_clue }

fn first_clues(seed: Int, lesson: Lesson, count: Size) -> List<Clue> {
  var setter = Setter.new(seed)
  List.filled_by(count, _ => setter.next_clue(lesson))
}

test "a seed always gives the same clues, and another gives others" {
  lesson = each(Lesson.all)
  expect first_clues(1, lesson, 3) == first_clues(1, lesson, 3)
  expect first_clues(1, lesson, 3) != first_clues(2, lesson, 3)
}

test "each lesson has at least 150 answers before one comes up again" {
  expect Set.of(first_clues(7, each(Lesson.all), 150).map(clue => clue.answer)).size == 150
}

test "the longest clues have exactly 48 characters" {
  expect first_clues(1, :three_deep, 100).map(clue => clue.text().char_count()).max() == 48
}

test "a lesson starts over when every answer has been used" {
  used_answers = Set.of(stock.words.map(word => word.letters))
  var setter = Setter { rng: random.new(1), used_answers }
  clue = setter.next_clue(each(Lesson.all))
  expect setter.reused_answers.values() == [Set.of([clue.answer])]
}

test "a lesson doesn't start over while a plain reversal is unused" (seed: Int) {
  // In this lesson, KEEP can only be made from PEEK.
  used_answers = Set.of(stock.words.map(word => word.letters).filter(word => word != "KEEP".bytes))
  var setter = Setter { rng: random.new(seed), used_answers }
  expect setter.next_clue(:reversing).answer == "KEEP".bytes
}

fn Setter.next_answers(edit self, lesson: Lesson, count: Size) -> List<Letters> {
  List.filled_by(count, _ => @next_clue(lesson).answer)
}

test "Three layers doesn't start over with answers to spare" {
  set_time_limit(120s)
  var setter = Setter.new(1)
  answers = setter.next_answers(:three_deep, 600)
  count = Set.of(answers).size
  expect Set.of(answers[..count]).size == count
}

test "Trimming doesn't repeat itself because Wrapping has run out" {
  var setter = Setter.new(1)
  earlier = setter.next_answers(:trimming, 50)
  _ = setter.next_answers(:wrapping, 200)
  expect Set.of(earlier + setter.next_answers(:trimming, 50)).size == 100
}

test "a lesson that has started over goes through all of its answers again" {
  var setter = Setter.new(1)
  answers = setter.next_answers(:wrapping, 600)
  count = Set.of(answers).size
  expect count < 300 and answers.chunks(count).all(round => Set.of(round).size == round.size)
}

test "a lesson that has given a used answer never has a new one, however they're mixed" {
  set_time_limit(120s)
  favorite = each(Lesson.all)
  var setter = Setter.new(Int(favorite)), rng = random.new(Int(favorite))
  var seen = Set<Letters>(), repeating = Set<Lesson>()
  for _ in 0..800 {
    lesson = if rng.chance(0.8) { favorite } else { shuffled(Lesson.all, edit rng)[0] }
    answer = setter.next_clue(lesson).answer
    if seen.has(answer) { repeating.add(lesson) } else { expect not repeating.has(lesson) }
    seen.add(answer)
  }

  expect repeating.has(favorite)
}

test "every clue that can be assembled reads back to its own pieces" {
  set_time_limit(120s)
  var rng = random.new(1)
  for shape in each(Lesson.all).shapes() {
    for answer in stock.words {
      wordplay = search.find(shape, answer.letters, edit rng) else continue
      for clue in assemble(answer, wordplay, edit rng) {
        expect reader.readings(clue.text(), answer.letters).has(own_reading(clue))
      }
    }
  }
}

test "a clue with a second reading is unfair" {
  (south, tap) = (piece.stands_for("south", "S"), piece.stands_for("faucet", "TAP"))
  tamp = piece.wrap(after("swallowing"), tap, piece.stands_for("male", "M"), 2)
  expect not is_fair(clue_for("postage", piece.join(after(""), south, tamp)))
  expect is_fair(start_clue())
}

test "a clue whose one reading has other pieces is unfair" {
  carp_et =
    piece.join(after(""), piece.stands_for("vehicle", "CARP"), piece.stands_for("favorite", "ET"))
  clue = clue_for("floor covering", carp_et)
  expect reader.count_readings(clue.text(), "CARPET") == 1 and not is_fair(clue)
}

test "a clue whose one reading has its pieces around other words is unfair" {
  (car, pet) = (piece.stands_for("covering vehicle", "CAR"), piece.stands_for("favorite", "PET"))
  clue = clue_for("floor", piece.join(after(""), car, pet))
  expect reader.count_readings(clue.text(), "CARPET") == 1 and not is_fair(clue)
}

fn reversal(signal: Signal, cue: Str, letters: Str) -> Piece {
  piece.reverse(signal, piece.stands_for(cue, letters))
}

test "a clue is unfair if taking a word as it's written gives a second reading" {
  // TEN in PAT, or all of NET in TAP backward.
  ten = reversal(before("retreating"), "mesh", "NET")
  clue = clue_for("obvious", piece.wrap(before("inside"), piece.stands_for("tap", "PAT"), ten, 2))
  expect clue.text() == "Obvious retreating mesh inside tap" and not is_fair(clue)
}

test "a clue with a second answer is unfair" {
  (text, clue) = each(
    (
      "Celebrity retreating rodents",
      clue_for("celebrity", reversal(before("retreating"), "rodents", "RATS")),
    ),
    (
      "Roles sent back belt",
      clue_for("belt", reversal(after("sent back"), "roles", "PARTS"), :after),
    ),
    (
      "Hand over retreating despised",
      clue_for("hand over", reversal(before("retreating"), "despised", "REVILED")),
    ),
  )

  expect clue.text() == text and not is_fair(clue)
}

fn expect_fair(clue: Clue, text: Str, pieces: Str) {
  expect clue.text() == text and is_fair(clue) and not is_dull(clue.wordplay)
  expect clue.wordplay.layers().map(layer => layer.text()).join(" ") == pieces
}

test "a reversal or a trim with one answer is fair" {
  star = reversal(after("turned"), "rodents", "RATS")
  expect_fair(clue_for("celebrity", star), "Celebrity rodents turned", "RATS STAR")

  meet = reversal(before("returning"), "swarm", "TEEM")
  expect_fair(clue_for("encounter", meet, :after), "Returning swarm encounter", "TEEM MEET")

  reed = reversal(before("backward"), "stag perhaps", "DEER")
  greed = piece.join(after(""), piece.stands_for("good", "G"), reed)
  expect_fair(clue_for("avarice", greed), "Avarice good backward stag perhaps", "G DEER REED GREED")

  rail = piece.behead(after("beheaded"), piece.stands_for("path", "TRAIL"))
  expect_fair(clue_for("bar", rail, :after), "Path beheaded bar", "TRAIL RAIL")
}

test "Reversing sets clues with one answer, and some are plain reversals" {
  var app = App.new(each(1..=20)), plain = 0
  app.choose_lesson(:reversing)
  for _ in 0..30 {
    clue = copy app.attempt.clue
    text = clue.text()
    answers = stock.words
      .map(word => word.letters)
      .filter(word => word.size == clue.answer.size and reader.count_readings(text, word) > 0)

    expect answers == [clue.answer]
    if clue.wordplay.recipe is :changed(:reverse, _, _) { plain += 1 }
    app.next_clue()
  }

  expect plain > 1
}

test "a clue that prints one of its own pieces is unfair" {
  (initial, ton) = (piece.stands_for("ton", "T"), piece.stands_for("heavy weight", "TON"))
  expect gives_piece_away(clue_for("unused", piece.join(after(""), initial, ton)))
}

fn hear_plus(ending: Str) -> Piece {
  piece.join(after(""), piece.stands_for("listen to", "HEAR"), piece.stands_for("unused", ending))
}

test "an ending on a word is dull" {
  expect is_dull(hear_plus(each("S", "D", "ED", "R", "ER")))
  expect not is_dull(hear_plus("T")) and not is_dull(start_clue().wordplay)
}

test "a learner who skips ahead isn't made to type an offensive piece" {
  (seed, lesson, skips, word) = each(
    (21, Lesson.three_deep, 19, "RAPED"),
    (10, Lesson.anagrams, 30, "RAPE"),
    (18, Lesson.three_deep, 28, "ARSE"),
  )

  var app = App.new(seed)
  app.choose_lesson(lesson)
  for _ in 0..skips { app.next_clue() }
  expect not app.attempt.clue.wordplay.layers().map(layer => layer.text()).has(word)
}

fn trim(signal: Signal, cue: Str, letters: Str) -> Piece {
  piece.curtail(signal, piece.stands_for(cue, letters))
}

test "only taking a last S, D or R off a word is dull" {
  expect is_dull(trim(before("almost"), "roles", "PARTS"))
  expect is_dull(trim(before("endless"), "dwelt", "LIVED"))
  expect is_dull(trim(after("unfinished"), "afterward", "LATER"))
  expect is_dull(trim(before("almost"), "whiskers", "BEARD"))
}

test "a trim isn't dull if it drops no ending, or is one step of a larger clue" {
  plane = trim(before("most of"), "Mars perhaps", "PLANET")
  expect_fair(clue_for("aircraft", plane), "Aircraft most of Mars perhaps", "PLANET PLANE")

  roles = trim(after("cut short"), "roles", "PARTS")
  clue = clue_for("celebration", piece.join(after("before"), roles, piece.stands_for("year", "Y")))
  expect_fair(clue, "Celebration roles cut short before year", "PARTS PART Y PARTY")

  expect not is_dull(piece.behead(before("headless"), piece.stands_for("lance", "SPEAR")))
}

test "Trimming never just takes an ending off, even after it has started over" {
  set_time_limit(120s)
  clues = first_clues(11, :trimming, 1000)
  expect Set.of(clues.map(clue => clue.answer)).size < clues.size

  ways = clues.map(clue => clue.wordplay.layers().map(layer => layer.text()))
  for way in ways {
    if way is [word, answer] {
      expect ["S", "D", "R"].all(ending => word != answer + ending)
    }
  }

  // An answer isn't lost if another word can be trimmed to it.
  expect ways.any(way => way.join(" ") == "PARTY PART")
}

fn shuffle(signal: Signal, word: Str, letters: Str) -> Piece {
  piece.anagram(signal, piece.as_written(word), letters) else panic("they're the same letters")
}

test "wordplay that goes through a barred word makes no clue" {
  (road, ape) = (piece.stands_for("road", "RD"), piece.stands_for("primate", "APE"))
  depar = piece.reverse(before("retreating"), piece.wrap(before("inside"), road, ape, 1))
  depart = piece.join(after("and"), depar, piece.stands_for("ton", "T"))

  good = piece.stands_for("good", "G")
  grape = piece.join(after("with"), good, shuffle(before("wild"), "reap", "RAPE"))

  sear = shuffle(before("mixed"), "sear", "ARSE")
  arseal = piece.join(after(""), sear, piece.stands_for("aluminum", "AL"))
  arsenal = piece.wrap(before("held by"), arseal, piece.stands_for("north", "N"), 4)

  (wordplay, wording, words) = each(
    (depart, "retreating primate inside road and ton", "leave"),
    (grape, "good with wild reap", "fruit"),
    (arsenal, "north held by mixed sear aluminum", "armory"),
  )

  expect wordplay.wording() == wording
  definition = Definition { words, side: each(Side.all) }
  expect Clue.of(wordplay.letters, definition, wordplay) is none
}

test "a piece may have a barred word inside it" {
  ge = reversal(before("returning"), "for example", "EG")
  grape = piece.wrap(before("in"), ge, piece.stands_for("knock", "RAP"), 1)
  expect_fair(clue_for("fruit", grape), "Fruit knock in returning for example", "EG GE RAP GRAPE")

  arsen = shuffle(before("scrambled"), "nears", "ARSEN")
  clue = clue_for("armory", piece.join(after(""), arsen, piece.stands_for("aluminum", "AL")))
  expect_fair(clue, "Armory scrambled nears aluminum", "NEARS ARSEN AL ARSENAL")
}

test "a second reading is unfair even if it goes through a barred word" {
  // GRE around AP, or G and then RE around AP.
  gre = piece.join(after(""), piece.stands_for("good", "G"), piece.stands_for("concerning", "RE"))
  ap = reversal(after("turned"), "father", "PA")
  clue = clue_for("fruit", piece.wrap(after("holding"), gre, ap, 2))
  others = reader.readings(clue.text(), "GRAPE").filter(reading => reading != own_reading(clue))
  expect others.size == 1 and others[0].wordplay.layers().any(layer => layer.text() == "RAPE")
  expect not is_fair(clue)
}

test "all the wordplay that the search finds is in the stock" {
  var rng = random.new(2)
  for shape in each(Lesson.all).shapes() {
    for answer in stock.words {
      if search.find(shape, answer.letters, edit rng) is some(found) {
        expect search.is_in_stock(found)
      }
    }
  }
}

fn lair(cue: Str = "tune", signal: Str = "") -> Piece {
  piece.join(after(signal), piece.stands_for("left", "L"), piece.stands_for(cue, "AIR"))
}

test "a clue can't be set if the stock lacks its definition, a cue or a signal" {
  expect can_set(clue_for("den", lair(), :after))
  expect not can_set(clue_for("burrow", lair(), :after))
  expect not can_set(clue_for("den", lair(cue: "ditty"), :after))
  expect not can_set(clue_for("den", lair(signal: "beside"), :after))
}

test "a fair clue can't be set if its answer or shuffled word isn't one of the stock's" {
  rat = clue_for("rodent", reversal(after("turned"), stock.cues("TAR")[0], "TAR"))
  arsenal = piece.join(
    after(""),
    shuffle(before("wild"), "snear", "ARSEN"),
    piece.stands_for("aluminum", "AL"),
  )
  clue = each(rat, clue_for("armory", arsenal))
  expect is_fair(clue) and not can_set(clue)
}

test "a clue from the stock can't be set if it has a second answer" {
  clue = clue_for("celebrity", reversal(before("retreating"), "rodents", "RATS"))
  expect search.is_in_stock(clue.wordplay) and not can_set(clue)
}

test "a lesson that has started over carries on through its answers after each restart" {
  var setter = Setter.new(1), answers = List<Letters>()
  for _ in 0..6 {
    answers.append(setter.next_answers(:wrapping, 80))
    setter = Setter.restore(setter.saved(), 1)
  }

  count = Set.of(answers).size
  expect count < 240 and answers.chunks(count).all(round => Set.of(round).size == round.size)
}

test "a lesson that had started over gives an answer that the stock has gained" (seed: Int) {
  used = Set.of(stock.words.map(word => word.letters).filter(word => word != "KEEP".bytes))
  saved = UsedAnswers { used, reused: Map.of_pairs([(Lesson.reversing, Set<Letters>())]) }
  var setter = Setter.restore(saved, seed)
  expect setter.next_clue(:reversing).answer == "KEEP".bytes
}
