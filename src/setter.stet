// Assembles clues, as a crossword's setter does.
import random { Rng }
import ./clue { Clue, Definition }
import ./grammar { Reading, is_reading }
import ./lesson { Lesson }
import ./piece { Letters, Piece, Side }
import ./reader
import ./search { Shape, shuffled }
import ./stock { Entry }

// A longer clue is a chore to read, and its diagram might not fit in 80 columns.
const max_clue_size = 48

pub type Setter { rng: Rng, used_answers: Set<Letters> = Set() }

pub fn Setter.new(seed: i128) -> Setter { Setter { rng: random.new(seed) } }

// An answer only comes up again once the lesson has run out of others.
pub fn Setter.next_clue(edit self, lesson: Lesson) -> Clue {
  claim is_fair(result)
  claim is_from_stock(result)

  // The limit is written out, so that a change to the constant can't move it unnoticed.
  claim result.text().size <= 48
  claim result.wordplay.all_layers().count(layer => layer.letters.size == 1) <= 1

  // The answer is a new one, unless the record of used answers has just been started again.
  claim @used_answers.has(result.answer)
  claim @used_answers.size == 1
    or (not (old @used_answers).has(result.answer) and @used_answers.has_all(old @used_answers))

  // Of all the letters that would fit, the clue's words reach only its answer, and in just one way.
  claim every letters: Letters {
    if letters.size == result.answer.size {
      reader.count_readings(result.text(), letters) == if letters == result.answer { 1 } else { 0 }
    }
  }

  // The setter's own way is a reading, and the word that an anagram shuffles is in the clue.
  claim is_reading(result.text(), own_reading(result)) by { follows_from_stock(result) }
  claim grammar.prints_anagrams(result.text(), result.wordplay)

  // However a solver reads the clue to get that many letters, it's the setter's own way, with the
  // same definition and the same pieces around the same words.
  claim grammar.has_one_reading(result)

  if @unused_clue(lesson) is some(clue) { return clue }
  @used_answers.clear()
  @unused_clue(lesson) else panic("the stock has clues for every lesson")
}

spec fn is_from_stock(clue: Clue) -> Bool {
  stock.cues(clue.answer).has(clue.definition.words) and grammar.is_from_stock(clue.wordplay)
}

proof fn follows_from_stock(clue: Clue) {
  require is_from_stock(clue)
  claim is_reading(clue.text(), own_reading(clue))
  claim grammar.prints_anagrams(clue.text(), clue.wordplay)

  // The wordplay's words are among the clue's, whichever end the definition is at.
  grammar.words_of_spaced(clue.definition.words, clue.wordplay.printed())
  grammar.words_of_spaced(clue.wordplay.printed(), clue.definition.words)
  grammar.anagrams_are_printed(clue.text(), clue.wordplay)
}

fn Setter.unused_clue(edit self, lesson: Lesson) -> Clue? {
  claim if result is some(clue) {
    is_fair(clue)
      and is_from_stock(clue)
      and clue.text().size <= max_clue_size
      and not is_dull(clue.wordplay)
  }

  claim if result is some(clue) { grammar.has_one_reading(clue) }
  claim if result is some(clue) {
    clue.wordplay.all_layers().count(layer => layer.letters.size == 1) <= 1
  }

  claim if result is some(clue) {
    not (old @used_answers).has(clue.answer)
      and @used_answers.has(clue.answer)
      and @used_answers.has_all(old @used_answers)
      and @used_answers.size == (old @used_answers).size + 1
  }

  for shape in shuffled(lesson.shapes(), edit @rng) {
    for at in shuffled(List.filled_by(stock.words.size, i => i), edit @rng) {
      answer = stock.words[at]
      if @used_answers.has(answer.letters) { continue }
      for clue in assemble(answer, shape, edit @rng) {
        if clue.text().size > max_clue_size or is_dull(clue.wordplay) or not is_fair(clue) {
          continue
        }

        @used_answers.add(answer.letters)
        return clue
      }
    }
  }

  none
}

// Makes one try at wordplay for this answer, and puts the definition at each end of it in turn.
// Only one may be fair: "celebrity rodents turned" is, but "rodents turned celebrity" isn't.
fn assemble(answer: Entry, shape: Shape, edit rng: Rng) -> List<Clue> {
  claim every clue in result { clue.answer == answer.letters and is_from_stock(clue) }

  wordplay = search.find(shape, answer.letters, edit rng) else return []
  words = rng.choice(stock.cues(answer.letters)) else panic("every entry has a cue")
  sides: [Side; 2] = if rng.chance(0.5) { [:before, :after] } else { [:after, :before] }
  sides.filter_map(side => Clue.of(answer.letters, Definition { words, side }, wordplay))
}

fn is_fair(clue: Clue) -> Bool {
  claim if result { grammar.has_one_reading(clue) }
  claim every letters: Letters {
    if result and letters.size == clue.answer.size {
      reader.count_readings(clue.text(), letters) == if letters == clue.answer { 1 } else { 0 }
    }
  }

  text = clue.text()
  not gives_piece_away(clue)
    and reader.readings(text, clue.answer) == [own_reading(clue)]
    and reader.answers(text, clue.answer.size) == [clue.answer]
}

fn own_reading(clue: Clue) -> Reading {
  Reading { definition: clue.definition, wordplay: clue.wordplay }
}

// Whether a word of the clue happens to spell a piece that the learner has to work out.
fn gives_piece_away(clue: Clue) -> Bool {
  text = clue.text().upper_ascii()
  clue.wordplay.layers().any(layer => {
    allowed = if layer.recipe is :as_written(_) { 1 } else { 0 }
    text.words().list().count(word => word.bytes == layer.letters) > allowed
  })
}

const word_endings = ["S", "D", "ED", "R", "ER"]

// Whether this spells its answer out letter by letter, or only puts an ending on a word, as HEAR
// and D do.
fn is_dull(wordplay: Piece) -> Bool {
  wordplay.layers().count(layer => layer.letters.size == 1) > 1
    or (wordplay.recipe is :joined(_, first, second)
      and first.recipe is :stands_for(_)
      and word_endings.has(second.text()))
}
