// Assembles clues, as a crossword's setter does.
import random { Rng }
import ./clue { Clue, Definition }
import ./lesson { Lesson }
import ./piece { Letters, Side }
import ./search { Shape, shuffled }
import ./stock { Entry }

pub type Setter { rng: Rng, used_answers: Set<Letters> = Set() }

pub fn Setter.new(seed: i128) -> Setter { Setter { rng: random.new(seed) } }

// An answer only comes up again once the lesson has run out of others.
pub fn Setter.next_clue(edit self, lesson: Lesson) -> Clue {
  if @unused_clue(lesson) is some(clue) { return clue }
  @used_answers.clear()
  @unused_clue(lesson) else panic("the stock has clues for every lesson")
}

fn Setter.unused_clue(edit self, lesson: Lesson) -> Clue? {
  for shape in shuffled(lesson.shapes(), edit @rng) {
    for at in shuffled(List.filled_by(stock.words.size, i => i), edit @rng) {
      answer = stock.words[at]
      if @used_answers.has(answer.letters) { continue }
      clue = assemble(answer, shape, edit @rng) else continue
      @used_answers.add(answer.letters)
      return clue
    }
  }

  none
}

// Makes one try at a clue for this answer.
pub fn assemble(answer: Entry, shape: Shape, edit rng: Rng) -> Clue? {
  claim if result is some(clue) { clue.answer == answer.letters }

  wordplay = try search.find(shape, answer.letters, edit rng)
  definition = Definition {
    words: rng.choice(answer.cues) else panic("every entry has a cue"),
    side: if rng.chance(0.5) { Side.before } else { :after },
  }

  Clue.of(answer.letters, definition, wordplay)
}
