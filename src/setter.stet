// Chooses each lesson's next answer, and assembles a clue for it, as a crossword's setter does.
import random { Rng }
import ./clue { Clue, Definition }
import ./grammar
import ./judge { can_set, is_from_stock }
import ./lesson { Lesson }
import ./piece { Letters, Piece, Side }
import ./search { Shape, shuffled }
import ./stock { Entry }

// Some answers have a lot of wordplay, of which only a little makes a good clue.
const tries_per_answer = 100

// A lesson's answers are those that this seed finds a clue for. They're the same in every game, so
// bad luck can't make a lesson seem to have run out.
const standby_seed = 0

pub type Setter {
  rng: Rng,
  used_answers: Set<Letters> = Set(),
  // For each lesson that has run out and started over, the answers that it has given since.
  reused_answers: Map<Lesson, Set<Letters>> = Map(),
  // The positions in `stock.words` that are known to have no clue of a shape. Finding out is slow.
  dead_ends: Map<Shape, Set<Int>> = Map(),
}
  claim every lesson, _ in @reused_answers { has_run_out(lesson, @used_answers) }
  claim every shape, positions in @dead_ends {
    every at in positions { find_clue(at, shape, standby_seed) is none }
  }

spec fn is_free(at: Int, shape: Shape, used: Set<Letters>) -> Bool {
  0 <= at < stock.words.size
    and not used.has(stock.words[at].letters)
    and find_clue(at, shape, standby_seed) is not none
}

spec fn is_used_up(shape: Shape, used: Set<Letters>) -> Bool {
  every at in 0..stock.words.size { not is_free(at, shape, used) }
}

spec fn has_run_out(lesson: Lesson, used: Set<Letters>) -> Bool {
  every shape in lesson.shapes() { is_used_up(shape, used) }
}

pub fn Setter.new(seed: i128) -> Setter { Setter { rng: random.new(seed) } }

pub data UsedAnswers { used: Set<Letters>, reused: Map<Lesson, Set<Letters>> }

pub fn Setter.saved(self) -> UsedAnswers {
  UsedAnswers { used: @used_answers, reused: @reused_answers }
}

pub fn Setter.restore(saved: UsedAnswers, seed: i128) -> Setter {
  claim result.used_answers == saved.used

  // A lesson that had started over carries on, unless the stock has gained an answer for it.
  claim every lesson, reused in saved.reused {
    if has_run_out(lesson, saved.used) { result.reused_answers.get(lesson) == reused }
  }

  var setter = Setter { rng: random.new(seed), used_answers: saved.used }
  for lesson, reused in saved.reused {
    invariant setter.used_answers == saved.used
    invariant every other, answers in saved.reused {
      if not _rest.has(other) and has_run_out(other, saved.used) {
        setter.reused_answers.get(other) == answers
      }
    }

    if setter.choose(lesson, saved.used) is none { setter.reused_answers[lesson] = reused }
  }

  setter
}

// An answer only comes up again once the lesson has run out of others.
pub fn Setter.next_clue(edit self, lesson: Lesson) -> Clue {
  // The claims of `can_set` say what that promises of the clue.
  claim can_set(result)

  // The answer is a new one, unless all of the lesson's have been used. None is ever forgotten.
  claim if (old @used_answers).has(result.answer) { has_run_out(lesson, old @used_answers) }
  claim every letters: Letters {
    @used_answers.has(letters) == ((old @used_answers).has(letters) or letters == result.answer)
  }

  (shape, at) = @choose(lesson, @reused_answers.get(lesson) else @used_answers) else {
    @reused_answers[lesson] = Set()
    @choose(lesson, Set()) else panic("the stock has clues for every lesson")
  }

  clue = find_clue(at, shape, @rng.below(Int.max_value()))
    else find_clue(at, shape, standby_seed)
    else panic("it was chosen for having one")
  @used_answers.add(clue.answer)
  if edit @reused_answers.get(lesson) is some(reused) { reused.add(clue.answer) }
  clue
}

// Chooses a shape, and the position in `stock.words` of an answer for it.
fn Setter.choose(edit self, lesson: Lesson, used: Set<Letters>) -> (Shape, Int)? {
  claim if result is none { has_run_out(lesson, used) }
  claim if result is some((shape, at)) { lesson.shapes().has(shape) and is_free(at, shape, used) }

  shapes = shuffled(lesson.shapes(), edit @rng)
  for tried, shape in shapes {
    invariant every earlier in shapes[..tried] { is_used_up(earlier, used) }

    if @choose_answer(shape, used) is some(at) { return (shape, at) }
  }

  none
}

fn Setter.choose_answer(edit self, shape: Shape, used: Set<Letters>) -> Int? {
  claim if result is some(at) { is_free(at, shape, used) } else { is_used_up(shape, used) }

  positions = shuffled(List.filled_by(stock.words.size, i => i), edit @rng)
  prove every at in 0..stock.words.size { positions.has(at) }
  for tried, at in positions {
    invariant every earlier in positions[..tried] { not is_free(earlier, shape, used) }

    if used.has(stock.words[at].letters) or @dead_ends.get(shape)?.has(at) == true { continue }
    if find_clue(at, shape, standby_seed) is not none { return at }
    @dead_ends.get_or_insert(shape, Set()).add(at)
  }

  none
}

fn find_clue(at: Int, shape: Shape, seed: Int) -> Clue? {
  claim if result is some(clue) { clue.answer == stock.words[at].letters and can_set(clue) }

  answer = stock.words[at]
  var rng = random.new(seed)
  for _ in 0..tries_per_answer {
    wordplay = try search.find(shape, answer.letters, edit rng)
    for clue in assemble(answer, wordplay, edit rng) {
      if can_set(clue) { return clue }
    }
  }

  none
}

// Puts a definition at each end of the wordplay in turn. Only one may be fair: "celebrity rodents
// turned" is, but "rodents turned celebrity" isn't.
fn assemble(answer: Entry, wordplay: Piece, edit rng: Rng) -> List<Clue> {
  proved require wordplay.letters == answer.letters and grammar.is_from_stock(wordplay)
  claim every clue in result { clue.answer == answer.letters and is_from_stock(clue) }

  words = rng.choice(stock.cues(answer.letters)) else panic("every entry has a cue")
  sides: [Side; 2] = if rng.chance(0.5) { [:before, :after] } else { [:after, :before] }
  sides.filter_map(side => Clue.of(answer.letters, Definition { words, side }, wordplay))
}
