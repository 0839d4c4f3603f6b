// Judges whether a clue is good enough to set: from the stock, fair, and neither long nor dull.
import ./clue { Clue }
import ./grammar { Reading, is_reading }
import ./piece { Letters, Piece }
import ./reader
import ./search
import ./stock

// A longer clue is a chore to read, and its diagram might not fit in 80 columns.
const max_clue_size = 48

// The test that every clue has to pass, whether it's new or was saved with another stock. Its
// claims are the promise about a clue. Other modules only claim `can_set(clue)`, which carries all
// of them.
pub fn can_set(clue: Clue) -> Bool {
  claim if result {
    is_from_stock(clue) and is_fair(clue) and not is_dull(clue.wordplay)
  }

  // The limit is written out, so that a change to the constant can't move it unnoticed.
  claim if result { clue.text().size <= 48 }
  claim if result {
    clue.wordplay.all_layers().count(layer => layer.letters.size == 1) <= 1
  }

  // Of all the letters that would fit, the clue's words reach only its answer, and in just one way.
  claim every letters: Letters {
    if result and letters.size == clue.answer.size {
      reader.count_readings(clue.text(), letters) == if letters == clue.answer { 1 } else { 0 }
    }
  }

  // The setter's own way is a reading, and the word that an anagram shuffles is in the clue.
  claim if result { is_reading(clue.text(), own_reading(clue)) }
  claim if result { grammar.prints_anagrams(clue.text(), clue.wordplay) }

  // However a solver reads the clue to get that many letters, it's the setter's own way, with the
  // same definition and the same pieces around the same words.
  claim if result { grammar.has_one_reading(clue) }

  if clue.text().size > max_clue_size or is_dull(clue.wordplay) { return false }
  if not stock.words.any(word => word.letters == clue.answer) { return false }
  if not stock.cues(clue.answer).has(clue.definition.words) { return false }
  if not search.is_in_stock(clue.wordplay) { return false }
  proof follows_from_stock(clue)
  is_fair(clue)
}

pub spec fn is_from_stock(clue: Clue) -> Bool {
  stock.cues(clue.answer).has(clue.definition.words) and grammar.is_from_stock(clue.wordplay)
}

proof fn follows_from_stock(clue: Clue) {
  require is_from_stock(clue)
  claim is_reading(clue.text(), own_reading(clue))
  claim grammar.prints_anagrams(clue.text(), clue.wordplay)

  // The wordplay's words are among the clue's, whichever end the definition is at.
  grammar.words_of_spaced(clue.definition.words, clue.wordplay.printed())
  grammar.words_of_spaced(clue.wordplay.printed(), clue.definition.words)
  grammar.anagrams_are_printed(clue.text(), clue.wordplay)
}

fn is_fair(clue: Clue) -> Bool {
  // This is a step in the proof of `can_set`.
  claim if result { grammar.has_one_reading(clue) }

  text = clue.text()
  not gives_piece_away(clue)
    and reader.readings(text, clue.answer) == [own_reading(clue)]
    and reader.answers(text, clue.answer.size) == [clue.answer]
}

pub fn own_reading(clue: Clue) -> Reading {
  Reading { definition: clue.definition, wordplay: clue.wordplay }
}

// Whether a word of the clue happens to spell a piece that the learner has to work out.
fn gives_piece_away(clue: Clue) -> Bool {
  text = clue.text().upper_ascii()
  clue.wordplay.layers().any(layer => {
    allowed = if layer.recipe is :as_written(_) { 1 } else { 0 }
    text.words().list().count(word => word.bytes == layer.letters) > allowed
  })
}

const word_endings = ["S", "D", "ED", "R", "ER"]

// Whether this spells its answer out letter by letter, only puts an ending on a word, as HEAR and D
// do, or only takes one off, as in PARTS to PART.
fn is_dull(wordplay: Piece) -> Bool {
  wordplay.layers().count(layer => layer.letters.size == 1) > 1
    or (wordplay.recipe is :joined(_, first, second)
      and first.recipe is :stands_for(_)
      and word_endings.has(second.text()))
    or (wordplay.recipe is :changed(:curtail, _, source)
      and source.recipe is :stands_for(_)
      and source.letters.last() is some('S' | 'D' | 'R'))
}
