// Says what counts as wordplay, for the claims on the setter and the reader. None of this runs, and
// it calls neither of them.
import ./clue { Clue, Definition }
import ./piece { Piece, spaced }
import ./stock

// Wordplay that the setter may use. Each cue stands for its letters in the stock, and each signal
// is one of its own device's. Words are used as written just where an anagram shuffles them.
pub spec fn is_from_stock(piece: Piece) -> Bool {
  claim if result { is_readable(piece) }

  is_capitals(piece.letters) and match piece.recipe {
    :stands_for(cue) => stock.cues(piece.letters).has(cue)
    :as_written(_) => false
    :changed(change, signal, source) => stock.signals(:change(change)).has(signal)
      and if change is :anagram { source.recipe is :as_written(_) } else { is_from_stock(source) }
    :joined(signal, first, second) =>
      stock.signals(:join).has(signal) and is_from_stock(first) and is_from_stock(second)
    :wrapped(signal, outer, inner, _) =>
      stock.signals(:wrap).has(signal) and is_from_stock(outer) and is_from_stock(inner)
  }
}

pub data Reading { definition: Definition, wordplay: Piece }

// Whether a solver who knows the whole stock could read the text in this way.
pub spec fn is_reading(text: [u8], reading: Reading) -> Bool {
  opaque

  stock.cues(reading.wordplay.letters).has(reading.definition.words)
    and is_readable(reading.wordplay)
    and text.lower_ascii() == clue.printed(reading.definition, reading.wordplay).lower_ascii()
}

// Whether every reading that gives the printed length has the clue's own definition and wordplay.
pub spec fn has_one_reading(set: Clue) -> Bool {
  opaque

  every reading: Reading {
    if is_reading(clue.printed(set.definition, set.wordplay), reading)
        and reading.wordplay.letters.size == set.answer.size {
      reading.definition == set.definition and reading.wordplay == set.wordplay
    }
  }
}

// Wordplay that a solver might see in a clue. Unlike the setter, a solver puts the signal of a
// reversal, trim or anagram on either side of its words, and may take any words as they're written.
pub spec fn is_readable(piece: Piece) -> Bool {
  claim if result { piece.letters.size > 0 }

  is_capitals(piece.letters) and match piece.recipe {
    :stands_for(cue) => stock.cues(piece.letters).has(cue)
    :as_written(_) => true
    :changed(change, signal, source) => (any known in stock.signals(:change(change)) {
      known.words == signal.words
    }) and if change is :anagram { source.recipe is :as_written(_) } else { is_readable(source) }
    :joined(signal, first, second) =>
      stock.signals(:join).has(signal) and is_readable(first) and is_readable(second)
    :wrapped(signal, outer, inner, _) =>
      stock.signals(:wrap).has(signal) and is_readable(outer) and is_readable(inner)
  }
}

pub spec fn is_capitals(letters: [u8]) -> Bool {
  letters.size > 0 and every letter in letters { letter is 'A'..='Z' }
}

// A text's words, with no regard to case.
pub spec fn words_of(text: [u8]) -> [List<u8>] {
  opaque

  claim result.size > 0

  text.lower_ascii().parts(' ')
}

pub spec fn reads_as(words: [Str], letters: [u8], piece: Piece) -> Bool {
  piece.letters == letters and is_readable(piece) and words == words_of(piece.printed())
}

pub proof fn words_of_spaced(left: [u8], right: [u8]) {
  claim words_of(spaced(left, right)) == words_of(left) + words_of(right)

  prove spaced(left, right).lower_ascii() == left.lower_ascii() + [' '] + right.lower_ascii()
}

pub proof fn words_rejoin(text: [u8]) {
  claim words_of(text).join(" ") == text.lower_ascii()
  claim text.equals_no_case_ascii(words_of(text).join(" "))
}

// Each anagram in the wordplay shuffles the letters of words that the text has.
pub spec fn prints_anagrams(text: [u8], wordplay: Piece) -> Bool {
  opaque

  every layer in wordplay.all_layers() {
    if layer.recipe is :changed(:anagram, _, source) {
      source.recipe is :as_written(words)
        and every word in words_of(words) { words_of(text).has(word) }
    }
  }
}

pub proof fn anagrams_are_printed(text: [u8], wordplay: Piece) {
  require is_from_stock(wordplay)
  require every word in words_of(wordplay.printed()) { words_of(text).has(word) }
  claim prints_anagrams(text, wordplay)

  match wordplay.recipe {
    :stands_for(_) | :as_written(_) => {}
    :changed(change, signal, source) => {
      words_of_spaced(signal.words, source.printed())
      words_of_spaced(source.printed(), signal.words)
      if change is not :anagram { anagrams_are_printed(text, source) }
    }
    :joined(_, one, other) | :wrapped(_, one, other, _) => {
      anagrams_are_printed(text, one)
      anagrams_are_printed(text, other)
    }
  }
}

pub proof fn pieces_are_capitals(wordplay: Piece) {
  require is_readable(wordplay)
  claim every layer in wordplay.all_layers() { is_capitals(layer.letters) }

  match wordplay.recipe {
    :stands_for(_) | :as_written(_) => {}
    :changed(change, _, source) => if change is not :anagram { pieces_are_capitals(source) }
    :joined(_, one, other) | :wrapped(_, one, other, _) => {
      pieces_are_capitals(one)
      pieces_are_capitals(other)
    }
  }
}
