// Reads a clue's text as a solver would, knowing only the stock and the answer's length.
//
// "A turned B" can mean that A defines B's reversal, or that B defines A's. If both are words, a
// learner could reach a correct answer that the setter didn't have in mind.
//
// "A in B C" can mean that A goes in B, or that it goes in B and C together. If both reach the
// answer, a learner could type a correct piece that the setter didn't have in mind.
//
// Each function claims that it misses no reading of its own kind, as grammar.stet defines them.
part proofs/reader

import ./clue { Definition }
import ./grammar { Reading, is_readable, is_reading, reads_as, words_of }
import ./piece { Change, Letters, Piece, Side, Signal }
import ./stock { Device }

// Every answer of this size that the text leads to.
pub fn answers(text: Str, size: Size) -> List<Letters> {
  claim every letters: Letters {
    if letters.size == size and count_readings(text, letters) != 0 { result.has(letters) }
  }

  stock.letters_of_size(size).filter(letters => count_readings(text, letters) != 0)
}

pub fn count_readings(text: Str, answer: [u8]) -> Int {
  claim if stock.cues(answer).is_empty() { result == 0 }

  readings(text, answer).size
}

// Each way that this text is a definition and wordplay for the answer.
pub fn readings(text: Str, answer: [u8]) -> List<Reading> {
  claim every reading: Reading {
    if reading.wordplay.letters == answer and is_reading(text, reading) { result.has(reading) }
  }

  lower = text.lower_ascii()
  words = lower.split(' ').list()
  prove words == words_of(text)
  cues = stock.cues(answer)
  var found = List<Reading>()
  for at, cue in cues {
    invariant every reading: Reading {
      if cues[..at].has(reading.definition.words) and is_defined(words, answer, reading) {
        found.has(reading)
      }
    }

    found.append(defined_by(cue, :before, words, answer))
    found.append(defined_by(cue, :after, words, answer))
  }

  found
}

fn defined_by(cue: Str, side: Side, words: [Str], answer: [u8]) -> List<Reading> {
  claim every reading: Reading {
    if reading.definition.words == cue
        and reading.definition.side == side
        and is_defined(words, answer, reading) {
      result.has(reading)
    }
  } by {
    definition_stands_in(words, reading)
  }

  size = cue.split(' ').count()
  if size >= words.size { return [] }
  (defining, rest) = match side {
    :before => (words[..size], words[size..])
    :after => (words[words.size - size..], words[..words.size - size])
  }

  if not says(defining, cue) { return [] }
  ways(rest, answer)
    .map(wordplay => Reading { definition: Definition { words: cue, side }, wordplay })
}

fn says(words: [Str], cue: Str) -> Bool { cue.equals_no_case_ascii(words.join(" ")) }

// Each way that these words make these letters.
fn ways(words: [Str], letters: [u8]) -> List<Piece> {
  claim every made: Piece {
    if reads_as(words, letters, made) { result.has(made) }
  }

  var found = cues_read(words, letters) + read_as_written(words, letters)
  prove every made: Piece {
    if reads_as(words, letters, made) and has_signal(made) {
      words.size > 1
        and 0 <= start_of(made) < words.size
        and start_of(made) <= end_of(made) <= words.size
        and end_of(made) <= start_of(made) + stock.max_signal_words
    }
  } by {
    signal_stands_in(words, made)
  }

  // A signal needs other words to act on.
  if words.size == 1 { return found }
  for start in 0..words.size {
    for end in start..min(start + stock.max_signal_words, words.size) + 1 {
      invariant every made: Piece {
        if reads_as(words, letters, made)
            and (not has_signal(made)
              or start_of(made) < start
              or (start_of(made) == start and end_of(made) < end)) {
          found.has(made)
        }
      }

      found.append(with_signal_at(words, start, end, letters))
    }
  }

  found
}

fn cues_read(words: [Str], letters: [u8]) -> List<Piece> {
  claim every made: Piece {
    if reads_as(words, letters, made) and made.recipe is :stands_for(_) { result.has(made) }
  } by {
    grammar.words_rejoin(made.printed())
  }

  stock.cues(letters).filter(cue => says(words, cue)).map(cue => piece.stands_for(cue, letters))
}

fn read_as_written(words: [Str], letters: [u8]) -> List<Piece> {
  claim every made: Piece {
    if reads_as(words, letters, made) and made.recipe is :as_written(_) { result.has(made) }
  }

  written = piece.as_written(words.join(" "))
  if written.letters == letters { [written] } else { [] }
}

fn with_signal_at(words: [Str], start: Size, end: Size, letters: [u8]) -> List<Piece> {
  require start <= end <= words.size
  claim every made: Piece {
    if reads_as(words, letters, made)
        and has_signal(made)
        and start_of(made) == start
        and end_of(made) == end {
      result.has(made)
    }
  } by {
    signal_stands_in(words, made)
  }

  text = words[start..end].join(" ")
  (device, side) = stock.meaning_of_signal(text) else return []
  with_signal(device, Signal { words: text, side }, words[..start], words[end..], letters)
}

// `left` and `right` are the words on each side of the signal.
fn with_signal(
  device: Device,
  signal: Signal,
  left: [Str],
  right: [Str],
  letters: [u8],
) -> List<Piece> {
  claim every made: Piece {
    if made.letters == letters
        and is_readable(made)
        and has_signal(made)
        and device_of(made) == device
        and is_its_signal(made, signal)
        and left == left_of(made)
        and right == right_of(made) {
      result.has(made)
    }
  }

  (main, other) = if signal.side is :after { (left, right) } else { (right, left) }
  match device {
    // A solver would try this kind of signal on the words at either side of it.
    :change(change) if left.is_empty() =>
      changes(change, Signal { ..signal, side: :before }, right, letters)
    :change(change) if right.is_empty() =>
      changes(change, Signal { ..signal, side: :after }, left, letters)
    :change(_) => []
    _ if left.is_empty() or right.is_empty() => []
    :join => joins(signal, main, other, letters)
    :wrap => wraps(signal, main, other, letters)
  }
}

fn joins(signal: Signal, main: [Str], other: [Str], letters: [u8]) -> List<Piece> {
  claim every made: Piece {
    if is_join(made, signal, main, other, letters) { result.has(made) }
  }

  var found = List<Piece>()
  for at in 1..letters.size {
    invariant every made: Piece {
      if is_join(made, signal, main, other, letters) and gap(made) < at { found.has(made) }
    }

    found.append(joins_at(signal, main, other, letters, at))
  }

  found
}

fn joins_at(signal: Signal, main: [Str], other: [Str], letters: [u8], at: Size) -> List<Piece> {
  require at < letters.size
  claim every made: Piece {
    if is_join(made, signal, main, other, letters) and gap(made) == at { result.has(made) }
  }

  sources = pairs(main, letters[..at], other, letters[at..])
  sources.map(((first, second)) => piece.join(signal, first, second))
}

fn wraps(signal: Signal, main: [Str], other: [Str], letters: [u8]) -> List<Piece> {
  claim every made: Piece {
    if is_wrap(made, signal, main, other, letters) { result.has(made) }
  }

  var found = List<Piece>()
  for to in 2..letters.size {
    for from in 1..to {
      invariant every made: Piece {
        if is_wrap(made, signal, main, other, letters)
            and (last_gap(made) < to or (last_gap(made) == to and gap(made) < from)) {
          found.has(made)
        }
      }

      found.append(wraps_at(signal, main, other, letters, from, to))
    }
  }

  found
}

fn wraps_at(
  signal: Signal,
  main: [Str],
  other: [Str],
  letters: [u8],
  from: Size,
  to: Size,
) -> List<Piece> {
  require 0 < from < to < letters.size
  claim every made: Piece {
    if is_wrap(made, signal, main, other, letters) and gap(made) == from and last_gap(made) == to {
      result.has(made)
    }
  }

  sources = pairs(main, letters[..from] + letters[to..], other, letters[from..to])
  sources.map(((outer, inner)) => piece.wrap(signal, outer, inner, from))
}

fn pairs(
  words: [Str],
  letters: [u8],
  other_words: [Str],
  other_letters: [u8],
) -> List<(Piece, Piece)> {
  claim every one: Piece {
    every other: Piece {
      if reads_as(words, letters, one) and reads_as(other_words, other_letters, other) {
        result.has((one, other))
      }
    }
  }

  ones = ways(words, letters)
  if ones.is_empty() { return [] }
  others = ways(other_words, other_letters)
  ones.flat_map(one => others.map(other => (one, other)))
}

fn changes(change: Change, signal: Signal, words: [Str], letters: [u8]) -> List<Piece> {
  claim every made: Piece {
    if is_change(made, change, signal, words, letters) { result.has(made) }
  }

  match change {
    :reverse => reversals(signal, words, letters)
    :behead | :curtail => trims(change, signal, words, letters)
    :anagram => anagrams(signal, words, letters)
  }
}

fn reversals(signal: Signal, words: [Str], letters: [u8]) -> List<Piece> {
  claim every made: Piece {
    if is_change(made, :reverse, signal, words, letters) { result.has(made) }
  }

  sources = ways(words, letters.reversed())
  found = sources.map(source => piece.reverse(signal, source))
  prove every made: Piece {
    if is_change(made, :reverse, signal, words, letters) { found.has(made) }
  } by {
    if made.recipe is :changed(_, _, source) { prove sources.has(source) }
  }

  found
}

fn trims(change: Change, signal: Signal, words: [Str], letters: [u8]) -> List<Piece> {
  require change is :behead | :curtail
  claim every made: Piece {
    if is_change(made, change, signal, words, letters) { result.has(made) }
  }

  var found = List<Piece>()
  for lost in u8('A')..u8('Z') + 1 {
    invariant every made: Piece {
      if is_change(made, change, signal, words, letters) and lost_letter(made) < lost {
        found.has(made)
      }
    }

    found.append(trims_of(change, signal, words, letters, lost))
  }

  found
}

fn trims_of(change: Change, signal: Signal, words: [Str], letters: [u8], lost: u8) -> List<Piece> {
  require change is :behead | :curtail
  claim every made: Piece {
    if is_change(made, change, signal, words, letters) and lost_letter(made) == lost {
      result.has(made)
    }
  }

  whole = if change is :behead { [lost] + letters } else { letters + [lost] }
  sources = ways(words, whole)
  sources.map(source => if change is :behead {
    piece.behead(signal, source)
  } else {
    piece.curtail(signal, source)
  })
}

fn anagrams(signal: Signal, words: [Str], letters: [u8]) -> List<Piece> {
  claim every made: Piece {
    if is_change(made, :anagram, signal, words, letters) { result.has(made) }
  }

  written = piece.as_written(words.join(" "))
  prove every made: Piece {
    if is_change(made, :anagram, signal, words, letters) {
      made.recipe is :changed(_, _, source)
        and source == written
        and letters.sorted() == written.letters.sorted()
    }
  } by {
    if made.recipe is :changed(_, _, source) {
      grammar.words_rejoin(source.printed())
      prove source == written
    }
  }

  shuffled = piece.anagram(signal, written, letters) else return []
  [shuffled]
}
