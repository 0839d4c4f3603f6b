// The terms and lemmas for the proof that the reader misses no reading. It takes any piece `made`
// that the words could be read as, and shows that the reader's loops come to its signal and its
// cuts.
part of reader

spec fn is_defined(words: [Str], answer: [u8], reading: Reading) -> Bool {
  reading.wordplay.letters == answer
    and is_readable(reading.wordplay)
    and words == words_of(clue.printed(reading.definition, reading.wordplay))
}

proof fn definition_stands_in(words: [Str], reading: Reading) {
  require words == words_of(clue.printed(reading.definition, reading.wordplay))

  spec (cue, rest) = (reading.definition.words, words_of(reading.wordplay.printed()))
  spec size = cue.bytes.parts(' ').size
  claim size < words.size
  claim cue.bytes.equals_no_case_ascii(words_of(cue).join(" "))
  claim match reading.definition.side {
    :before => words[..size] == words_of(cue) and words[size..] == rest
    :after => words[words.size - size..] == words_of(cue) and words[..words.size - size] == rest
  }

  grammar.words_of_spaced(cue, reading.wordplay.printed())
  grammar.words_of_spaced(reading.wordplay.printed(), cue)
  case_keeps_word_count(cue)
}

proof fn case_keeps_word_count(text: [u8]) { claim words_of(text).size == text.parts(' ').size }

spec fn is_join(made: Piece, signal: Signal, main: [Str], other: [Str], letters: [u8]) -> Bool {
  made.letters == letters
    and made.recipe is :joined(its_signal, first, second)
    and its_signal == signal
    and reads_as(main, first.letters, first)
    and reads_as(other, second.letters, second)
}

spec fn is_wrap(made: Piece, signal: Signal, main: [Str], other: [Str], letters: [u8]) -> Bool {
  made.letters == letters
    and made.recipe is :wrapped(its_signal, outer, inner, _)
    and its_signal == signal
    and reads_as(main, outer.letters, outer)
    and reads_as(other, inner.letters, inner)
}

spec fn is_change(
  made: Piece,
  change: Change,
  signal: Signal,
  words: [Str],
  letters: [u8],
) -> Bool {
  made.letters == letters
    and is_readable(made)
    and made.recipe is :changed(its_change, its_signal, source)
    and its_change == change
    and its_signal == signal
    and words == words_of(source.printed())
}

// How many letters come before the second piece of a join, or the inner one of a wrap.
spec fn gap(made: Piece) -> Int {
  match made.recipe {
    :joined(_, first, _) => first.letters.size
    :wrapped(_, _, _, at) => at
    else => 0
  }
}

// Where the inner piece of a wrap ends.
spec fn last_gap(made: Piece) -> Int {
  if made.recipe is :wrapped(_, _, inner, at) { at + inner.letters.size } else { 0 }
}

spec fn lost_letter(made: Piece) -> Int {
  match made.recipe {
    :changed(:behead, _, source) => source.letters.first() else 0
    :changed(:curtail, _, source) => source.letters.last() else 0
    else => 0
  }
}

spec fn has_signal(made: Piece) -> Bool { made.recipe is not (:stands_for(_) | :as_written(_)) }

spec fn device_of(made: Piece) -> Device {
  match made.recipe {
    :changed(change, _, _) => :change(change)
    :wrapped(_, _, _, _) => :wrap
    else => :join
  }
}

spec fn signal_of(made: Piece) -> Signal {
  match made.recipe {
    :changed(_, signal, _) | :joined(signal, _, _) | :wrapped(signal, _, _, _) => signal
    :stands_for(_) | :as_written(_) => Signal { words: "", side: :after }
  }
}

spec fn is_its_signal(made: Piece, signal: Signal) -> Bool {
  signal.words == signal_of(made).words
    and (device_of(made) is :change(_) or signal.side == signal_of(made).side)
}

// The words on one side of a piece's signal.
spec fn words_beside(made: Piece, side: Side) -> [List<u8>] {
  match made.recipe {
    :changed(_, signal, source) => if side == signal.side { [] } else { words_of(source.printed()) }
    :joined(signal, main, other) | :wrapped(signal, main, other, _) =>
      words_of(if side == signal.side { other.printed() } else { main.printed() })
    :stands_for(_) | :as_written(_) => []
  }
}

spec fn left_of(made: Piece) -> [List<u8>] { words_beside(made, :before) }
spec fn right_of(made: Piece) -> [List<u8>] { words_beside(made, :after) }

spec fn signal_words(signal: Signal) -> [List<u8>] {
  if signal.words.is_empty() { [] } else { words_of(signal.words) }
}

// Where the signal starts and ends among a piece's words.
spec fn start_of(made: Piece) -> Int { left_of(made).size }
spec fn end_of(made: Piece) -> Int { start_of(made) + signal_words(signal_of(made)).size }

proof fn splits_at_signal(made: Piece) {
  require has_signal(made)
  claim words_of(made.printed()) == left_of(made) + signal_words(signal_of(made)) + right_of(made)

  // A space between two texts is a break between their words, whichever side the signal is on.
  match made.recipe {
    :changed(_, signal, source) => {
      grammar.words_of_spaced(signal.words, source.printed())
      grammar.words_of_spaced(source.printed(), signal.words)
    }
    :joined(signal, main, other) | :wrapped(signal, main, other, _) => {
      words_around(main.printed(), signal, other.printed())
      words_around(other.printed(), signal, main.printed())
    }
    :stands_for(_) | :as_written(_) => {}
  }
}

proof fn words_around(left: [u8], signal: Signal, right: [u8]) {
  claim words_of(piece.around(left, signal.words, right))
    == words_of(left) + signal_words(signal) + words_of(right)

  grammar.words_of_spaced(left, right)

  // A signal that has words has a space at each end.
  grammar.words_of_spaced(left, signal.words)
  grammar.words_of_spaced(piece.spaced(left, signal.words), right)
}

proof fn signal_is_looked_up(made: Piece) {
  require is_readable(made) and has_signal(made)

  spec signal = signal_of(made)
  claim signal_words(signal).join(" ") == signal.words
  claim signal_words(signal).size <= stock.max_signal_words
  claim stock.meaning_of_signal(signal.words) is some((device, side))
    and device == device_of(made)
    and (device is :change(_) or side == signal.side)
  claim if device_of(made) is :change(_) { not signal.words.is_empty() }

  if stock.signals(device_of(made)).first_where(
    known => known.words == signal.words
      and (device_of(made) is :change(_) or known.side == signal.side)
  ) is some(known) {
    prove stock.is_found(device_of(made), known)
    grammar.words_rejoin(signal.words)
  }
}

proof fn signal_stands_in(words: [Str], made: Piece) {
  require reads_as(words, made.letters, made) and has_signal(made)

  spec (start, end) = (start_of(made), end_of(made))
  claim words.size > 1
  claim 0 <= start <= end <= words.size
    and start < words.size
    and end <= start + stock.max_signal_words
  claim words[..start] == left_of(made) and words[end..] == right_of(made)
  claim words[start..end].join(" ") == signal_of(made).words
  claim stock.meaning_of_signal(signal_of(made).words) is some((device, side))
    and device == device_of(made)
    and (device is :change(_) or side == signal_of(made).side)

  splits_at_signal(made)
  signal_is_looked_up(made)
}
