// Reads a clue's text as a solver would, knowing only the stock and the answer's length.
//
// "A turned B" can mean that A defines B's reversal, or that B defines A's. If both are words, a
// learner could reach a correct answer that the setter didn't have in mind.
//
// "A in B C" can mean that A goes in B, or that it goes in B and C together. If both reach the
// answer, a learner could type a correct piece that the setter didn't have in mind.
import ./clue { Definition }
import ./piece { Change, Letters, Piece, Signal }
import ./stock { Device }

pub data Reading { definition: Definition, wordplay: Piece }

// Every answer of this size that the text leads to.
pub fn answers(text: Str, size: Size) -> List<Letters> {
  claim every letters: Letters {
    if letters.size == size and count_readings(text, letters) != 0 { result.has(letters) }
  }

  stock.letters_of_size(size).filter(letters => count_readings(text, letters) != 0)
}

pub fn count_readings(text: Str, answer: [u8]) -> Int {
  claim if stock.cues(answer).is_empty() { result == 0 }

  readings(text, answer).size
}

// Each way that this text is a definition and wordplay for the answer.
pub fn readings(text: Str, answer: [u8]) -> List<Reading> {
  lower = text.lower_ascii()
  words = lower.split(' ').list()
  var found = List<Reading>()
  for cue in stock.cues(answer) {
    size = cue.split(' ').count()
    if size >= words.size { continue }
    if says(words[..size], cue) {
      found.append(defined_by(Definition { words: cue, side: :before }, words[size..], answer))
    }

    at = words.size - size
    if says(words[at..], cue) {
      found.append(defined_by(Definition { words: cue, side: :after }, words[..at], answer))
    }
  }

  found
}

fn defined_by(definition: Definition, words: [Str], answer: [u8]) -> List<Reading> {
  ways(words, answer).map(wordplay => Reading { definition, wordplay })
}

fn says(words: [Str], cue: Str) -> Bool { cue.equals_no_case_ascii(words.join(" ")) }

// Each way that these words make these letters.
fn ways(words: [Str], letters: [u8]) -> List<Piece> {
  var found = List<Piece>()
  for cue in stock.cues(letters) {
    if says(words, cue) { found.push(piece.stands_for(cue, letters)) }
  }

  for start in 0..words.size {
    for end in start..min(start + stock.max_signal_words, words.size) + 1 {
      text = words[start..end].join(" ")
      (device, side) = stock.meaning_of_signal(text) else continue
      signal = Signal { words: text, side }
      found.append(with_signal(device, signal, words[..start], words[end..], letters))
    }
  }

  found
}

// `left` and `right` are the words on each side of the signal.
fn with_signal(
  device: Device,
  signal: Signal,
  left: [Str],
  right: [Str],
  letters: [u8],
) -> List<Piece> {
  (main, other) = if signal.side is :after { (left, right) } else { (right, left) }
  match device {
    // A solver would try this kind of signal on the words at either side of it.
    :change(change) if left.is_empty() =>
      changes(change, Signal { ..signal, side: :before }, right, letters)
    :change(change) if right.is_empty() =>
      changes(change, Signal { ..signal, side: :after }, left, letters)
    :change(_) => []
    _ if left.is_empty() or right.is_empty() => []
    :join => joins(signal, main, other, letters)
    :wrap => wraps(signal, main, other, letters)
  }
}

fn joins(signal: Signal, main: [Str], other: [Str], letters: [u8]) -> List<Piece> {
  var found = List<Piece>()
  for at in 1..letters.size {
    for first in ways(main, letters[..at]) {
      found.append(ways(other, letters[at..]).map(second => piece.join(signal, first, second)))
    }
  }

  found
}

fn wraps(signal: Signal, main: [Str], other: [Str], letters: [u8]) -> List<Piece> {
  var found = List<Piece>()
  for to in 2..letters.size {
    for from in 1..to {
      for outer in ways(main, letters[..from] + letters[to..]) {
        inners = ways(other, letters[from..to])
        found.append(inners.map(inner => piece.wrap(signal, outer, inner, from)))
      }
    }
  }

  found
}

fn changes(change: Change, signal: Signal, words: [Str], letters: [u8]) -> List<Piece> {
  match change {
    :reverse => ways(words, letters.reversed()).map(source => piece.reverse(signal, source))
    :behead => stock.alphabet.bytes.flat_map(lost => {
      ways(words, [lost] + letters).map(source => piece.behead(signal, source))
    })
    :curtail => stock.alphabet.bytes.flat_map(lost => {
      ways(words, letters + [lost]).map(source => piece.curtail(signal, source))
    })
    :anagram => {
      shuffled = piece.anagram(signal, piece.as_written(words.join(" ")), letters) else return []
      [shuffled]
    }
  }
}
