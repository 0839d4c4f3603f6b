// Reads a clue's text as a solver would, knowing only the stock and the answer's length.
//
// "A turned B" can mean that A defines B's reversal, or that B defines A's. If both are words, a
// learner could reach a correct answer that the setter didn't have in mind.
//
// "A in B C" can mean that A goes in B, or that it goes in B and C together. If both reach the
// answer, a learner could type a correct piece that the setter didn't have in mind.
import ./piece { Change, Letters, Side }
import ./stock { Device }

// Every answer of this size that the text leads to.
pub fn answers(text: Str, size: Size) -> List<Letters> {
  claim every letters: Letters {
    if letters.size == size and count_readings(text, letters) != 0 { result.has(letters) }
  }

  stock.letters_of_size(size).filter(letters => count_readings(text, letters) != 0)
}

// The number of ways that this text is a definition and wordplay for the answer.
pub fn count_readings(text: Str, answer: [u8]) -> Int {
  claim if stock.cues(answer).is_empty() { result == 0 }

  lower = text.lower_ascii()
  words = lower.words().list()
  var count = 0
  for at in 1..words.size {
    if stands_for(words[..at], answer) { count += count_ways(words[at..], answer) }
    if stands_for(words[at..], answer) { count += count_ways(words[..at], answer) }
  }

  count
}

fn stands_for(words: [Str], letters: [u8]) -> Bool {
  stock.cues(letters).any(cue => cue.equals_no_case_ascii(words.join(" ")))
}

// The number of ways that these words make these letters.
fn count_ways(words: [Str], letters: [u8]) -> Int {
  var count = if stands_for(words, letters) { 1 } else { 0 }
  for start in 0..words.size {
    for end in start..=min(start + stock.max_signal_words, words.size) {
      (device, side) = stock.meaning_of_signal(words[start..end].join(" ")) else continue
      count += count_with_signal(device, side, words[..start], words[end..], letters)
    }
  }

  count
}

// `left` and `right` are the words on each side of the signal.
fn count_with_signal(device: Device, side: Side, left: [Str], right: [Str], letters: [u8]) -> Int {
  (main, other) = if side is :after { (left, right) } else { (right, left) }
  match device {
    // A solver would try this kind of signal on the words at either side of it.
    :change(change) if left.is_empty() => count_changes(change, right, letters)
    :change(change) if right.is_empty() => count_changes(change, left, letters)
    :change(_) => 0
    _ if left.is_empty() or right.is_empty() => 0
    :join => {
      var count = 0
      for at in 1..letters.size {
        count += count_pairs(main, letters[..at], other, letters[at..])
      }

      count
    }
    :wrap => {
      var count = 0
      for to in 2..letters.size {
        for from in 1..to {
          count += count_pairs(main, letters[..from] + letters[to..], other, letters[from..to])
        }
      }

      count
    }
  }
}

fn count_pairs(words: [Str], letters: [u8], other_words: [Str], other_letters: [u8]) -> Int {
  count = count_ways(words, letters)
  if count == 0 { 0 } else { count * count_ways(other_words, other_letters) }
}

fn count_changes(change: Change, words: [Str], letters: [u8]) -> Int {
  match change {
    :reverse => count_ways(words, letters.reversed())
    :behead => stock.alphabet.bytes.sum(lost => count_ways(words, [lost] + letters))
    :curtail => stock.alphabet.bytes.sum(lost => count_ways(words, letters + [lost]))
    :anagram => if words.join("").upper_ascii().bytes.sorted() == letters.sorted() { 1 } else { 0 }
  }
}
