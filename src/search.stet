// Finds wordplay for some letters, by working backward from them to pieces in the stock.
import random { Rng }
import ./grammar { is_capitals, is_from_stock }
import ./piece { Piece, Signal }
import ./stock { Device }

// The devices that some wordplay uses, and how they nest.
pub type Shape =
  | cue
  // An anagram is always of a word in the clue. One of a synonym is too hard to be fair.
  | anagram
  | reverse(Shape)
  | behead(Shape)
  | curtail(Shape)
  | join(first: Shape, second: Shape)
  | wrap(outer: Shape, inner: Shape)

// Reversing or trimming to anything shorter would hardly be wordplay.
const min_changed_size = 2

// Returns wordplay of this shape, or none if the stock can't make it. Where there's a choice of
// pieces, cues or signals, `rng` makes it.
pub fn find(shape: Shape, letters: [u8], edit rng: Rng) -> Piece? {
  claim if result is some(found) { found.letters == letters }
  claim if result is some(found) and is_capitals(letters) { is_from_stock(found) }

  match shape {
    :cue => piece.stands_for(try rng.choice(stock.cues(letters)), letters)
    :anagram => {
      word = try rng.choice(stock.anagrams(letters))
      piece.anagram(
        signal(:change(:anagram), edit rng),
        piece.as_written(word.utf8_lossy()),
        letters,
      )
    }
    :reverse(_) | :behead(_) | :curtail(_) if letters.size < min_changed_size => none
    :reverse(inner) => {
      source = try find(inner, letters.reversed(), edit rng)
      piece.reverse(signal(:change(:reverse), edit rng), source)
    }
    :behead(inner) => {
      for lost in shuffled(stock.alphabet.bytes, edit rng) {
        source = find(inner, [lost] + letters, edit rng) else continue
        return piece.behead(signal(:change(:behead), edit rng), source)
      }

      none
    }
    :curtail(inner) => {
      for lost in shuffled(stock.alphabet.bytes, edit rng) {
        source = find(inner, letters + [lost], edit rng) else continue
        return piece.curtail(signal(:change(:curtail), edit rng), source)
      }

      none
    }
    :join(first, second) => find_join(first, second, letters, edit rng)
    :wrap(outer, inner) => find_wrap(outer, inner, letters, edit rng)
  }
}

// Whether the stock has every cue, signal and shuffled word of this wordplay.
pub fn is_in_stock(wordplay: Piece) -> Bool {
  claim if result { is_from_stock(wordplay) }

  letters = wordplay.letters
  if letters.is_empty() or not letters.all(letter => letter is 'A'..='Z') { return false }
  match wordplay.recipe {
    :stands_for(cue) => stock.cues(letters).has(cue)
    :as_written(_) => false
    :changed(:anagram, used, source) => stock.signals(:change(:anagram)).has(used)
      and source.recipe is :as_written(_)
      and stock.anagrams(letters).has(source.letters)
    :changed(change, used, source) =>
      stock.signals(:change(change)).has(used) and is_in_stock(source)
    :joined(used, first, second) =>
      stock.signals(:join).has(used) and is_in_stock(first) and is_in_stock(second)
    :wrapped(used, outer, inner, _) =>
      stock.signals(:wrap).has(used) and is_in_stock(outer) and is_in_stock(inner)
  }
}

fn find_join(first: Shape, second: Shape, letters: [u8], edit rng: Rng) -> Piece? {
  claim if result is some(found) { found.letters == letters }
  claim if result is some(found) and is_capitals(letters) { is_from_stock(found) }

  for at in shuffled(gaps(letters), edit rng) {
    start = find(first, letters[..at], edit rng) else continue
    end = find(second, letters[at..], edit rng) else continue
    return piece.join(signal(:join, edit rng), start, end)
  }

  none
}

fn find_wrap(outer: Shape, inner: Shape, letters: [u8], edit rng: Rng) -> Piece? {
  claim if result is some(found) { found.letters == letters }
  claim if result is some(found) and is_capitals(letters) { is_from_stock(found) }

  cuts = shuffled(gaps(letters), edit rng)
  for from in cuts {
    for to in cuts {
      if to <= from { continue }
      shell = find(outer, letters[..from] + letters[to..], edit rng) else continue
      filling = find(inner, letters[from..to], edit rng) else continue
      return piece.wrap(signal(:wrap, edit rng), shell, filling, from)
    }
  }

  none
}

// The positions between one letter and the next.
fn gaps(letters: [u8]) -> List<Int> {
  claim every at in result { 0 < at < letters.size }

  List.filled_by(max(letters.size - 1, 0), i => i + 1)
}

fn signal(device: Device, edit rng: Rng) -> Signal {
  claim stock.signals(device).has(result)

  rng.choice(stock.signals(device)) else panic("every device has a signal")
}

pub fn shuffled<T: Copy>(items: [T], edit rng: Rng) -> List<T> {
  var list = copy items
  rng.shuffle(edit list)
  list
}
