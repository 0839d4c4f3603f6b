// Says what counts as wordplay, for the claims on the setter and the reader. None of this runs, and
// it calls neither of them.
import ./piece { Piece }
import ./stock

// Wordplay that the setter may use. Each cue stands for its letters in the stock, and each signal
// is one of its own device's. Words are used as written just where an anagram shuffles them.
pub spec fn is_from_stock(piece: Piece) -> Bool {
  match piece.recipe {
    :stands_for(cue) => stock.cues(piece.letters).has(cue)
    :as_written(_) => false
    :changed(change, signal, source) => stock.signals(:change(change)).has(signal)
      and if change is :anagram { source.recipe is :as_written(_) } else { is_from_stock(source) }
    :joined(signal, first, second) =>
      stock.signals(:join).has(signal) and is_from_stock(first) and is_from_stock(second)
    :wrapped(signal, outer, inner, _) =>
      stock.signals(:wrap).has(signal) and is_from_stock(outer) and is_from_stock(inner)
  }
}
