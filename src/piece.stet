// The pieces of a clue's wordplay. A piece is some letters and the way that they're made, usually
// from smaller pieces. Only this module can make one, so its letters always follow from its recipe.

// Capitals, with no spaces.
pub type Letters = List<u8>

// Where a signal stands in the clue, relative to the main piece that it acts on. That's the only
// piece of a change, the first of a join, or the outer one of a wrap. A second piece goes on the
// signal's other side, so "inside" stands before its main piece, and "holding" stands after.
pub type Side = before | after

// The words that tell the solver what to do, as "turned" does. Those of a join may be empty.
pub data Signal { words: Text, side: Side }

pub type Change = reverse | anagram | behead | curtail

pub type Recipe =
  | stands_for(cue: Text)    // a synonym or an abbreviation
  | as_written(words: Text)  // the clue words' own letters
  | changed(Change, Signal, source: Piece)
  | joined(Signal, first: Piece, second: Piece)
  | wrapped(Signal, outer: Piece, inner: Piece, at: Size)

pub type Piece { pub readonly letters: Letters, pub readonly recipe: Recipe }
  // This holds at every layer, since the pieces in a recipe are Pieces too.
  claim makes(@recipe, @letters)

spec fn makes(recipe: Recipe, letters: [u8]) -> Bool {
  match recipe {
    :stands_for(_) => true
    :as_written(words) => words == words.lower_ascii()
      and letters == words.bytes.filter(byte => byte != ' ').map(byte => byte.upper_ascii())
    :changed(:reverse, _, source) => letters == source.letters.reversed()
    :changed(:anagram, _, source) => is_permutation(letters, source.letters)
    :changed(:behead, _, source) => source.letters.size > 0 and letters == source.letters[1..]
    :changed(:curtail, _, source) =>
      source.letters.size > 0 and letters == source.letters[..source.letters.size - 1]
    :joined(_, first, second) => letters == first.letters + second.letters
    :wrapped(_, outer, inner, at) => 0 < at < outer.letters.size
      and letters == outer.letters[..at] + inner.letters + outer.letters[at..]
  }
}

pub fn stands_for(cue: Str, letters: [u8]) -> Piece { Piece { letters, recipe: :stands_for(cue) } }

pub fn as_written(text: Str) -> Piece {
  words = text.lower_ascii()
  letters = words.bytes.filter(byte => byte != ' ').map(byte => byte.upper_ascii())
  Piece { letters, recipe: :as_written(words) }
}

pub fn reverse(signal: Signal, take source: Piece) -> Piece {
  Piece { letters: source.letters.reversed(), recipe: :changed(:reverse, signal, source) }
}

// Returns none unless `letters` are the source's letters in some order.
pub fn anagram(signal: Signal, take source: Piece, letters: [u8]) -> Piece? {
  claim if result is some(made) { made.letters == letters }

  if letters.sorted() != source.letters.sorted() { return none }
  Piece { letters, recipe: :changed(:anagram, signal, source) }
}

pub fn behead(signal: Signal, take source: Piece) -> Piece {
  require source.letters.size > 0

  Piece { letters: source.letters[1..], recipe: :changed(:behead, signal, source) }
}

pub fn curtail(signal: Signal, take source: Piece) -> Piece {
  require source.letters.size > 0

  letters = copy source.letters[..source.letters.size - 1]
  Piece { letters, recipe: :changed(:curtail, signal, source) }
}

pub fn join(signal: Signal, take first: Piece, take second: Piece) -> Piece {
  Piece { letters: first.letters + second.letters, recipe: :joined(signal, first, second) }
}

// Puts `inner` after the first `at` letters of `outer`.
pub fn wrap(signal: Signal, take outer: Piece, take inner: Piece, at: Size) -> Piece {
  require 0 < at < outer.letters.size

  letters = outer.letters[..at] + inner.letters + outer.letters[at..]
  Piece { letters, recipe: :wrapped(signal, outer, inner, at) }
}

pub data SavedPiece { letters: Letters, recipe: Recipe }

// A saved piece is made again from its recipe, and isn't read unless that gives its letters.
pub Piece is StandIn {
  fn stand_in(self) -> SavedPiece { SavedPiece { letters: @letters, recipe: @recipe } }

  fn from_stand_in(take saved: SavedPiece) -> Piece? {
    made = match saved.recipe {
      :stands_for(cue) => stands_for(cue, saved.letters)
      :as_written(words) => as_written(words)
      :changed(:reverse, signal, source) => reverse(signal, source)
      :changed(:anagram, signal, source) => try anagram(signal, source, saved.letters)
      :changed(_, _, source) if source.letters.is_empty() => return none
      :changed(:behead, signal, source) => behead(signal, source)
      :changed(:curtail, signal, source) => curtail(signal, source)
      :joined(signal, first, second) => join(signal, first, second)
      :wrapped(_, outer, _, at) if not (0 < at < outer.letters.size) => return none
      :wrapped(signal, outer, inner, at) => wrap(signal, outer, inner, at)
    }

    if made.letters == saved.letters { made } else { none }
  }
}

pub fn Piece.text(self) -> Text { @letters.utf8_lossy() }

// The pieces that this one is made from, at any depth.
pub spec fn Piece.all_smaller(self) -> [Piece] {
  match @recipe {
    :stands_for(_) | :as_written(_) => []
    :changed(_, _, source) => source.all_smaller() + [source]
    :joined(_, one, other) | :wrapped(_, one, other, _) =>
      one.all_smaller() + [one] + other.all_smaller() + [other]
  }
}

pub spec fn Piece.all_layers(self) -> [Piece] { @all_smaller() + [self] }

// This piece and all that it's made from, each after its own smaller pieces.
pub fn Piece.layers(self) -> List<Piece> {
  claim result == @all_layers()

  match @recipe {
    :stands_for(_) | :as_written(_) => [self]
    :changed(_, _, source) => source.layers() + [self]
    :joined(_, one, other) | :wrapped(_, one, other, _) => one.layers() + other.layers() + [self]
  }
}

pub fn Piece.smaller(self) -> List<Piece> {
  claim result == @all_smaller()

  layers = @layers()
  copy layers[..layers.size - 1]
}

// The clue words that this piece explains, as `Side` lays them out.
pub spec fn Piece.printed(self) -> [u8] {
  match @recipe {
    :stands_for(words) | :as_written(words) => words.bytes
    :changed(_, signal, source) => match signal.side {
      _ if signal.words.is_empty() => source.printed()
      :before => spaced(signal.words, source.printed())
      :after => spaced(source.printed(), signal.words)
    }
    :joined(signal, main, other) | :wrapped(signal, main, other, _) => match signal.side {
      :before => around(other.printed(), signal.words, main.printed())
      :after => around(main.printed(), signal.words, other.printed())
    }
  }
}

pub spec fn spaced(left: [u8], right: [u8]) -> [u8] { left + [' '] + right }

pub spec fn around(left: [u8], signal: [u8], right: [u8]) -> [u8] {
  if signal.size == 0 { spaced(left, right) } else { spaced(spaced(left, signal), right) }
}

// Part of a clue's text: either words of a piece's own, or a smaller piece.
pub type Part = words(Text) | piece(Piece)

spec fn Part.printed(self) -> [u8] {
  match self {
    :words(words) => words.bytes
    :piece(piece) => piece.printed()
  }
}

// What a piece is made of, in the order that the clue gives it.
pub fn Piece.parts(self) -> List<Part> {
  claim result.map(part => part.printed()).join(" ") == @printed()

  match @recipe {
    :stands_for(words) | :as_written(words) => [:words(words)]
    :changed(_, signal, source) => in_clue_order(signal, source, none)
    :joined(signal, main, other) | :wrapped(signal, main, other, _) =>
      in_clue_order(signal, main, other)
  }
}

fn in_clue_order(signal: Signal, main: Piece, other: read Piece?) -> List<Part> {
  var parts: List<Part> = [:piece(main)]
  if not signal.words.is_empty() { parts.push(:words(signal.words)) }
  if other is some(second) { parts.push(:piece(second)) }
  if signal.side is :before { parts.reverse() }
  parts
}

// All of the clue words that this piece explains.
pub fn Piece.wording(self) -> Text {
  claim result == @printed()

  parts = @parts()
  texts = parts.map(part => match part {
    :words(words) => copy words
    :piece(smaller) => smaller.wording()
  })

  prove texts == parts.map(part => part.printed())
  texts.join(" ")
}
