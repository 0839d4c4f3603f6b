// The letters that a typed guess spells.
import ./grammar { is_capitals }
import ./piece { Letters }

// Solvers write their working as in "s(tar)t", "[f]lair" or "car + pet", so a guess ignores spaces
// and all ASCII punctuation. A tab, which can be pasted, counts as a space.
const separators =
  ascii_set_where(byte => byte is '\t' | ' '..='/' | ':'..='@' | '['..='`' | '{'..='~')

// The letters of a guess, for claims. It says what's kept, where the code says what's ignored.
pub spec fn spelled_by(draft: [u8]) -> [u8] {
  draft
    .map(byte => byte.upper_ascii())
    .filter(byte => byte is 'A'..='Z' | '0'..='9' or byte is not '\t' | ' '..='~')
}

// Any piece can be typed, in either case.
pub proof fn piece_can_be_typed(draft: [u8], letters: [u8]) {
  require is_capitals(letters) and draft.equals_no_case_ascii(letters)
  claim spelled_by(draft) == letters
}

// What's left of a guess, once its case, spaces and punctuation are ignored.
pub fn letters_in(draft: Str) -> Letters {
  claim result == spelled_by(draft)

  draft.upper_ascii().bytes.filter(byte => not separators.has(byte))
}
