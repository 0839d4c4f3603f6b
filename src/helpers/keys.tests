// What the tests type, as a terminal sends it.
pub const ctrl_c = "\x03"
pub const ctrl_n = "\x0e"
pub const escape = "\x1b"
pub const down = "\x1b[B"
pub const up = "\x1b[A"

// Enough hints to finish any clue, at three for each of six pieces.
pub const every_hint: Text = "?".repeat(18)

// With seed 4392, Joining sets "Left tune den", for L + AIR. These guesses finish its next three
// clues.
pub const boat = "b\roat\rboat\r"
pub const crate = "c\rrate\rcrate\r"
pub const tablet = "tab\rlet\rtablet\r"

pub fn pasted(text: Str) -> Text { "\x1b[200~{text}\x1b[201~" }
