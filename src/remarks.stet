// What the tutor says after each move.
import extra/tui { Color, Run, Style }
import ./app { Feedback }
import ./attempt { Attempt, Hint }
import ./clue { Clue, capitalized }
import ./guess { letters_in }
import ./piece { Piece }
import ./stock
import ./working

pub fn about(feedback: Feedback, attempt: Attempt) -> List<Run> {
  proved require app.is_true_of(feedback, attempt)
  claim before Piece.text(named) { attempt.is_solved(named) }

  if attempt.is_finished() {
    :found_again(letters) = feedback else return summing_up(attempt)
    return summing_up(attempt) + [Run { text: " {why_no_credit(letters)}" }]
  }

  match feedback {
    :new_clue => remark(
      :usual,
      "Type any piece that you spot,",
      "in any order. One end of the clue defines the answer, and the rest builds it.",
    )
    :credited(letters) if letters == attempt.clue.answer =>
      remark(:green, "That's the answer!", "Now explain it, by finding the pieces that build it.")
    :credited(letters) => remark(:green, "Yes!", "{letters.utf8_lossy()} is one of the pieces.")
    :found_again(letters) => remark(:green, "Found again!", why_no_credit(letters))
    :already_solved(letters) =>
      remark(:usual, "Already solved.", "{letters.utf8_lossy()} is in the diagram.")
    :not_a_piece(letters) => about_miss(letters, attempt.clue)
    :hinted(hint) => about_hint(hint, attempt)
  }
}

fn summing_up(attempt: Attempt) -> List<Run> {
  (found, pieces) = (attempt.typed.size, attempt.clue.wordplay.layers().size)
  share = if found == pieces { "all {pieces}" } else { "{found} of the {pieces}" }
  definition =
    "“{capitalized(attempt.clue.definition.words)}” defines {attempt.clue.wordplay.text()}."
  remark(:green, "Explained!", "{definition} You found {share} pieces yourself.")
}

fn why_no_credit(letters: [u8]) -> Text {
  "{letters.utf8_lossy()} earned its credit on an earlier look."
}

// A wrong guess is often a sensible one, and a beginner should hear that.
fn about_miss(letters: [u8], clue: Clue) -> List<Run> {
  guess = letters.utf8_lossy()
  if stock.cues(letters).first_where(cue => has_phrase(clue, cue)) is some(cue) {
    remark(:yellow, "Good thought.", "“{cue}” can be {guess}, but it isn't here.")
  } else if clue.text().words().any(word => letters_in(word) == letters) {
    remark(
      :yellow,
      "That's a word of the clue.",
      "Type the letters that it stands for or helps to make.",
    )
  } else {
    remark(:yellow, "Not this time.", "{guess} isn't a piece of this clue.")
  }
}

fn has_phrase(clue: Clue, phrase: Str) -> Bool {
  " {clue.text()} ".lower_ascii().contains(" {phrase} ".lower_ascii())
}

fn about_hint(hint: Hint, attempt: Attempt) -> List<Run> {
  proved require app.is_true_of(:hinted(hint), attempt)
  claim before working.first_letter(_, named) { named == hint.piece }

  match hint.help {
    :outline => {
      size = hint.piece.letters.size.with_noun("letter", "letters")
      has_letter_next = attempt.next_help(hint.piece) is :first_letter
      offer = if has_letter_next { "for its first letter" } else { "to be told" }
      remark(:cyan, "Hint:", "try ")
        + working.explanation(attempt, hint.piece)
        + [Run { text: " ({size}). Press ? again {offer}." }]
    }
    :first_letter => {
      letter = working.first_letter(attempt, hint.piece)
      remark(:cyan, "Hint:", "that piece starts with {letter}. Press ? again to be told.")
    }
    :whole_piece => remark(:cyan, "Hint:", "that piece is {hint.piece.text()}.")
  }
}

fn remark(color: Color, opening: Str, rest: Str) -> List<Run> {
  [Run { text: opening, style: Style { color, bold: true } }, Run { text: " {rest}" }]
}
