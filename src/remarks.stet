// What the tutor says after each move.
import extra/tui { Color, Run, Style }
import ./app { Feedback }
import ./attempt { Attempt }
import ./working

pub fn about(feedback: Feedback, attempt: Attempt) -> List<Run> {
  if attempt.is_finished() {
    pieces = attempt.clue.wordplay.layers().size
    share = if attempt.credit() == pieces {
      "all {pieces}"
    } else {
      "{attempt.credit()} of the {pieces}"
    }

    return remark(:green, "Explained!", "You found {share} pieces yourself.")
  }

  match feedback {
    :new_clue => [
      Run {
        text: "One end of the clue defines the answer, and the rest builds it. Type any piece that you spot, in any order.",
      },
    ]
    :credited(letters) if letters == attempt.clue.answer =>
      remark(:green, "That's the answer!", "Now explain it, by finding the pieces that build it.")
    :credited(letters) => remark(:green, "Yes!", "{letters.utf8_lossy()} is one of the pieces.")
    :already_solved(letters) =>
      remark(:usual, "Already solved.", "{letters.utf8_lossy()} is in the diagram.")
    :not_a_piece(letters) =>
      remark(:yellow, "Not this time.", "{letters.utf8_lossy()} isn't a piece of this clue.")
    :hinted(hint) if hint.is_revealed =>
      remark(:cyan, "Hint:", "that piece is {hint.piece.text()}.")
    :hinted(hint) => {
      size = hint.piece.letters.size.with_noun("letter", "letters")
      remark(:cyan, "Hint:", "try ")
        + working.explanation(attempt, hint.piece)
        + [Run { text: " ({size}). Press ? again to be told." }]
    }
  }
}

fn remark(color: Color, opening: Str, rest: Str) -> List<Run> {
  [Run { text: opening, style: Style { color, bold: true } }, Run { text: " {rest}" }]
}
