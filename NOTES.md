# Notes

## Open questions
None.

## Rules that must always hold
1. The wordplay makes exactly the letters of the answer.
2. A correct piece earns me credit, whatever order I type the pieces in, and whatever ASCII
   punctuation I type with it. Nothing else does, and nothing I type takes credit away.
3. A hint only shows me a step whose smaller pieces are already solved, and there's always a hint
   until I've finished.
4. The screen doesn't give away a piece that I haven't solved.
5. The diagram puts each piece around exactly the clue words that it explains.
6. A clue is fair: it has just one answer of the printed length, and its words reach that answer in
   just one way, so a piece that I got by reading it correctly is never turned down. That holds if I
   know the whole stock, take any word as it's written, try the definition at either end, and try a
   reversal, trim or anagram signal on the words at either side of it.
7. Every lesson has well over a hundred answers, and repeats none while it has an unused one.
8. No piece of a clue, at any layer, is a barred word, even after its lesson has started over.

## Other rules
- Typing the answer earns its credit like any piece. The clue ends only when every piece is solved.
- Each piece that the learner types is one credit, even after a hint has outlined it. One whose
  letters a hint has revealed earns none. Misses, hints and skips cost nothing.
- Case doesn't matter in a guess, and nor do spaces or ASCII punctuation, though the ? key asks for
  a hint. A digit or a character outside ASCII makes it a miss. A guess with nothing left only
  clears the line.
- Only a whole piece is barred, so GRAPE is an answer and ARSEN a piece. A second reading makes a
  clue unfair even if it goes through a barred word. A barred word that's typed is an ordinary miss.
- The word that an anagram shuffles is a piece too. It's always in the clue, and never a synonym.
- The definition is marked when the answer is found or outlined, and no earlier hint points to it.
- The number of pieces is shown from the start. The crib sheet and the first screen's examples are
  the same for every clue, so they don't count as giving a piece away.
- A clue has at most 48 characters, and at most one piece of a single letter. No two of its pieces
  have the same letters, and its wordplay never just adds S, D, ED, R or ER to a stock word.
- A clue's whole wordplay is never one stock word with a last S, D or R dropped, even for BEARD to
  BEAR. Such a trim may be one step of a larger clue.
- A lesson doesn't give an answer that has come up in any lesson until it has run out of unused
  ones. Then it goes through its answers again, and the other lessons carry on as they were.
- Each lesson keeps its clue while the learner tries another, but not a half-typed guess. Nothing is
  saved between runs.
- A seed gives the same clues if they're asked for in the same order, from the same lessons. Moving
  the menu's highlight changes nothing.
- A small window drops the list of pieces if that makes room for the diagram, and otherwise drops
  the diagram. The clue's own words get their room before either.
