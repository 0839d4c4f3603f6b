# Notes

## Open questions
- If I remove my file while "Not saved" is up, and quit with no other move, should it stay removed?
  I may be starting afresh, or clearing the way for a save. For now the last try at saving makes it
  again, since that loses nothing. It only stays removed if my last move was saved.

## Rules that must always hold
1. The wordplay makes exactly the letters of the answer.
2. A correct piece earns me credit, whatever order I type the pieces in, and whatever ASCII
   punctuation I type with it, unless it earned its credit on an earlier look at the clue. Nothing
   else does, and nothing I type takes credit away.
3. A hint only shows me a step whose smaller pieces are already solved, and there's always a hint
   until I've finished.
4. The screen doesn't give away a piece that I haven't solved.
5. The diagram puts each piece around exactly the clue words that it explains.
6. A clue is fair: it has just one answer of the printed length, and its words reach that answer in
   just one way, so a piece that I got by reading it correctly is never turned down. That holds if I
   know the whole stock, take any word as it's written, try the definition at either end, and try a
   reversal, trim or anagram signal on the words at either side of it.
7. Every lesson has well over a hundred answers, and repeats none while it has an unused one.
8. No piece of a clue, at any layer, is a barred word, even after its lesson has started over. That
   includes the first screen's worked example.
9. Stopping and starting again changes nothing: I have the same credit, clues and line, and rule 7
   holds across runs. Killing the tutor loses at most the move in hand.
10. However often Second look brings a clue back, each of its pieces earns one credit at most.
11. Every rule about clues and hints also holds for a clue that was saved or brought back.
12. A file that can't be read, isn't whole progress or is in use by another tutor is left untouched.
13. A letter that's shown is really the first letter of the piece that's outlined.
14. Being shown a first letter doesn't change my credit, or which pieces are solved.
15. The tutor never overwrites what something else has put in my progress file, short of a write in
    the very instant of a save.
16. If I leave with moves that couldn't be saved, I'm told so.

## Other rules
- Typing the answer earns its credit like any piece. The clue ends only when every piece is solved.
- Hints outline a piece, then show its first letter, and then reveal it. The letter stays until the
  piece is solved, through other guesses, lessons and restarts, but not into another look.
- Each piece that the learner types is one credit, even after its outline and its first letter. One
  that a hint has revealed earns none. Misses, hints and skips cost nothing.
- For Second look, a first letter counts as an outline does: as a hint, and not as being told.
- Case doesn't matter in a guess, and nor do spaces, pasted tabs or ASCII punctuation, though the ?
  key asks for a hint. A digit or a character outside ASCII, even a no-break space, makes it a miss.
  A guess with nothing left only clears the line.
- Only a whole piece is barred, so GRAPE is an answer and ARSEN a piece. A second reading makes a
  clue unfair even if it goes through a barred word. A barred word that's typed is an ordinary miss.
- The word that an anagram shuffles is a piece too. It's always in the clue, and never a synonym.
- The definition is marked when the answer is found or outlined, and no earlier hint points to it.
- The number of pieces is shown from the start. The crib sheet and the first screen's examples are
  the same for every clue, so they don't count as giving a piece away.
- A clue has at most 48 characters, and at most one piece of a single letter. No two of its pieces
  have the same letters, and its wordplay never just adds S, D, ED, R or ER to a stock word.
- A clue's whole wordplay is never one stock word with a last S, D or R dropped, even for BEARD to
  BEAR. Such a trim may be one step of a larger clue.
- A lesson doesn't give an answer that has come up in any lesson until it has run out of unused
  ones. Then it goes through its answers again, and the other lessons carry on as they were.
  The same words, set again, are a new clue, with its own credit and its own place in Second look.
- Each lesson keeps its clue while the learner tries another, but not a half-typed guess. So does
  Second look, until its clue is finished. Nor is the tutor's last remark kept between runs.
- A seed gives the same clues if they're asked for in the same order, from the same lessons and the
  same saved progress. Moving the menu's highlight changes nothing.
- A run starts on the last of the seven lessons that was opened, and never on Second look.
- While Second look is highlighted and no clue is due, the menu says why. Ctrl-N leaves a finished
  clue there, as Enter does. A piece that earned its credit on an earlier look is marked +0.
- A saved clue is dropped if its answer, a cue, a signal or an anagram's word has left the stock, if
  a piece is now barred, or if it's no longer fair. Its answer still counts as used, and its lesson
  sets another. A lesson that had started over goes back to unused answers if the stock gains some.
- A missing progress file is made at the start, and made again at the next move if it's removed. One
  that's removed after the last move was saved stays removed. A failed save is tried again at the
  next move, and on quitting. For saving, a miss isn't a move, since it changes nothing that's kept.
- A HOME that names a missing folder counts as no home folder. A progress file that can be read but
  not written is used. In both cases play goes on, with "Not saved".
- A small window drops the list of pieces if that makes room for the diagram, and otherwise drops
  the diagram. The clue's own words get their room before either.
