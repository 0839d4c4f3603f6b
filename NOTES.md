# Notes

## Rules that must always hold
1. The wordplay makes exactly the letters of the answer.
2. A correct piece earns me one credit, whatever order I type the pieces in and whatever ASCII
   punctuation I type with it, unless a hint has revealed it on this look. It earns that only once,
   however often Second look brings its clue back. Nothing else earns credit, and nothing takes it
   away.
3. A hint only shows me a step whose smaller pieces are already solved, and there's always a hint
   until I've finished.
4. A first letter that's shown is really that of the outlined piece, and showing it doesn't change
   my credit, or which pieces are solved.
5. The screen doesn't give away a piece that I haven't solved.
6. The diagram puts each piece around exactly the clue words that it explains.
7. A clue is fair: it has just one answer of the printed length, and its words reach that answer in
   just one way, so a piece that I got by reading it correctly is never turned down. That holds if I
   know the whole stock, take any word as it's written, try the definition at either end, and try a
   reversal, trim or anagram signal on the words at either side of it.
8. Every lesson has well over a hundred answers, and repeats none while it has an unused one.
9. No piece of a clue, at any layer, is a barred word, even after its lesson has started over. That
   includes the first screen's worked example.
10. Stopping and starting again changes nothing: I have the same credit, clues and line, and rule 8
    holds across runs. Killing the tutor loses at most the move in hand.
11. Every rule about clues and hints also holds for a clue that was saved or brought back.
12. The tutor leaves my file alone if it can't be read, isn't whole progress or is in use by another
    tutor, and never overwrites what something else has put there, short of a write in the very
    instant of a save.
13. If I leave with moves that couldn't be saved, I'm told so.

## Other rules
- A digit or a character outside ASCII, even a no-break space, makes a guess a miss. The ? key asks
  for a hint, but a pasted question mark is punctuation. A barred word is an ordinary miss.
- The definition is marked when the answer is found or outlined, and no earlier hint points to it.
- The number of pieces is shown from the start. The crib sheet and the first screen's examples are
  the same for every clue, so they don't count as giving a piece away.
- The word that an anagram shuffles is a piece too.
- A second reading makes a clue unfair even if it goes through a barred word.
- A clue's whole wordplay never just adds S, D, ED, R or ER to a stock word, or drops a last S, D or
  R from one, even for BEARD to BEAR. Either may be one step of a larger clue.
- An answer that has come up in one lesson counts as used in all of them. A lesson that runs out
  starts over while the others carry on, and goes back to unused answers if the stock gains some.
  The same words, set again, are a new clue, with its own credit and its own place in Second look.
- A half-typed guess and the tutor's last remark are dropped when I open another clue, or restart.
- A seed gives the same clues if they're asked for in the same order, from the same lessons and the
  same saved progress. Moving the menu's highlight changes nothing.
- A run starts on the last of the seven lessons that was opened, and never on Second look.
- While Second look is highlighted and no clue is due, the menu says why. Ctrl-N leaves a finished
  clue there, as Enter does. A piece that earned its credit on an earlier look is marked +0.
- A saved clue that's dropped still has its answer counted as used, and its lesson sets another.
- A missing progress file is made at the start. One that's removed is made again at the next move,
  or on leaving if "Not saved" is up, and otherwise stays removed. For saving, a miss isn't a move,
  since it changes nothing that's kept.
- A HOME that names a missing folder counts as no home folder. A progress file that can be read but
  not written is used. In both cases play goes on, with "Not saved".
- A small window drops the list of pieces if that makes room for the diagram, and otherwise drops
  the diagram. The clue's own words get their room before either.
