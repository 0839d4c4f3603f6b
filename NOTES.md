# Notes

## Open questions
- Does typing the answer end a clue? SPEC.md's learner can see an answer and still not explain it,
  so here it doesn't. The answer earns credit like any piece, and the clue is finished when every
  piece is solved.

## Rules that must always hold
1. The wordplay makes exactly the letters of the answer.
2. A correct piece earns me credit, whatever order I type the pieces in. Nothing else does, and
   nothing I type takes credit away.
3. A hint only shows me a step whose smaller pieces are already solved, and there's always a hint
   until I've finished.
4. The screen doesn't give away a piece that I haven't solved.
5. The diagram puts each piece around exactly the clue words that it explains.
6. A clue is fair: its words reach the answer in just one way, so a piece that I got by reading it
   correctly is never turned down.
