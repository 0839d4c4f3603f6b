# Reviews

## 2027-01-07, at 826e0f2, after first letters were added
One bug, in saving. None was found in first letters.

### Bug: progress that's copied over the file during play is overwritten, with no warning
1. Run `tmp/main --seed 4392 --progress bob`, with bob missing. Press 1, enter `l`, `air` and
   `lair`, and quit. That file has Credit 3, and one clue explained.
2. Run `tmp/main --seed 4392 --progress ann`, with ann missing, and press 1.
3. In another terminal, run `cp bob ann`, as one would to put a backup back.
4. In the tutor, enter `l`, and quit. Start it on ann again.

**Right:** the header says "Not saved" in step 4, and ann still has Credit 3. NOTES.md says "If
other progress takes the file's place during play, it isn't overwritten, and the tutor says "Not
saved"." That's what happens if step 3 is `cp bob x; mv x ann`.

**Seen:** there's no warning, and ann opens with Credit 1 and no clue explained. The progress that
was copied in is gone. With `echo my notes > ann` as step 3, that text is overwritten too, though
rule 12 leaves a file that isn't whole progress untouched.

### For the owner to decide
- **A piece of a single letter has no first-letter step,** as NOTES.md asks about. In a fresh game,
  ?? reveals L, which loses its credit and will send the clue to Second look. A learner who has got
  used to two free hints could be caught, though the first remark does say "to be told".
- **The tutor from before first letters calls a newer file damaged:** "ann is damaged, or isn't this
  tutor's progress". It leaves the file alone, but a learner with both builds might delete it.
- **A pasted tab makes a right guess a miss.** Pasting `air` and a tab into a fresh game gives "AIR
  isn't a piece of this clue", with a gap after AIR. It costs nothing, and no rule mentions tabs.

### What was tried
The built program was played on a pseudo-terminal, except where it says otherwise.
- First letters: the moves of the ticket's cases, a file written by the old build, and a first
  letter in Second look through another lesson, a kill and a later look.
- Files: empty, cut short, doubled, a pipe, a folder, a missing folder, odd names, and symbolic
  links that are good, dangling or looped. Files that were removed or replaced during play, two
  tutors on one file, and a HOME that's unset, relative or missing. A second hard link keeps the old
  progress after a save. Read-only files weren't tried, since the review ran as root.
- Keys: bursts, pastes of up to 300 KB, text outside ASCII, and windows from 1 by 1 to 200 by 60.
- Wrapping, killed every 17 clues, repeated no answer until it had run out. With every lesson
  skipped through 600 times and 4,400 clues waiting, a start took 1.2 s and a move under 0.1 s. The
  file still opened after each of 12 signals (KILL, TERM and HUP) in mid-play, with no stray file
  left.
- 87,500 clues from the setter, through a scratch program. Each finished diagram fits 80 by 24, each
  lesson has at least 192 answers, and no text came up with two solutions.
- Two gaps that README.md names. The 1,508 pieces of those clues that aren't in the stock were read,
  and none needs barring. One clue for each one-step reversal, trim and anagram was read for a
  second answer in ordinary English, and none was seen.
- The claims on Second look. In a scratch copy, a half-done clue lost its pieces when it was put
  back, and opening or leaving a clue emptied the rest of the line. The claims of those functions,
  and of lessons and restarts, still proved. The real program does neither, but README.md said too
  much.
