# Reviews

## 2027-01-07, at 826e0f2, after first letters were added
One bug, in saving. None was found in first letters.

### Bug: progress that's copied over the file during play is overwritten, with no warning
1. Run `tmp/main --seed 4392 --progress bob`, with bob missing. Press 1, enter `l`, `air` and
   `lair`, and quit. That file has Credit 3, and one clue explained.
2. Run `tmp/main --seed 4392 --progress ann`, with ann missing, and press 1.
3. In another terminal, run `cp bob ann`, as one would to put a backup back.
4. In the tutor, enter `l`, and quit. Start it on ann again.

**Right:** the header says "Not saved" in step 4, and ann still has Credit 3. NOTES.md says "If
other progress takes the file's place during play, it isn't overwritten, and the tutor says "Not
saved"." That's what happens if step 3 is `cp bob x; mv x ann`.

**Seen:** there's no warning, and ann opens with Credit 1 and no clue explained. The progress that
was copied in is gone. With `echo my notes > ann` as step 3, that text is overwritten too, though
rule 12 leaves a file that isn't whole progress untouched.

### For the owner to decide
- **A piece of a single letter has no first-letter step,** as NOTES.md asks about. In a fresh game,
  ?? reveals L, which loses its credit and will send the clue to Second look. A learner who has got
  used to two free hints could be caught, though the first remark does say "to be told".
- **The tutor from before first letters calls a newer file damaged:** "ann is damaged, or isn't this
  tutor's progress". It leaves the file alone, but a learner with both builds might delete it.
- **A pasted tab makes a right guess a miss.** Pasting `air` and a tab into a fresh game gives "AIR
  isn't a piece of this clue", with a gap after AIR. It costs nothing, and no rule mentions tabs.

### What was tried
The built program was played on a pseudo-terminal, except where it says otherwise.
- First letters: the moves of the ticket's cases, a file written by the old build, and a first
  letter in Second look through another lesson, a kill and a later look.
- Files: empty, cut short, doubled, a pipe, a folder, a missing folder, odd names, and symbolic
  links that are good, dangling or looped. Files that were removed or replaced during play, two
  tutors on one file, and a HOME that's unset, relative or missing. A second hard link keeps the old
  progress after a save. Read-only files weren't tried, since the review ran as root.
- Keys: bursts, pastes of up to 300 KB, text outside ASCII, and windows from 1 by 1 to 200 by 60.
- Wrapping, killed every 17 clues, repeated no answer until it had run out. With every lesson
  skipped through 600 times and 4,400 clues waiting, a start took 1.2 s and a move under 0.1 s. The
  file still opened after each of 12 signals (KILL, TERM and HUP) in mid-play, with no stray file
  left.
- 87,500 clues from the setter, through a scratch program. Each finished diagram fits 80 by 24, each
  lesson has at least 192 answers, and no text came up with two solutions.
- Two gaps that README.md names. The 1,508 pieces of those clues that aren't in the stock were read,
  and none needs barring. One clue for each one-step reversal, trim and anagram was read for a
  second answer in ordinary English, and none was seen.
- The claims on Second look. In a scratch copy, a half-done clue lost its pieces when it was put
  back, and opening or leaving a clue emptied the rest of the line. The claims of those functions,
  and of lessons and restarts, still proved. The real program does neither, but README.md said too
  much.

## 2027-01-07, at d315a4e, looking where the review above didn't
No new bug was found. The bug above is still there: its steps still end with Credit 1 and no warning.

### For the owner to decide
- **Barring a piece of the first screen's example stops the tutor from working.** In a scratch copy,
  TAR was added to barred.txt as README.md describes, and `stet build` passed. The tutor then shows
  only "A bug stopped the last change", and neither 1, Enter nor q does anything. Ctrl-C prints a
  panic. RAT, ST and START are in that example too. It isn't counted as a bug, since the committed
  list has none of them.
- **Quitting while "Not saved" is up gives no last warning.** In a fresh game on ann, enter `l`, run
  `mv ann x`, enter `air`, run `mv x ann`, and enter `lair`. The header has "Not saved" and Credit 3,
  as NOTES.md says. Esc and q then exit with 0 and print nothing, and the next run has Credit 1.
- **A file that's removed after the last move isn't made again on quitting.** All progress is then
  gone, with no "Not saved". NOTES.md only promises to make it at the next move, and a learner who
  removes it may well want to start afresh.
- **A file whose name isn't UTF-8 is read, but never saved.** With `--progress $'zo\xeb'`, the tutor
  says "Not saved", and not why. The names zoë and 進捗 work, and so does a HOME that isn't UTF-8.

### What was tried
The built program was played on a pseudo-terminal, except where it says otherwise.
- Permissions, with the tutor made to obey file modes: files that are read-only, write-only or
  unreadable, folders that can't be written, listed or entered, two tutors on a read-only file, and a
  mode that's changed during play. Each was refused or said "Not saved". Saving resumed once the file
  was writable, and for just one of the two tutors. A save keeps the file's mode.
- Saving: a limit on file size, a folder that's renamed or removed during play and then put back, a
  home file that's a symbolic link, names of 255 bytes, `-`, devices, and the extreme seeds. After
  1,200 skips, no more files were open than at the start.
- The terminal: closing it, with and without SIGHUP ignored, which frees the file. Ctrl-Z, a resize
  and `fg`, the mouse, Shift-Tab, undo, pastes with line breaks or escape codes, and NO_COLOR.
- About 13,000 random moves in all eight menu lines, with 310 kills, against a separate model of
  README.md's rules. The clue's words, the list of pieces, the credit and the menu's counts always
  agreed, and nothing was cut off at 80 by 24. Each of the 23 answers that came up again did so only
  once its lesson had none unused.
- One seed on three copies of a file, after 500 skips in each of four lessons, gave the same clues.
- Barring AIR in a scratch build dropped "Left tune den" from its lesson and from Second look, and
  kept the credit and the count.
- Three gaps that README.md names, through a scratch program that made 167,723 different clues.
  Sixty seeds found no answer for any lesson that the fixed search misses. No clue prints a piece
  that has to be worked out, even beside a hyphen or an apostrophe, but for the S of words such as
  "ship's". The stock's cues were read, and so were the 585 ways to build an answer in Joining and
  Wrapping. No wrong cue was seen, and no convincing second answer in ordinary English.
