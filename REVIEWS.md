# Reviews

## 2027-01-07, at b28cbe5

**No bug found.**

### What I tried, on the built program
- The seven examples and the ticket's six cases match byte for byte.
- 1,000 random sittings of 300 commands, against a model written for this review. They mixed throws, pins, `clear`, `undo`, hints, changing puzzles, loading again and refused loads, with 1 to 4 clubs each and 1 to 8 beats. The throws, pins, trays, solved marks and counts of solutions all agreed, as did each verdict's kind and hand and each refusal's kind. Following the hints won at the end of every sitting.
- Files: empty, cut short, in UTF-16, with a byte-order mark or odd line endings, with the same puzzle twice, and with odd titles and names. Also links, a folder, endless devices and standard input. Each loaded or was refused in one line. A named pipe with no writer waits.
- About 130,000 lines of odd spaces and bytes, numbers at the edge of 64 bits, a line of 300 MB, and the program piped into itself. Nothing panicked. On a terminal, color changes nothing else.
- A search for slow puzzles. The slowest took 0.4 s to load, against the limit of 2 s.

### For the owner to decide
These look deliberate, but a player could be caught out.

1. **A hint can call a throw wrong when it's part of a solution, even a pinned one.** Load this puzzle, and type `3p 3 3 2p`, `pin a1` and `hint`.

       title: Open House
       clubs: 3 3
       swap: red
       ann: _ _
       ben: _ _
       tray: 2p 3 3 3p 3p 4p

   It says `Hint: Ann's throw on beat 1 is wrong. Type unpin a1`. But `clear` and then `3p 3 3` wins with the pin in place. NOTES.md says that a pinned throw counts no more than another, so the player is told to give up the one throw that they were rightly sure of. It takes a puzzle with several solutions, so no built-in one does this. Should a hint prefer a solution that keeps the pins?
2. **A load can wipe a puzzle's play without saying so.** Load README.md's Swap Shop, and type `4p 2p` and `pin a1`. Then load it with its tray as `4p 3p 3 2p`. The throws, pin, undo history and solved mark are gone, and loading the first file again doesn't bring them back. That's the rule, and it also covers another author's puzzle with the same title. But the line is `Loaded puzzle 12: Swap Shop (1 solution)` whether the puzzle is new, kept or started afresh. Should it say which?
3. **The two seconds are for each puzzle, and not for a file.** A file of 88 copies of the solvable "Slow" puzzle in test/load.sh, each with its own title, took 21 s to load. Its lines are only printed at the end. Is that acceptable?
4. **NOTES.md overstates one rule.** It says "Stealing with a hand that a club lands in is a collision". That's so only if there's a club to steal. With `clubs: 2 1`, `swap: red`, `ann: _`, `ben: _` and `tray: 1p 2p 1s`, typing `1s` gives `Failed steal on beat 1: Ann's right hand finds no club due for Ben on beat 2.`, though red lands in that hand. The message is true, and a test expects that fault, so I take the note to be what needs changing.

## 2027-01-07, at 2bc7786

**No bug found.** This review looked where the one above didn't. Its four points are still open.

### What I tried, on the built program
- The words and pictures, and not just the kind of verdict. About 740,000 screens of random loaded puzzles agreed with a model written for this review: the goal, every word of each verdict and warning, every cell of the table, the `^^^^`, and the place of each letter, `*` and `!` in the flights. They had every kind of verdict, with about 1,200 strays past the steady beats. I didn't check the arcs' shapes.
- Which hint is chosen. In 923 puzzles with several solutions, all 36,920 hints went by a solution that keeps the most throws, and each count of solutions was right.
- A second search for slow puzzles, by counting the solver's steps, and one for the most solutions. The slowest took 0.4 s again, and a puzzle with 500 solutions took 0.03 s.
- Every byte in a comment, with and without a byte-order mark, checking the line number of a later fault. Also files joined end to end, titles that look like keys, odd file names, `..` through a link, and a file removed and put back between loads.
- A caller that waits for each answer, a line sent in two parts, stopping and resuming, `NO_COLOR` and `TERM`, closed input and a full output device. A sitting of 600,000 commands, with 200,000 undos, took 2.6 s and 80 MB.

### For the owner to decide
These are small, and none loses anything.

1. **The screen suggests `clear` when pins make it do nothing.** In puzzle 1, type `4p 3`, `pin a1`, `pin b1` and `clear`. The same screen is drawn again, ending `Type undo or clear to try again, or hint if you're stuck.` A hint does say to unpin. Should this line mention `unpin` too?
2. **A line that looks like a title can be refused for not being one.** Save two good six-line puzzles, each with a byte-order mark, and join the files with `cat`. Loading gives `Can't load f, line 7: a puzzle has to start with a title: line.`, though an editor may show line 7 as just `title: B`. NOTES.md only promises to ignore a mark at the start, but the reason doesn't tell the author what to mend. `title : A`, with a space before the colon, gets the same reason. Should these load?
3. **A title can pass for a solved mark.** Load a puzzle with `title: Fair Trade (solved)`, and type `list`. It shows `> 12  Fair Trade (solved)` before any throw is made.
