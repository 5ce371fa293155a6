# Reviews

## 2027-01-07, at b28cbe5

**No bug found.**

### What I tried, on the built program
- The seven examples and the ticket's six cases match byte for byte.
- 1,000 random sittings of 300 commands, against a model written for this review. They mixed throws, pins, `clear`, `undo`, hints, changing puzzles, loading again and refused loads, with 1 to 4 clubs each and 1 to 8 beats. The throws, pins, trays, solved marks and counts of solutions all agreed, as did each verdict's kind and hand and each refusal's kind. Following the hints won at the end of every sitting.
- Files: empty, cut short, in UTF-16, with a byte-order mark or odd line endings, with the same puzzle twice, and with odd titles and names. Also links, a folder, endless devices and standard input. Each loaded or was refused in one line. A named pipe with no writer waits.
- About 130,000 lines of odd spaces and bytes, numbers at the edge of 64 bits, a line of 300 MB, and the program piped into itself. Nothing panicked. On a terminal, color changes nothing else.
- A search for slow puzzles. The slowest took 0.4 s to load, against the limit of 2 s.

### For the owner to decide
These look deliberate, but a player could be caught out.

1. **A hint can call a throw wrong when it's part of a solution, even a pinned one.** Load this puzzle, and type `3p 3 3 2p`, `pin a1` and `hint`.

       title: Open House
       clubs: 3 3
       swap: red
       ann: _ _
       ben: _ _
       tray: 2p 3 3 3p 3p 4p

   It says `Hint: Ann's throw on beat 1 is wrong. Type unpin a1`. But `clear` and then `3p 3 3` wins with the pin in place. NOTES.md says that a pinned throw counts no more than another, so the player is told to give up the one throw that they were rightly sure of. It takes a puzzle with several solutions, so no built-in one does this. Should a hint prefer a solution that keeps the pins?
2. **A load can wipe a puzzle's play without saying so.** Load README.md's Swap Shop, and type `4p 2p` and `pin a1`. Then load it with its tray as `4p 3p 3 2p`. The throws, pin, undo history and solved mark are gone, and loading the first file again doesn't bring them back. That's the rule, and it also covers another author's puzzle with the same title. But the line is `Loaded puzzle 12: Swap Shop (1 solution)` whether the puzzle is new, kept or started afresh. Should it say which?
3. **The two seconds are for each puzzle, and not for a file.** A file of 88 copies of the solvable "Slow" puzzle in test/load.sh, each with its own title, took 21 s to load. Its lines are only printed at the end. Is that acceptable?
4. **NOTES.md overstates one rule.** It says "Stealing with a hand that a club lands in is a collision". That's so only if there's a club to steal. With `clubs: 2 1`, `swap: red`, `ann: _`, `ben: _` and `tray: 1p 2p 1s`, typing `1s` gives `Failed steal on beat 1: Ann's right hand finds no club due for Ben on beat 2.`, though red lands in that hand. The message is true, and a test expects that fault, so I take the note to be what needs changing.
