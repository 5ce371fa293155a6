# Notes

## Rules that must always hold
1. No hand catches two clubs on one beat.
2. No hand throws a club that it doesn't hold.
3. The number of clubs never changes: none appears, vanishes or is left on the floor.
4. I win when, and only when, every throw is legal, the named clubs have changed owners and both jugglers are back in their steady pattern.
5. The mistake that I'm shown is a real one, and it's the first.
6. I can only fill blanks, and only with the throws that the puzzle gave me.
7. Every puzzle can be won, and following the hints wins it.
8. Every puzzle that loads is just what its file says, and has as many solutions as I'm told.
9. A refused load changes nothing, and no load disturbs a puzzle that its file doesn't name.
10. A pinned throw stays where it is until I unpin it, undo its pin or load a changed puzzle over it.
11. Pinning or unpinning never changes the tray, the flights or the verdict.
12. A hint never tells me to unpin a throw while some solution keeps all of my pins.
13. A load tells me of every puzzle that it starts afresh, and says so of no other.

## Other rules

### Juggling
- Both jugglers use the right hand on odd beats and the left on even ones.
- A club's owner is the juggler who will catch it next when the table ends, so a pass that's still in the air counts. Clubs that a puzzle doesn't name may end with either juggler.
- Both jugglers act at once, so a club can't be stolen on the beat that it's thrown. If Ben's steal fails and Ann has thrown a `1` or a `1s` on that beat, he's told that he can't take that club as it's thrown.
- Stealing with a hand that one club lands in is a collision only if there's a club to steal. Otherwise it's a failed steal. Stealing when there are two clubs to steal is a collision too.

### Verdicts
- Clubs are followed in reading order, Ann before Ben on each beat, and only as far as the first blank. The first hand that has several clubs due, at that blank or beyond it, gets a warning. They become a collision when the rehearsal reaches them, unless a steal takes one first.
- A collision names and marks every club that reaches the hand, stolen ones included. A club that's stolen into a collision leaves a gap in the partner's row of catches.
- If a legal routine doesn't win, an unsteady hand is blamed before any club. It's the first, in reading order, that would go wrong if both jugglers carried on with plain throws. Past its juggler's steady beats, that's a hand where a stray club would meet a plain throw. If both are steady, the first club in the puzzle's list that hasn't changed owners is blamed.

### Commands
- Commands ignore case, apart from a file's name, and an empty line draws the puzzle again. `quit` or the end of input exits with 0.
- An illegal throw may be placed, and is then shown as a fault. A line that's refused places none of its throws, and the reason that's given is true of the tray and the blanks as they stand.
- A line that changes nothing, such as pinning a pinned throw or unpinning a blank that isn't pinned, just draws the puzzle and leaves nothing to undo.
- Any throw of the player's may be pinned, legal or not, and clearing or replacing it is then refused as pinned, even if the throw typed is the same one or isn't in the tray. `pin` refuses an empty blank, and both `pin` and `unpin` refuse a beat outside the table or one of the puzzle's own throws. When `clear` alone is refused because every throw is pinned, it names the first pin in reading order.
- Every puzzle is open from the start. Each keeps its own throws, pins and undo history until the program ends or a load changes it. Once solved, it stays marked even if its throws are changed.
- A hint goes by a solution that keeps the most pinned throws, and among those, by one that keeps the most of the player's throws. If several are left, it goes by the first, comparing blanks in reading order and throws in the tray's. It names the first throw in reading order that this solution doesn't keep, and only if there's none does it give a right one. It never changes the table.
- Words agree with their numbers: `1 club`, `on beat 4`, `only beat 1`, `1 solution`.

### Files
- A hint takes two seconds at most, and so does loading one puzzle. A file of many puzzles may take that long for each.
- A refused file gets the first fault met in reading. A file's size is met first. A title's faults are met at its own line, in this order: its length and characters, ending in `(solved)`, being built in, being repeated and being one too many. Having no solution is met once the tray has been read.
- Titles that differ in case are different titles. A puzzle that replaces another doesn't count again toward the 99. Reordering its `swap` or `tray` changes it, so it starts afresh.
- Any number of byte-order marks are ignored at the start of a line, even among its leading spaces. Later in a line, a mark or a `#` is a character like any other. A comment may hold any bytes.
