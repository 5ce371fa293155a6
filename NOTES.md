# Notes

## Open questions
None.

## Rules that must always hold
1. No hand catches two clubs on one beat.
2. No hand throws a club that it doesn't hold.
3. The number of clubs never changes: none appears, vanishes or is left on the floor.
4. I win when, and only when, every throw is legal, the named clubs have changed owners and both jugglers are back in their steady pattern.
5. The mistake that I'm shown is a real one, and it's the first.
6. I can only fill blanks, and only with the throws that the puzzle gave me.
7. Every puzzle can be won, and following the hints wins it.
8. Every puzzle that loads is just what its file says, and has as many solutions as I'm told.
9. A refused load changes nothing, and no load disturbs a puzzle that its file doesn't name.
10. A pinned throw stays where it is until I unpin it, undo its pin or load a changed puzzle over it.
11. Pinning or unpinning never changes the tray, the flights or the verdict.
12. A hint never tells me to unpin a throw while some solution keeps all of my pins.
13. A load tells me of every puzzle that it starts afresh, and says so of no other.

## Other rules
- In a steal, an empty hand snatches the club that's in the air and due in the partner's hand on the next beat, and throws it to its own juggler. So a steal moves a catch one beat earlier, and leaves the partner a gap.
- A club's owner is the juggler who will catch it next when the table ends, so a pass that's still in the air counts. Clubs that a puzzle doesn't name may end with either juggler.
- In the steady pattern, a juggler with n clubs throws a plain n on every beat. To be back in it, they need exactly one club due on each of the n beats after the table.
- Clubs are followed in reading order, Ann before Ben on each beat, and only as far as the first blank. If both go wrong on one beat, Ann's fault is the one shown.
- The first hand that has several clubs due, at that blank or beyond it, gets a warning. They become a collision when the rehearsal reaches them, unless a steal takes one first.
- A collision names and marks every club that reaches the hand, stolen ones included. A club that's stolen into a collision leaves a gap in the partner's row of catches.
- If a legal routine doesn't win, an unsteady hand is blamed before any club. It's the first, in reading order, that would go wrong if both jugglers carried on with plain throws. Past its juggler's steady beats, that's a hand where a stray club would meet a plain throw. If both are steady, the first club in the puzzle's list that hasn't changed owners is blamed.
- Both jugglers act at once, so a club can't be stolen on the beat that it's thrown. If Ben's steal fails and Ann has thrown a `1` or a `1s` on that beat, he's told that he can't take that club as it's thrown.
- Stealing with a hand that a club lands in is a collision, and so is stealing when two clubs that were thrown on earlier beats are due for the partner.
- Both jugglers use the right hand on odd beats and the left on even ones.
- Throws may be left over in the tray.
- An illegal throw may be placed, and is then shown as a fault. A line that's refused places none of its throws, and the reason that's given is true of the tray and the blanks as they stand.
- Any throw of the player's may be pinned, legal or not. Clearing or replacing it is refused as pinned, even if the throw typed is the same one or isn't in the tray.
- If the player has throws and all are pinned, `clear` alone is refused with `Every throw of yours is pinned. To free one, name it, as in unpin a1.`, which names the first pin in reading order. With no throws, it just draws the puzzle.
- `pin` and `unpin` refuse a beat outside the table, or one of the puzzle's own throws, as `clear a3` does. An empty blank can't be pinned.
- Pinning a pinned throw, or unpinning a blank that isn't pinned, just draws the puzzle. A line that changes nothing leaves nothing to undo.
- Every puzzle is open from the start. Each keeps its own throws, pins and undo history until the program ends or a load changes it, and nothing is saved.
- A puzzle stays marked as solved if its throws are changed afterward.
- A hint names a wrong throw before it gives a right one, and never changes the table.
- If the wrong throw is pinned, the hint says to unpin it, as in `Hint: Ben's throw on beat 1 is wrong. Type unpin b1`.
- Any solution wins. A hint goes by a solution that keeps the most pinned throws, and among those, by one that keeps the most of the player's throws. If several are left, it goes by the first, comparing blanks in reading order and throws in the tray's. It names the first throw in reading order that the solution doesn't keep.
- Words agree with their numbers: `1 club`, `on beat 4`, `only beat 1`, `1 solution`.
- Loading a puzzle or giving a hint takes two seconds at most.
- A refused file gets the first fault met in reading. A file's size is met first. A title's faults are met at its own line, in this order: its length and characters, ending in `(solved)` in any mix of cases, being built in, being repeated and being one too many. Having no solution is met once the tray has been read.
- A puzzle that replaces another doesn't count again toward the 99. Titles that differ in case are different titles.
- Reordering `swap` or `tray` changes a puzzle, so loading it again starts it afresh. A change of case, spacing or byte-order marks in those lines doesn't.
- Any number of byte-order marks are ignored at the start of a line, even among its leading spaces. Later in a line, one is a character like any other.
- A comment may hold any bytes. A `#` later in a line doesn't start a comment.
- `load` with no file isn't a command, and nor is `pin` or `unpin` with no blank.
- Commands ignore case, apart from a file's name, and an empty line draws the puzzle again. `quit` or the end of input exits with 0.
