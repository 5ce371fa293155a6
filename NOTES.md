# Notes

## Open questions
- **What is a steal?** SPEC.md doesn't say. Here an empty hand snatches the club that's in the air and due in the partner's hand on the next beat, and throws it to its own juggler. So a steal moves a catch one beat earlier, and leaves the partner a gap.
- **Who owns a club?** Here it's the juggler who will catch it next when the table ends, so a pass that's still in the air counts. Clubs that a puzzle doesn't name may end with either juggler.
- **What is the steady pattern?** Here a juggler with n clubs throws a plain n on every beat. To be back in it, they need exactly one club due on each of the n beats after the table.
- **Will there be more puzzles?** Two verdicts are right in these eleven, but not for every routine. A test fails if a new puzzle can reach either, and it would then need new words.
  - Only a juggler's own steady beats are judged. If Ann has 4 clubs and Ben 2, the one-beat routine `3p 2` blames Ann's empty hand on beat 5, though carrying on would collide in Ben's on beat 4. The alternative is to blame a stray club that would meet a plain throw.
  - If Ben tries to steal a club that Ann throws as a 1 on the same beat, he "finds no club due", though the chart shows one. The alternative is to say that it isn't in the air yet.

## Rules that must always hold
1. No hand catches two clubs on one beat.
2. No hand throws a club that it doesn't hold.
3. The number of clubs never changes: none appears, vanishes or is left on the floor.
4. I win when, and only when, every throw is legal, the named clubs have changed owners and both jugglers are back in their steady pattern.
5. The mistake that I'm shown is a real one, and it's the first.
6. I can only fill blanks, and only with the throws that the puzzle gave me.
7. Every puzzle can be won, and following the hints wins it.

## Other rules
- Clubs are followed in reading order, Ann before Ben on each beat, and only as far as the first blank. If both go wrong on one beat, Ann's fault is the one shown.
- The first hand that has several clubs due, at that blank or beyond it, gets a warning. They become a collision when the rehearsal reaches them, unless a steal takes one first.
- A collision names and marks every club that reaches the hand, stolen ones included. A club that's stolen into a collision leaves a gap in the partner's row of catches.
- If a legal routine doesn't win, an unsteady hand is blamed before any club. It's the first, in reading order, within its juggler's own steady beats. If both are steady, the first club in the puzzle's list that hasn't changed owners is blamed.
- Both jugglers act at once, so a club can't be stolen on the beat that it's thrown.
- Stealing with a hand that a club lands in is a collision, and so is stealing when two clubs that were thrown on earlier beats are due for the partner.
- Both jugglers use the right hand on odd beats and the left on even ones.
- Throws may be left over in the tray.
- An illegal throw may be placed, and is then shown as a fault. A line that's refused places none of its throws, and the reason that's given is true of the tray and the blanks as they stand.
- Every puzzle is open from the start. Each keeps its own throws and undo history until the program ends, and nothing is saved.
- A puzzle stays marked as solved if its throws are changed afterward.
- A hint names a wrong throw before it gives a right one, and never changes the table.
- Commands ignore case, and an empty line draws the puzzle again. `quit` or the end of input exits with 0.
