# Stealing the Red Club

A timing puzzle for the terminal. Ann and Ben are juggling, and you fill the blanks in their table of throws from a limited tray. The game follows each colored club, draws its flights and points out the first collision or empty hand. You win when the named clubs have changed owners and both jugglers are steady again. There are eleven puzzles.

Here is puzzle 5, after typing `puzzle 5` and then `4 3p 3 3s`. Ben snatches red on beat 4.

    Beat         1    2    3    4    5  | 6    7    8
    Hand         R    L    R    L    R  | L    R    L
    Ann catches red  gold pink blue  .  |gold pink blue
        throws  [4 ]  4    4    4    0  |
    Ben catches blue lime teal red  lime|teal red  lime
        throws  [3p] [3 ]  3   [3s]  3  |

    red  to Ben _A_.--''''''''''B*..--------.._B
    gold        ---.._A_.--'''''''''''--._A
    pink        --------.._A_.--'''''''''''--._A
    blue        _B_..--------.._A_.--'''''''''''--._A
    lime        ---.._B_..--------.._B_..--------.._B
    teal        --------.._B_..--------.._B

    Tray: 1
    Solved! The clubs have changed owners, and both jugglers are steady.

## Running it

    stet build
    tmp/main

It reads and prints whole lines, so it also works in a pipe. This solves the first puzzle:

    echo '3p 3p' | tmp/main

## Playing

| Throw | Meaning |
|-|-|
| `3` | The club lands 3 beats later, and the thrower catches it. |
| `3p` | A pass. It lands 3 beats later, and the partner catches it. |
| `3s` | A steal. An empty hand snatches the club that's due in the partner's hand on the next beat, and throws it as a `3`. |
| `0` | The hand is empty, and rests. |

A juggler with n clubs is steady if exactly one club is due on each of the n beats after the bar.

Type throws, such as `3p 3`, to fill the next blanks, or `a1 3p` to fill Ann's blank on beat 1 (`b1` is Ben's). The other commands are `clear a1`, `clear`, `undo`, `hint`, `next`, `list`, `puzzle 5`, `show`, `help` and `quit`. Clubs are in color on a terminal, unless `NO_COLOR` is set.

## What's proved

These hold for every routine, with one to four clubs for each juggler. src/rulebook.stet states the rules apart from the code that applies them.

- A rehearsal never gets past a hand that catches two clubs, throws one that it doesn't hold, rests as one lands or steals nothing.
- No club appears, vanishes, is in two places or is left on the floor, and each is headed where the throws have sent it.
- A rehearsal stops early only at the first blank or the first illegal throw, and the fault that it finds there is real.
- A routine is judged a win if and only if every throw is legal, the named clubs have changed owners and both jugglers are steady.
- The puzzle's own throws never change, and no throw is used more often than the puzzle supplies it. Any blank accepts any throw that isn't used up.

## What's only tested

- Reading commands, undo, the drawing, the tray as it's listed, and the words that report a verdict.
- Which hand or club is blamed when a legal routine doesn't win, and the warning of a collision ahead.
- That steady jugglers can carry on with their plain throws, and unsteady ones can't.
- That each puzzle has exactly one solution, and that following the hints wins it.

Rehearsals are also compared with a separate model of the juggling. Indexes and arithmetic that aren't proved safe are checked at run time.
