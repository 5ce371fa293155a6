# Stealing the Red Club

A timing puzzle for the terminal. Ann and Ben are juggling, and you fill the blanks in their table of throws from a limited tray. The game follows each colored club, draws its flights and points out the first collision or empty hand. You win when the named clubs have changed owners and both jugglers are steady again. There are eleven puzzles, and you can write and load your own.

Here is puzzle 5, after typing `puzzle 5` and then `4 3p 3 3s`. Ben snatches red on beat 4.

    Beat         1    2    3    4    5  | 6    7    8
    Hand         R    L    R    L    R  | L    R    L
    Ann catches red  gold pink blue  .  |gold pink blue
        throws  [4 ]  4    4    4    0  |
    Ben catches blue lime teal red  lime|teal red  lime
        throws  [3p] [3 ]  3   [3s]  3  |

    red  to Ben _A_.--''''''''''B*..--------.._B
    gold        ---.._A_.--'''''''''''--._A
    pink        --------.._A_.--'''''''''''--._A
    blue        _B_..--------.._A_.--'''''''''''--._A
    lime        ---.._B_..--------.._B_..--------.._B
    teal        --------.._B_..--------.._B

    Tray: 1
    Solved! The clubs have changed owners, and both jugglers are steady.

## Running it

    stet build
    tmp/main

It reads and prints whole lines, so it also works in a pipe. This solves the first puzzle:

    echo '3p 3p' | tmp/main

## Playing

| Throw | Meaning |
|-|-|
| `3` | The club lands 3 beats later, and the thrower catches it. |
| `3p` | A pass. It lands 3 beats later, and the partner catches it. |
| `3s` | A steal. An empty hand snatches the club that's due in the partner's hand on the next beat, and throws it as a `3`. That leaves the partner a gap. |
| `0` | The hand is empty, and rests. |

In the steady pattern, a juggler with n clubs throws a plain n on every beat. So they end steady if exactly one club is due on each of the n beats after the bar. Throws may be left over in the tray.

Type throws, such as `3p 3`, to fill the next blanks, or `a1 3p` to fill Ann's blank on beat 1 (`b1` is Ben's). The other commands are `clear a1`, `clear`, `pin a1`, `unpin a1`, `undo`, `hint`, `next`, `list`, `puzzle 5`, `load FILE`, `show`, `help` and `quit`. Clubs are in color on a terminal, unless `NO_COLOR` is set.

`pin a1` pins the throw that you've put in that blank, and it's then drawn as `<3p>` in place of `[3p]`. `clear` leaves it there, or tells you if all of your throws are pinned, and `clear a1` and `a1 3` are refused. `unpin a1` frees it, and leaves it in place. `undo` takes back either, in order with your other changes. A hint goes by a solution that keeps as many of your pinned throws as any does, and if it finds that one is wrong, it tells you to unpin it.

## Writing your own puzzles

`load FILE` reads one or more puzzles from a file of up to 100,000 bytes. FILE is the rest of the line, so it may have spaces. Each puzzle has these lines, in this order:

    title: Swap Shop
    tip: One pass is fast.
    clubs: 3 3
    swap: red lime
    ann: _ 3
    ben: 3 _
    tray: 2p 3 3p 4p

| Line | What it holds |
|-|-|
| `title` | 1 to 40 printable ASCII characters. It can't end in `(solved)`, in upper or lower case, be a built-in title or be repeated in the file. |
| `tip` | 1 to 74 printable ASCII characters. This line may be left out. |
| `clubs` | How many clubs Ann has, then Ben, each 1 to 4. Ann's are red, gold, pink and rust, in that order, and Ben's are blue, lime, teal and plum. |
| `swap` | The clubs that have to change owners: one or more of those in play, each once. |
| `ann`, `ben` | Each juggler's throws, with `_` for a blank. The rows are equally long, 1 to 8 beats, with at least one blank between them. |
| `tray` | 1 to 10 throws to fill the blanks from. |

Empty lines and those that start with `#` are skipped. Spaces and tabs around lines and values, or before a line's colon, don't matter. Nor do Windows line endings, or byte-order marks at the start of a line, so files can be joined. Only titles and tips keep their case.

New puzzles are numbered after those already there, up to 99 in all. The game prints a line for each, such as `Loaded puzzle 12: Swap Shop (1 solution)`, and opens the file's first. They work with every command and count toward the bow, and any solution wins. Nothing is saved.

You can edit a file and load it again. A puzzle with the same title as a loaded one replaces it, under the same number. If at most its tip changed, it keeps its throws, pins, undo history and solved mark. Otherwise it starts afresh, even if you hadn't played it, and its `Loaded puzzle` line is followed by one such as `Puzzle 12 has changed, so it starts afresh.`

If a file has a fault, or a puzzle with no solution, none of it is loaded. You're told of the first, as in `Can't load mine.txt, line 9: this puzzle has no solution.`

## What's proved

These hold for every routine, with one to four clubs for each juggler. A *board* is a puzzle with your throws and pins in it, and a *rehearsal* is the game following the clubs through those throws. src/rulebook.stet states the rules apart from the code that applies them, though both take each club's first owner and first beat from one table.

The proofs cover what the game decides, and stop short of reading and printing. It's only tested that your command or file is read correctly, that the command is carried out, and that you're then shown the up-to-date screen, with the right words, layout and colors. Nor is it proved that the game never crashes.

**The juggling**
- A rehearsal never gets past a hand that catches two clubs, throws one that it doesn't hold, rests as one lands or steals nothing.
- No club appears, vanishes, is in two places or is left on the floor, and each is headed where the throws have sent it.
- A rehearsal stops early only at the first blank or the first illegal throw, and the fault that it finds there is real. A collision lists all of its clubs, and no other.
- A routine is judged a win if and only if every throw is legal, the named clubs have changed owners and both jugglers are steady.
- If a legal routine isn't steady, the first hand that's off is blamed: one that doesn't get exactly one club on a steady beat, or that has a club due after those beats. If both jugglers are steady, the first named club that hasn't changed owners is blamed.

**What you're shown**
- The verdict is "Solved!" if and only if the board wins. A puzzle is marked as solved if and only if its board has won since it last started afresh. Its line in the list ends in "(solved)" just when it's marked, whatever its title. The jugglers bow just when the board wins and every puzzle is solved.
- The record of flights, which the chart is drawn from, has every flight that the rehearsal started, in order, and no other.
- A cell in a row of catches has the one club that reaches that hand, a dot if none does, or BANG if several do. A stolen club counts as reaching only the thief's hand.
- After a collision or a drop, just the clubs that reach that hand get a `!`.
- At a blank, the verdict has a warning if and only if several clubs are due in one hand, and it's about the first such hand.

**The blanks and the hints**
- A puzzle's own throws never change, and no throw is used more often than the puzzle supplies it.
- The tray has just the throws that aren't used up, and any blank that isn't pinned accepts any of them.
- A line whose throws are refused changes nothing, and no command but `load` changes a puzzle that isn't open.
- The solver finds every winning way to fill a puzzle, once each, and nothing else.
- A hint gives a throw only if the board can still be won with it. It says that a puzzle is solved, or has no solution, just when that's so.
- A hint calls a throw of yours wrong only if the board can't be won as it stands, and some solution has another throw there. If a puzzle has several solutions, that throw may still be right in one of the others.

**Pins**
- Any throw of yours can be pinned, and nothing else ever is. Any blank can be unpinned.
- Apart from `load`, no command moves a pinned throw, and its pin goes only by `unpin` of that blank, or by an `undo` that changes nothing else on the board.
- Pinning or unpinning changes no throw and no other pin, and the tray, the flights and the verdict don't depend on the pins.
- Clearing a board empties just the blanks that aren't pinned. It's refused just when you have throws and all of them are pinned, and the refusal is about the first of them.
- A hint never says to clear or fill a pinned blank, and says to unpin only a pinned throw that it calls wrong. It never says to unpin while some solution keeps all of your pins.

**Loading**
- Every puzzle that loads has at least one solution, and is announced with its number and its true count of solutions. The file's first is opened. That a good file is accepted, and that each puzzle is what the file says, are only tested.
- A refused load changes nothing. A load that succeeds adds or replaces just the puzzles that were read, and every other keeps its number, throws, pins, undo history and solved mark.
- A puzzle that's replaced keeps its number. If its clubs, swap, rows and tray are the same, it also keeps its throws, pins, undo history and solved mark. Otherwise it starts afresh.
- A load says that a puzzle starts afresh just when it replaces one whose clubs, swap, rows or tray differ, on the line after it announces that puzzle.
- The built-in puzzles are never replaced, and no two puzzles have the same title.

## What's only tested

- The layout of the chart, the letters and `*` in its flights, and the beats, hands and clubs that a verdict's words name. These are read back for every rehearsal that the eleven puzzles can show, and for long random routines too. Its table is also compared with its flights.
- Reading commands, which blank each typed throw goes in, undo, what `clear` answers, and the pins and the tray as they're printed. These are compared with a plain model of a sitting. Which refusal `pin` or `unpin` gives is tested by examples.
- That pinning or unpinning changes nothing on the screen but that throw's brackets, on random boards.
- That a line of throws is refused just when the screen shows a reason, and that the reason given is true, on random lines.
- That each built-in puzzle has exactly one solution, by running the solver, and that typing what the hints say wins it, even past wrong throws that are pinned. Following the hints is also tried on random puzzles.
- That a hint goes by the solution that keeps the most pinned throws, and then the most throws. It's compared with a plain model, on random boards of puzzles with many solutions.
- Reading a file. Random puzzles are written in any case and spacing, with byte-order marks, and read back. Marks and spacing are also added to faulty files, which get the same refusal. Which files are refused, the line and the reason, and each limit are tested by examples. Loading again is also compared with a plain model.
- That loading a puzzle or giving a hint takes under two seconds, on the slowest puzzles that a search for them found. Those took about a third of a second. That's for each puzzle, so a file of many takes longer.
- That steady jugglers can carry on with their plain throws, and unsteady ones can't. In the eleven puzzles and in random routines, the hand that's blamed is where they'd first go wrong.
- The shapes of the arcs, the colors, the rest of the screen and the other wording, by examples.

Rehearsals are also compared with a separate model of the juggling, which has its own list of the clubs. Indexes and arithmetic that aren't proved safe are checked at run time.
