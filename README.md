# Stealing the Red Club

This is a timing puzzle for the terminal. Ann and Ben are juggling, and want to end up with each other's clubs. You fill the blanks in their table of throws from a limited tray, and the game follows each colored club, draws its flights and points out the first collision or empty hand. You win when the named clubs have changed owners and both jugglers are steady again. There are eleven puzzles, and you can write and load your own.

## Running it

Run `stet build` once, and then `tmp/main` to play. The game reads and prints whole lines, so it also works in a pipe. This command opens puzzle 5, fills its four blanks and keeps just the last screen:

    printf 'puzzle 5\n4 3p 3 3s\n' | tmp/main | tail -n 22

It prints:

    Puzzle 5 of 11: Stealing the Red Club
    Goal: Ben gets red.
          Ann ends steady with 3 clubs, and Ben with 3.
    Tip:  With an s, an empty hand snatches the partner's next club, a beat early.

    Beat         1    2    3    4    5  | 6    7    8
    Hand         R    L    R    L    R  | L    R    L
    Ann catches red  gold pink blue  .  |gold pink blue
        throws  [4 ]  4    4    4    0  |
    Ben catches blue lime teal red  lime|teal red  lime
        throws  [3p] [3 ]  3   [3s]  3  |

    red  to Ben _A_.--''''''''''B*..--------.._B
    gold        ---.._A_.--'''''''''''--._A
    pink        --------.._A_.--'''''''''''--._A
    blue        _B_..--------.._A_.--'''''''''''--._A
    lime        ---.._B_..--------.._B_..--------.._B
    teal        --------.._B_..--------.._B

    Tray: 1
    Solved! The clubs have changed owners, and both jugglers are steady.
    Type next for the next puzzle.

Your throws are the ones in brackets. Below the table, each club has a line that shows its flights, with `A` or `B` where Ann or Ben catches it. The `*` is where Ben steals red, on beat 4.

## Playing

On every beat, each juggler catches one club and throws it, or has an empty hand. No hand may catch two clubs at once, throw while it's empty or rest as a club lands. There are four kinds of throw:

| Throw | Meaning |
|-|-|
| `3` | The club lands 3 beats later, and the thrower catches it. |
| `3p` | A pass. It lands 3 beats later, and the partner catches it. |
| `3s` | A steal. An empty hand snatches the club that's due in the partner's hand on the next beat, and throws it as a `3`. That leaves the partner a gap. |
| `0` | The hand is empty, and rests. |

In the steady pattern, a juggler with n clubs throws a plain n on every beat. So they end steady if exactly one club is due on each of the n beats after the bar. Throws may be left over in the tray.

You play by typing one of these on each line:

| Line | What it does |
|-|-|
| `3p 3` | Fills the next blanks with these throws. |
| `a1 3p` | Fills Ann's blank on beat 1. Ben's is `b1`. |
| `clear a1`, `clear` | Empties that blank, or every one that isn't pinned. If all of your throws are pinned, `clear` tells you so. |
| `pin a1` | Pins your throw in that blank, which is then drawn as `<3p>` and can't be cleared or replaced. |
| `unpin a1` | Frees that throw, and leaves it in place. |
| `undo` | Takes back your last change to this puzzle, including a pin or an unpin. |
| `hint` | Points out one wrong throw, or gives one right one. If the wrong throw is pinned, it tells you to unpin it. |
| `list`, `puzzle 5`, `next` | Lists the puzzles, opens the fifth, or opens the next. |
| `load FILE` | Adds the puzzles in a file. |
| `show`, `help`, `quit` | Draws the puzzle again, gives the rules, or leaves. |

When you've solved every puzzle, the jugglers take a bow. Nothing is saved. Clubs are in color on a terminal, unless `NO_COLOR` is set.

## Writing your own puzzles

`load FILE` reads one or more puzzles from a file of up to 100,000 bytes. FILE is the rest of the line, so it may have spaces. Each puzzle has these lines, in this order:

    title: Swap Shop
    tip: One pass is fast.
    clubs: 3 3
    swap: red lime
    ann: _ 3
    ben: 3 _
    tray: 2p 3 3p 4p

| Line | What it holds |
|-|-|
| `title` | 1 to 40 printable ASCII characters. It can't end in `(solved)`, in upper or lower case, be a built-in title or be repeated in the file. |
| `tip` | 1 to 74 printable ASCII characters. This line may be left out. |
| `clubs` | How many clubs Ann has, then Ben, each 1 to 4. Ann's are red, gold, pink and rust, in that order, and Ben's are blue, lime, teal and plum. |
| `swap` | The clubs that have to change owners: one or more of those in play, each once. |
| `ann`, `ben` | Each juggler's throws, with `_` for a blank. The rows are equally long, 1 to 8 beats, with at least one blank between them. |
| `tray` | 1 to 10 throws to fill the blanks from. |

Empty lines and those that start with `#` are skipped. Spaces and tabs around lines and values, or before a line's colon, don't matter. Nor do Windows line endings, or byte-order marks at the start of a line, so files can be joined. Case doesn't matter either, except in titles and tips.

New puzzles are numbered after those already there, up to 99 in all. The game prints a line for each, such as `Loaded puzzle 12: Swap Shop (1 solution)`, and opens the file's first. They work with every command and count toward the bow, and any solution wins.

You can edit a file and load it again. A puzzle with the same title as a loaded one replaces it, under the same number. If at most its tip changed, it keeps its throws, pins, undo history and solved mark. Otherwise it starts afresh, even if you hadn't played it, and its `Loaded puzzle` line is followed by one such as `Puzzle 12 has changed, so it starts afresh.`

If a file has a fault, or a puzzle with no solution, none of it is loaded. You're told of the first, as in `Can't load mine.txt, line 9: this puzzle has no solution.`

## What's proved

You can rely on these in any puzzle, built in or your own. They cover what the game decides. It's only tested that your line is read and carried out, and that the answer is printed correctly.

- **The verdict is right.** It's "Solved!" just when every throw is legal, the named clubs have changed owners and both jugglers are steady. The game never follows the clubs past an illegal throw, and no club appears, vanishes, is in two places or is left on the floor.
- **The mistake that's blamed is real, and it's the first.** That holds for an illegal throw, an unsteady hand and a club that hasn't changed owners. At a blank, you're warned just when several clubs are due in one hand.
- **The catches are true.** Each cell in a row of catches has the one club that reaches that hand, a dot for none or BANG for several. A stolen club reaches only the thief's hand. After a collision or a drop, just the clubs that reach that hand are marked.
- **The tray is fair.** It has just the throws that you haven't used, and any blank that isn't pinned accepts any of them. The puzzle's own throws never change. A refused command changes nothing, and only `load` can change a puzzle that isn't open.
- **Hints don't mislead.** A hint gives a throw only if you can still win with it. It calls a throw wrong only if you can't win with all of your throws as they stand, though that one may be right in another solution. It never says to unpin while some solution keeps all of your pins.
- **Pins hold.** Only `load` can move a pinned throw. Otherwise its pin goes only when you unpin it, or by an `undo` that changes nothing else. Pins make no difference to the tray, the flights or the verdict.
- **Solved marks are earned.** A puzzle is listed as "(solved)" just when you've won it since it last started afresh. The jugglers bow just when the open puzzle is won and every one is marked.
- **Loading is safe.** Every puzzle that loads can be won, and you're told its true number of solutions. A refused load changes nothing, and any other adds or replaces just the puzzles that were read, and never a built-in one. A replaced puzzle keeps your play just when its clubs, swap, rows and tray are the same, and otherwise you're told.

src/rulebook.stet states the rules of juggling apart from the code that applies them, though both take each club's first owner and first beat from one table. `stet prove --list-claims` prints every claim.

## What's only tested

- **Commands.** Typed throws, pins, `clear`, `undo` and loading a file again are compared with plain models. The reasons for refusals are tested on random lines and by examples.
- **The screen.** The chart's layout and flights, and the beats, hands and clubs that a verdict names, are read back for every verdict that the eleven puzzles can give, and for random routines. The arcs, colors and other wording are tested by examples.
- **Hints and solutions.** Tests check that each built-in puzzle has exactly one solution, that following the hints wins, and that a hint goes by the solution that keeps the most pins and then the most throws.
- **Files.** Random puzzles are written out and read back, to check that a good file loads as what it says. Which files are refused, and why, is tested by examples.
- **Steadiness.** Tests check that the jugglers are called steady just when they can carry on with plain throws, and that otherwise the hand that's blamed is where they'd first go wrong. The juggling is also compared with a separate model.
- **Speed.** A hint, or loading one puzzle, takes under two seconds on the slowest puzzles that a search found.

It isn't proved that the game never crashes. Indexes and arithmetic that aren't proved safe are checked at run time. `stet prove` checks the proofs, and `stet test --scripts` runs the tests.
