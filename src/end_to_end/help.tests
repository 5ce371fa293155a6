// The welcome, and what help says.
import server/scenarios { write_file }
import ../main { with_game }
import ./output { played }

test "the game starts with a welcome, and help gives the rules" with scenarios {
  with_game(() => {
    welcome = """
      STEALING THE RED CLUB
      Fill in Ann's and Ben's throws, so that the named clubs change owners.
      Type throws, such as 3p, to fill the blanks. Type help for the rules.
      """
    expect played("").starts_with(welcome)
    expect played("help\njuggle\nload\nquit\n3p\n").trim_prefix(played("")) == """
      Ann and Ben each catch and throw once on every beat, with alternate hands.
        3    The club lands 3 beats later, and the thrower catches it.
        3p   A pass: it lands 3 beats later, and the partner catches it.
        3s   A steal: an empty hand snatches the club that's due in the partner's
             hand on the next beat, and throws it as a 3. The partner gets a gap.
        0    The hand is empty, and rests.
      No hand may catch two clubs at once, throw while empty or rest as a club lands.
      To win, the named clubs have to change owners and both jugglers have to end
      steady: a juggler with 3 clubs needs one on each of the 3 beats after the bar.

      In the flights, A and B show who catches, * is a steal and ! is an accident.

        3p 4 ...   fill the next blanks from the tray, starting at [??]
        a3 4p      put 4p in Ann's blank on beat 3 (b3 is Ben's)
        clear a3   empty that blank, or with clear alone, all that aren't pinned
        pin a3     keep your throw in that blank from changing, shown as <4p>
        unpin a3   free that throw, and leave it in place
        undo       take back your last change
        hint       point out one wrong throw, or give one right one
        next       go on to the next puzzle
        list       list the puzzles, and puzzle 5 opens the fifth
        show       draw the puzzle again
        load FILE  add the puzzles in a file, and open its first
        quit       leave

      A file has one or more puzzles. Each has these lines, in this order:
        title: Swap Shop        1 to 40 printable ASCII characters
        tip: One pass is fast.  1 to 74 of them, or leave this line out
        clubs: 3 3              how many Ann has, then Ben, each 1 to 4
        swap: red lime          the clubs that have to change owners
        ann: _ 3                1 to 8 beats, where _ is a blank
        ben: 3 _                as many beats, with a blank in at least one row
        tray: 2p 3 3p 4p        1 to 10 throws
      Ann's clubs are red, gold, pink and rust, and Ben's blue, lime, teal and plum.
      Empty lines, and lines that start with #, are skipped. Every puzzle needs a
      solution. Loading a title again replaces that puzzle, and nothing is saved.
      That isn't a throw or a command. Type help to see them.
      That isn't a throw or a command. Type help to see them.
      The clubs go back in the bag.

      """
  })
}

test "the puzzle that help shows can be loaded" with scenarios {
  with_game(() => {
    shown = played("help\n").lines()
    first = shown.find_where(line => line.contains("title:")) else panic("help has no example")
    write_file("help.txt", shown[first..first + 7].map(line => line[..26]).join("\n"))
    expect played("load help.txt\n").contains("\nLoaded puzzle 12: Swap Shop (1 solution)\n")
  })
}
