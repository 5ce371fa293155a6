import ./levels
import ./throws

// Draws a level with these throws in its first blanks.
fn drawn(level: Int, words: Str) -> Text {
  var board = Board.new(levels.all[level - 1].puzzle)
  for word in words.words() {
    board.set(board.first_blank() else panic("no blank is left"), throws.parse(word))
  }

  draw(board, board.rehearse(), :plain).join("\n")
}

test "clubs are followed as far as the first blank" {
  expect drawn(5, "4 3p") == """
    Beat         1    2    3    4    5  | 6    7    8
    Hand         R    L    R    L    R  | L    R    L
    Ann catches red  gold pink blue red |gold  .    .
        throws  [4 ]  4    4    4    0  |
    Ben catches blue lime teal  .    .  | .    .    .
        throws  [3p] [??]  3   [  ]  3  |

    red  to Ben _A_.--'''''''''''--._A
    gold        ---.._A_.--'''''''''''--._A
    pink        --------.._A
    blue        _B_..--------.._A
    lime        ---.._B
    teal        --------.._B
    """
}

test "a steal cuts a flight short" {
  expect drawn(5, "4 3p 3 3s") == """
    Beat         1    2    3    4    5  | 6    7    8
    Hand         R    L    R    L    R  | L    R    L
    Ann catches red  gold pink blue  .  |gold pink blue
        throws  [4 ]  4    4    4    0  |
    Ben catches blue lime teal red  lime|teal red  lime
        throws  [3p] [3 ]  3   [3s]  3  |

    red  to Ben _A_.--''''''''''B*..--------.._B
    gold        ---.._A_.--'''''''''''--._A
    pink        --------.._A_.--'''''''''''--._A
    blue        _B_..--------.._A_.--'''''''''''--._A
    lime        ---.._B_..--------.._B_..--------.._B
    teal        --------.._B_..--------.._B
    """
}

test "a collision is marked in the table and in both clubs' flights" {
  expect drawn(5, "3s") == """
    Beat         1    2    3    4    5  | 6    7    8
    Hand         R    L    R    L    R  | L    R    L
    Ann catches BANG gold pink  .    .  | .    .    .
        throws  [3s]  4    4    4    0  |
                ^^^^
    Ben catches blue lime teal  .    .  | .    .    .
        throws  [??] [  ]  3   [  ]  3  |

    red  to Ben _A!
    gold        ---.._A
    pink        --------.._A
    blue        _B
    lime        -A*!
    teal        --------.._B
    """
}

test "an unsteady ending is marked after the bar" {
  expect drawn(3, "4 3 3p 4p").lines()[2..7].join("\n") == """
    Ann catches red  gold pink red |gold  .   pink blue
        throws   3    3   [4 ] [3p]|
                                         ^^^^
    Ben catches blue lime teal blue|lime teal red   .
        throws   3    3   [3 ] [4p]|
    """
}
