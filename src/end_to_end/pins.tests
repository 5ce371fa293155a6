// Pinning and unpinning, and how clear and undo treat a pin.
import server/scenarios
import ../main { with_game }
import ./output { played, screens_as_throws, solved }

test "clear leaves a pinned throw, which can go on to win" with scenarios {
  with_game(() => {
    input = "3p\npin a1\n4p\nclear\n3p\n"
    expect played(input).ends_with(solved)
    expect screens_as_throws(input) == """
      [3p]  3    3 / [??]  3    3
      <3p>  3    3 / [??]  3    3
      <3p>  3    3 / [4p]  3    3
      <3p>  3    3 / [??]  3    3
      <3p>  3    3 / [3p]  3    3
      """
  })
}

test "clear says why it does nothing when every throw is pinned" with scenarios {
  with_game(() => {
    expect screens_as_throws("clear\n4p 3\npin b1\npin a1\nclear\nunpin a1\nclear\nclear\nundo\n")
      == """
        [??]  3    3 / [  ]  3    3
        [4p]  3    3 / [3 ]  3    3
        [4p]  3    3 / <3 >  3    3
        <4p>  3    3 / <3 >  3    3
        Every throw of yours is pinned. To free one, name it, as in unpin a1.
        [4p]  3    3 / <3 >  3    3
        [??]  3    3 / <3 >  3    3
        Every throw of yours is pinned. To free one, name it, as in unpin b1.
        [4p]  3    3 / <3 >  3    3
        """
  })
}

test "a pinned throw can't be cleared or replaced until it's unpinned" with scenarios {
  with_game(() => {
    expect screens_as_throws("3p 3\npin b1\nclear b1\nb1 3p\nb1 3\nb1 9\nunpin b1\nb1 3p\n") == """
      [3p]  3    3 / [3 ]  3    3
      [3p]  3    3 / <3 >  3    3
      Ben's throw on beat 1 is pinned.
      Ben's throw on beat 1 is pinned.
      Ben's throw on beat 1 is pinned.
      Ben's throw on beat 1 is pinned.
      [3p]  3    3 / [3 ]  3    3
      [3p]  3    3 / [3p]  3    3
      """
  })
}

test "each refusal of pin or unpin says why, and leaves nothing to undo" with scenarios {
  with_game(() => {
    expect screens_as_throws("pin a1\npin a2\nunpin b3\npin a4\nunpin b0\npin\nunpin a1\nundo\n")
      == """
        Ann has no throw on beat 1 to pin.
        Ann's throw on beat 2 is part of the puzzle, and can't change.
        Ben's throw on beat 3 is part of the puzzle, and can't change.
        There's no beat 4. The table has beats 1 to 3.
        There's no beat 0. The table has beats 1 to 3.
        That isn't a throw or a command. Type help to see them.
        [??]  3    3 / [  ]  3    3
        There's nothing to undo.
        """
  })
}

test "undo takes back pins in order, and skips lines that changed nothing" with scenarios {
  with_game(() => {
    expect screens_as_throws("3p\npin a1\nPIN A1\nclear\nunpin a1\nundo\nundo\nundo\nundo\n") == """
      [3p]  3    3 / [??]  3    3
      <3p>  3    3 / [??]  3    3
      <3p>  3    3 / [??]  3    3
      Every throw of yours is pinned. To free one, name it, as in unpin a1.
      [3p]  3    3 / [??]  3    3
      <3p>  3    3 / [??]  3    3
      [3p]  3    3 / [??]  3    3
      [??]  3    3 / [  ]  3    3
      There's nothing to undo.
      """
  })
}

test "each puzzle keeps its pins while the player tries others" with scenarios {
  with_game(() => {
    expect screens_as_throws("puzzle 9\nb6 0\npin b6\n4 3\npuzzle 1\n3p\npuzzle 9\nclear\nundo\n")
      == """
        [??] [  ]  4    4p  [  ]  4 / [  ] [  ]  4   [  ]  3p  [  ]
        [??] [  ]  4    4p  [  ]  4 / [  ] [  ]  4   [  ]  3p  [0 ]
        [??] [  ]  4    4p  [  ]  4 / [  ] [  ]  4   [  ]  3p  <0 >
        [4 ] [??]  4    4p  [  ]  4 / [3 ] [  ]  4   [  ]  3p  <0 >
        [??]  3    3 / [  ]  3    3
        [3p]  3    3 / [??]  3    3
        [4 ] [??]  4    4p  [  ]  4 / [3 ] [  ]  4   [  ]  3p  <0 >
        [??] [  ]  4    4p  [  ]  4 / [  ] [  ]  4   [  ]  3p  <0 >
        [4 ] [??]  4    4p  [  ]  4 / [3 ] [  ]  4   [  ]  3p  <0 >
        """
  })
}
