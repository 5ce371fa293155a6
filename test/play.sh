#!/bin/sh
# Plays the built program, $PROGRAM, through every puzzle, and then gives it oversized input.
set -eu

"$PROGRAM" > out <<'END'
3p 3p
next
3 3 3p 3p
next
3 4p 3p 2
next
4p 3 4 3p
next
4 3p 3 3s
next
4 2p 3 4s 4s
next
3p 4 3 4p 4s
next
4 3 3 4p 4s 2p
next
4 5p 4p 3 5s 4s 0
next
3p 4p 4 3 4 4s 3 5s
next
hint
4p 4 5p 5s 5 5p 3s 4s 5p
list
help
quit
END
test "$(grep -c '^Solved!' out)" = 11
test "$(grep -c '(solved)$' out)" = 11
grep -q '^Hint: type a1 4p$' out
grep -q "^That's every puzzle" out
test "$(awk 'length > 80' out)" = ""

# One line of a million throws.
yes 3p | head -n 1000000 | tr '\n' ' ' | "$PROGRAM" > out
test "$(tail -n 1 out)" = "That's too many throws for 2 blanks."

# Twenty thousand changes, all of which are then undone.
{
  yes 'a1 3p
a1 3' | head -n 20000
  yes undo | head -n 20001
} | "$PROGRAM" | tail -n 2 > out
test "$(cat out)" = "Next blank, a1: on beat 1, Ann's right hand catches red.
There's nothing to undo."

# The same, with pins.
{
  echo 3p
  yes 'pin a1
unpin a1' | head -n 20000
  yes undo | head -n 20002
} | "$PROGRAM" > out
test "$(grep -c '<3p>' out)" = 20000
test "$(tail -n 2 out)" = "Next blank, a1: on beat 1, Ann's right hand catches red.
There's nothing to undo."
