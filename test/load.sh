#!/bin/sh
# Gives the built program, $PROGRAM, the slowest puzzles that are known and the largest file.
set -eu

puzzle() { printf 'title: %s\nclubs: 4 4\nswap: red\nann: %s\nben: %s\ntray: %s\n' "$@"; }

# The limit is on processor time, so that a busy machine doesn't fail it.
within_two_seconds() { (ulimit -t 2; "$PROGRAM" > out); }

# High throws put off every fault for as long as possible.
puzzle Slow '_ _ _ _ _ _ _ _' '_ _ _ _ _ _ _ _' '4 4p 5 5p 6 7 7p 8 8p 9' > slow.txt
echo 'load slow.txt' | within_two_seconds
test "$(tail -n 1 out)" = "Can't load slow.txt, line 1: this puzzle has no solution."

puzzle Slow '_ _ _ _ _ 0 0 0' '_ _ _ _ _ 0 3 0' '3 4 4p 5p 6 7 7p 8 8p 9' > slow.txt
printf 'load slow.txt\nhint\n' | within_two_seconds
tail -n 1 out | grep -q '^Hint: type a1 '

# As many puzzles as there's room for, in a file of exactly 100,000 bytes.
for number in $(seq 12 99); do
  puzzle "Number $number" '_ _ _ _ _' '_ _ _ _ _' '1 2p 3 3p 4 4p 5 5p 6 7'
done > puzzles.txt
{ cat puzzles.txt; yes '#'; } | head -c 100000 > full.txt
printf 'load full.txt\nload slow.txt\n' | "$PROGRAM" > out
test "$(grep -c '^Loaded puzzle .* (158 solutions)$' out)" = 88
test "$(tail -n 1 out)" = "Can't load slow.txt: there would be more than 99 puzzles in all."

# The same puzzles with their trays reordered, so that every one starts afresh.
sed 's/6 7$/7 6/' full.txt > changed.txt
printf 'load full.txt\nload changed.txt\nload changed.txt\n' | "$PROGRAM" > out
test "$(grep -c '^Puzzle .* has changed, so it starts afresh\.$' out)" = 88

# A file that's nearly all byte-order marks, on one line.
{
  yes "$(printf '\357\273\277')" | head -n 33000 | tr -d '\n'
  puzzle Marked _ _ '4p 4p'
} > marked.txt
echo 'load marked.txt' | within_two_seconds
grep -q '^Loaded puzzle 12: Marked (1 solution)$' out
