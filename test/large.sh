#!/bin/sh
# Runs far more games, and a far longer game, than a club would ever type.
set -eu

awk 'BEGIN {
  for (i = 1; i <= 50000; i++) print "# Game " i "\nRed*: 0 2 0 1 0 0 X X\nBlue: 0 0 3 0 0 4 X X\n"
  print "Red*: 1\nBlue: 1"
}' > many
code=0
"$PROGRAM" many > out 2> err || code=$?
test "$code" = 1
test "$(grep -c '^Red  |  0\*  2\*  0   1\*  0   0   X   X  |     3$' out)" = 50000
test "$(awk '$1 == "Game" && $2 == ++games { in_order++ } END { print in_order }' out)" = 50000
grep -q '^many:200002:7: end 1: both teams scored' err

# These sheets are more than a pipe holds, so head leaves while they're still being written.
{ code=0; "$PROGRAM" many 2> err || code=$?; echo "$code" > code; } | head -n 1 > out
test "$(cat code)" = 141
grep -q '^many:200002:7: end 1: both teams scored' err

# Red scores in the first end, so Blue holds the hammer through all of the blanks that follow.
awk 'BEGIN {
  printf "Red*:1"; for (i = 0; i < 200000; i++) printf "0"; print ""
  printf "Blue:0"; for (i = 0; i < 200000; i++) printf "0"; print ""
}' > long
"$PROGRAM" long > out
test "$(grep '^Red' out | tr -cd '*' | wc -c)" -eq 1
test "$(grep '^Blue' out | tr -cd '*' | wc -c)" -eq 200000
test "$(head -n 4 out | awk '{ print length }' | sort -u | wc -l)" -eq 1
test "$(awk 'NR == 1 { for (i = 3; i <= NF - 2; i++) n += $i == i - 2; print n }' out)" = 200001
