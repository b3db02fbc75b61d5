#!/bin/sh
# Runs far more games, and a far longer game, than a club would ever type.
set -eu

awk 'BEGIN {
  for (i = 1; i <= 50000; i++) print "# Game " i "\nRed*: 0 2 0 1 0 0 X X\nBlue: 0 0 3 0 0 4 X X\n"
  print "Red*: 1\nBlue: 1"
}' > many
code=0
"$PROGRAM" many > out 2> err || code=$?
test "$code" = 1
test "$(grep -c '^Red  |  0\*  2\*  0   1\*  0   0   X   X  |     3$' out)" = 50000
test "$(awk '$1 == "Game" && $2 == ++games { in_order++ } END { print in_order }' out)" = 50000
grep -q '^many:200002:7: end 1: both teams scored' err

# These sheets are more than a pipe holds, so head leaves while they're still being written.
{ code=0; "$PROGRAM" many 2> err || code=$?; echo "$code" > code; } | head -n 1 > out
test "$(cat code)" = 141
grep -q '^many:200002:7: end 1: both teams scored' err

# Red scores in the first end, so Blue holds the hammer through all of the blanks that follow.
awk 'BEGIN {
  printf "Red*:1"; for (i = 0; i < 200000; i++) printf "0"; print ""
  printf "Blue:0"; for (i = 0; i < 200000; i++) printf "0"; print ""
}' > long
"$PROGRAM" long > out
test "$(grep '^Red' out | tr -cd '*' | wc -c)" -eq 1
test "$(grep '^Blue' out | tr -cd '*' | wc -c)" -eq 200000
test "$(head -n 4 out | awk '{ print length }' | sort -u | wc -l)" -eq 1
test "$(awk 'NR == 1 { for (i = 3; i <= NF - 2; i++) n += $i == i - 2; print n }' out)" = 200001

"$PROGRAM" --standings long > out
grep -qx '   1  Red    1  1  0  0    2   1   0       0       0      0%' out

# Without its last game, which is impossible, the first file gets a table.
head -n 200000 many | "$PROGRAM" --standings > out
grep -qx '   1  Blue  50000  50000      0  0  100000  350000  150000       0   50000    100%' out

# Each of 100,000 teams plays once, so half of them share first place.
awk 'BEGIN { for (i = 1; i <= 50000; i++) print "W" i "*: 2\nL" i ": 0\n" }' > pairs
"$PROGRAM" --standings pairs > out
test "$(grep -c '^    1  W' out)" = 50000
test "$(grep -c '^50001  L' out)" = 50000

# Each team beats the next, so the tie takes the most rounds to break: one for each team.
awk 'BEGIN { for (i = 1; i < 2000; i++) print i "*: 2\n" i + 1 ": 0\n" }' > ladder
"$PROGRAM" --standings ladder > out
test "$(awk '$1 == NR - 2 && $2 == $1 { in_order++ } END { print in_order }' out)" = 2000

# One team is spelled in 65,536 ways, and only one of those is typed twice.
awk 'BEGIN {
  for (i = 0; i < 65536; i++) {
    for (bit = 0; bit < 16; bit++) printf "%s", (int(i / 2 ^ bit) % 2 ? "Ü" : "ü")
    print "*: 2\nB: 0\n"
  }
  print "Üüüüüüüüüüüüüüüü*: 2\nb: 0"
}' > spellings
"$PROGRAM" --standings spellings > out
test "$(wc -l < out)" -eq 4
grep -q '^   1  Üüüüüüüüüüüüüüüü  65537  65537  ' out
grep -q '^   2  B  *65537      0  65537  ' out

# One team's name has 400,000 accents, typed in two orders, and the other's is mostly invisible.
awk 'BEGIN {
  printf "a"; for (i = 0; i < 200000; i++) printf "\314\201\314\243"; print "*: 2\nB: 0\n"
  printf "A"; for (i = 0; i < 200000; i++) printf "\314\243\314\201"; print "*: 2"
  for (i = 0; i < 200000; i++) printf "\342\200\213 "; print "B: 0"
}' > accents
"$PROGRAM" --standings accents > out
test "$(wc -l < out)" -eq 4
grep -q '^   2  B  *2  0  2  ' out

# A message quotes a right-to-left name that has 200,000 numbers and colons, with just two marks.
awk 'BEGIN { for (i = 0; i < 200000; i++) printf "ח 2:"; print ": 1\nB*: 0" }' > quoted
code=0
"$PROGRAM" quoted 2> err || code=$?
test "$code" = 1
grep -q '^quoted:1:800000: a name can.t end in a colon' err
test "$(grep -o "$(printf '\342\200\216')" err | wc -l)" -eq 2
