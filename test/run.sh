#!/bin/sh
# Tests the output and exit codes of the built program, $PROGRAM. It runs in an empty folder.
set -eu

# Runs a command, saves what it prints in the files out and err, and checks its exit code.
expect_exit() {
  expected_code=$1
  shift
  code=0
  "$@" > out 2> err || code=$?
  if [ "$code" != "$expected_code" ]; then
    echo "$*: expected exit code $expected_code, but got $code: $(cat err)"
    exit 1
  fi
}

expect_text() {
  grep -qF -- "$2" "$1" || { echo "expected '$2' in $1, but got: $(cat "$1")"; exit 1; }
}

printf 'Red*: 2 0 X\nBlue: 0 0 X\n' > in
cat > expected <<'END'
End  |  1   2   3  | Total
-----+-------------+------
Red  |  2*  0   X  |     2
Blue |  0   0*  X  |     0
* hammer   X not played
END
expect_exit 0 "$PROGRAM" in
diff expected out

cat in | expect_exit 0 "$PROGRAM"
diff expected out

printf '\nRed*: 1\nBlue: 1\n' >> in
expect_exit 1 "$PROGRAM" in
diff expected out
expect_text err 'in:5:7: end 1: both teams scored'

# In one stream, a message comes after all of the sheets, even those of later games.
printf 'Red*: 1\nBlue: 1\n\nRed*: 2 0 X\nBlue: 0 0 X\n' > bad_first
expect_exit 1 sh -c '"$PROGRAM" bad_first 2>&1'
head -n 5 out | diff expected -
expect_text out 'bad_first:2:7: end 1: both teams scored'

expect_exit 2 "$PROGRAM" missing
expect_text err 'no such file or folder'

expect_exit 0 "$PROGRAM" --help
expect_text out usage

if [ -w /dev/full ]; then
  expect_exit 3 sh -c '"$PROGRAM" in > /dev/full'
  expect_text err 'the output is incomplete'
  expect_text err 'in:5:7: end 1: both teams scored'

  # A refusal leaves no table to lose.
  expect_exit 1 sh -c '"$PROGRAM" --standings in > /dev/full'
  expect_exit 3 sh -c 'head -n 2 in | "$PROGRAM" --standings > /dev/full'
fi
