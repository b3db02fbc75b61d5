# linescore

Turns compact curling linescores into printable score sheets, works out who held the hammer (the
last stone) in each end, and refuses impossible scores.

Build it with `stet build -o tmp/linescore`. It reads a file, or standard input if you name none
or `-`. Save this as `league.txt`:

    # Tuesday league, sheet B
    Red Rocks*: 0 2 0 0 0 1 X X
    Sweepers:   0 0 0 3 4 0 X X

    Ann:  10020
    Bob*: 01003

Then `tmp/linescore league.txt` prints:

    Tuesday league, sheet B
    End       |  1   2   3   4   5   6   7   8  | Total
    ----------+---------------------------------+------
    Red Rocks |  0*  2*  0   0   0*  1*  X   X  |     3
    Sweepers  |  0   0   0*  3*  4   0   X   X  |     7
    * hammer   X not played

    End |  1   2   3   4   5  | Total
    ----+---------------------+------
    Ann |  1   0   0*  2*  0  |     3
    Bob |  0*  1*  0   0   3* |     4
    * hammer

## The notation
- A game is two lines, one for each team: its name, a colon and its points in each end. Don't type
  the total. Leave a blank line between games, and save the file as UTF-8.
- A `*` after a name marks the team that began with the hammer.
- An end is one digit from 0 to 8. Put spaces between all of a line's ends, or between none.
- A blank end is `0` for both teams. An end left unplayed after a concession is `X` (or `x`) for
  both. The sheet has only the ends that you type.
- A game may begin with a title, on a line that starts with `#`.

## Mistakes
A game with a mistake gets a message on standard error in place of its sheet, and the other games
are still printed. `printf 'Ann*: 0 2 0\nBob:  1 1 0\n' | tmp/linescore` says:

    <stdin>:2:9: end 2: both teams scored, but only one can score in an end
      Bob:  1 1 0
              ^

The exit code is 0 if every game got a sheet, 1 if one was refused or there were none, 2 if the
command line is wrong or the input can't be read, and 3 if the output couldn't be written.

## What's proved, and what's only tested
Once a game's two rows have been read from the text, these are proved for any number of ends:
- The scores are refused exactly when both teams score in an end, a score is outside 0 to 8, only
  one team has played an end, the rows differ in length, or play goes on after an X. The end that's
  picked for the message is the first such one.
- The hammer stays with the team that began with it until somebody scores. From then on it's with
  the opponent of whoever scored last, however many blanks came since.
- A played end's cell has the team's points, and a star exactly when it held the hammer. An
  unplayed end's cell has an X and no star.
- Each total is the sum of its row.

It's also proved that there are as many sheets and refusals, together, as games found in the input.

The rest is only tested: finding the games and reading their text (including who began with the
hammer), the wording of a message and where its caret points, putting the cells and totals into
aligned lines, and the exit codes. The tests compare the conversion from text to text with a
separate model, on short games exhaustively and on longer ones at random, and also try damaged and
very large input.
