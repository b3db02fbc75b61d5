# linescore

Turns compact curling linescores into printable score sheets, works out who held the hammer (the
last stone) in each end, and refuses impossible scores. It can also print a league's standings.

Build it with `stet build -o tmp/linescore`. It reads a file, or standard input if you name none
or `-`. Save this as `league.txt`:

    # Tuesday league, sheet B
    Red Rocks*: 0 2 0 0 0 1 X X
    Sweepers:   0 0 0 3 4 0 X X

    Ann:  10020
    Bob*: 01003

Then `tmp/linescore league.txt` prints:

    Tuesday league, sheet B
    End       |  1   2   3   4   5   6   7   8  | Total
    ----------+---------------------------------+------
    Red Rocks |  0*  2*  0   0   0*  1*  X   X  |     3
    Sweepers  |  0   0   0*  3*  4   0   X   X  |     7
    * hammer   X not played

    End |  1   2   3   4   5  | Total
    ----+---------------------+------
    Ann |  1   0   0*  2*  0  |     3
    Bob |  0*  1*  0   0   3* |     4
    * hammer

## The notation
- A game is two lines, one for each team: its name, a colon and its points in each end. Don't type
  the total. Leave a blank line between games, and save the file as UTF-8.
- A `*` after a name marks the team that began with the hammer. A forfeit in which every end is X
  needs none.
- A name may contain a colon, as in `Club 2: B`. One that ends in a colon once it's tidied, as in
  `Ann:: 1 0`, is refused at that colon, after a misplaced `*` and before a mistake in its scores.
- An end is one digit from 0 to 8. Put spaces between all of a line's ends, or between none.
- A blank end is `0` for both teams. An end left unplayed after a concession is `X` (or `x`) for
  both. The sheet has only the ends that you type.
- `F` (or `f`) after a team's last end, with or without spaces before it, means that it forfeited,
  as in `Ann: 3 0 X F`. The sheet then ends with `Ann forfeited`. An F isn't an end, so it's refused
  anywhere else among the scores, or with no end before it. If both teams have one, the second is
  refused, after any other typing mistake and before impossible scores.
- A game may begin with a title, on a line that starts with `#`. So a name can't begin with `#`.
- Names and titles are tidied. These invisible characters are dropped: U+00AD, U+061C, U+200B,
  U+200E, U+200F, U+202A to U+202E, U+2060, U+2066 to U+2069 and U+FEFF. Others, such as joiners,
  stay. Then each run of spaces becomes one space, or none at either end. A name with nothing left
  is refused. A message's column still counts the line as it was typed.

A name reads as it would alone on a left-to-right line, with the scores after it in order, in
messages too. On sheets and in tables, a name with right-to-left text, such as Hebrew or Arabic, has
one invisible mark (U+200E) before it, one after it and none inside.

## Standings
`tmp/linescore --standings league.txt` reads the same input, and prints one table in place of the
sheets:

    Rank  Team       GP  W  L  T  Pts  PF  PA  Steals  Forces  Hammer
    -----------------------------------------------------------------
       1  Bob         1  1  0  0    2   4   3       0       0     33%
       1  Sweepers    1  1  0  0    2   7   3       1       1    100%
       3  Ann         1  0  1  0    0   3   4       1       1    100%
       3  Red Rocks   1  0  1  0    0   3   7       0       0     33%

Two tidied names are one team when they differ only in capitals, in the kind of apostrophe (`'`,
U+2018 or U+2019) or in how an accent is encoded (Unicode's canonical equivalence). Capitals go
letter for letter, in any alphabet, as in Unicode's simple case folding. So `MÜLLER` is `Müller` and
`O’Neil` is `O'Neil`, but `Muller` and `ONeil` are other teams, and `Weiss` isn't `Weiß`.
- **Team** is the spelling that was typed in the most games, shown as on a sheet. Each apostrophe
  and each encoding makes its own spelling. If several are equally common, one that has a capital
  beats one that has none. Beyond that it's the first in Unicode code point order, so that the order
  of the games never matters.
- **GP, W, L and T** count games, wins, losses and ties. The higher total wins, and equal totals
  tie. But a team that forfeits loses and its opponent wins, whatever the totals. The ends that were
  played still count in the other figures.
- **Pts** is 2 for a win and 1 for a tie.
- **PF and PA** add up the team's totals and its opponents'.
- **Steals** counts the ends in which it scored without the hammer.
- **Forces** counts the ends in which its opponent held the hammer and scored exactly 1.
- **Hammer** is, of the ends in which it held the hammer and either team scored, the share in which
  it scored 2 or more. It's rounded to the nearest percent, halves up, or `-` with no such ends.

Most Pts comes first. Teams level on Pts are ordered by the Pts won in games among just those teams.
Any smaller group that's still level is ordered the same way among just its own teams, and so on.
Teams that this can't separate share a rank, as in 1, 2, 2, 4, and are listed by the names shown,
in code point order.

With `--standings`, two more kinds of otherwise good game are refused: one that has the same team
twice, such as `Ann` and `ANN`, at column 1 of the second team's line, and one that's all X with no
F, at the first team's first X. A table that lacks a game would mislead, so if any game is refused,
you get every message and no table.

## Mistakes
A game with a mistake gets a message on standard error in place of its sheet, and the other games
are still printed. `printf 'Ann*: 0 2 0\nBob:  1 1 0\n' | tmp/linescore` says:

    <stdin>:2:9: end 2: both teams scored, but only one can score in an end
      Bob:  1 1 0
              ^

The exit code is 0 if every game was accepted, 1 if one was refused or there were none, and 2 if the
command line is wrong or the input can't be read. It's 3 if the output couldn't be written, or 141
if its reader left early, as `| head` does. The messages are printed even then.

## Limits
- Other names that look alike, and Turkish or Greek capitals such as `IŞIK` for `Işık`, can still be
  two teams.
- `ᾳ` and `αι` are one team, since Unicode folds the Greek iota subscript to `ι`. A subscript that's
  typed before another accent on its letter counts as coming after it, so that name is one team with
  `άι` and not with `αί`.
- A game that's typed twice counts twice.
- A typed total can pass for an end, and a title without its `#` for a team.
- Without an F, the totals decide, whoever conceded.
- Mixed doubles isn't supported: a blank end passes the hammer there, but never does here.

## What's proved, and what's only tested
These are proved for any input, apart from the jobs that are listed below as only tested:
- **Finding the games.** Every line that isn't blank is kept, once, in order and with its own line
  number. The games are split at blank lines and nowhere else.
- **Reading a game.** The hammer begins with the team whose line has the `*`, with or without a
  title. Each team's scores are just the digits and Xs after the last colon on its own line, and it
  forfeited exactly when there's an F there. No line of an accepted game has a line break of any
  kind in the middle of its text, and no tidied name ends in a colon.
- **Refusing.** A game is refused exactly when it breaks the notation, both teams score in an end, a
  score is over 8, only one team has played an end, the rows differ in length, or play goes on after
  an X.
- **The spot.** An impossible game is refused at its first impossible end, with that end's number,
  on the line of the team at fault, and at its mark or just past a row that stops short. Any other
  refusal has the line and the position of a typing mistake that's really there.
- **The hammer** stays with the team that began with it until somebody scores. From then on it's
  with the opponent of whoever scored last, however many blanks came since.
- **The sheet.** A played end shows the team's points, and a star exactly when it held the hammer.
  An unplayed end shows an X and no star. Each total is the sum of its row. The heading numbers the
  ends from 1. If the names are padded to one width, each score stands under its own end's number
  and each total under "Total". A last line names the team that forfeited, if one did. A name is
  shown whole, with a direction mark at each end or with none.
- **The output.** Each game gets its own sheet or its own message, unless you ask for standings.
  Unless writing fails, standard output is just the sheets, in the order that they were typed. Each
  message is sent once, in order and after the sheets, even if those couldn't be written.
- **The exit code** is 2 if the input can't be opened or read, and 3 or 141 if writing the sheets
  fails. Otherwise it's 0 if there were games and none was refused, or else 1.
- **No panics.** Neither the tool nor a library that it calls can panic, unless memory runs out.

With `--standings`, the exit codes follow the same rules. These are proved of the table's rows,
before they're turned into text:
- **Refusing.** Games are read or refused just as for their sheets. A game that has the same team
  twice, or is all X with no F, is also refused, at the spot given above. Every refused game gets
  its message, and there's a table exactly when there were games and none was refused.
- **Counting.** Each team has one row, which counts each of its games once. Over all teams, W equals
  L and PF equals PA.
- **Spellings.** Two tidied names are one team exactly when they differ only in capitals, once their
  apostrophes are straightened and their accents split off. Respelling any names in that way changes
  no team's figures or rank. Straightening the apostrophes is only tested.
- **The name** in a row is one of the spellings that were read for that team, and beats the others
  by the rule above. Telling whether a spelling has a capital is only tested.
- **The figures,** and the rounding of Hammer, follow the rules above, from the same scores, hammers
  and forfeits that the sheets show.
- **The order.** More Pts always means a better rank, and the rows are listed by rank and then name.
  They're the same whatever order the games, or any game's two teams, are in.

The proofs take the libraries' word for which characters are spaces, how text is trimmed and split
into words, which letters differ only in case, how accents are split off, and how text is made safe
to print. The rest is only tested:
- Telling a title by its `#`, reading a name or a title in full from its line, and tidying it. Every
  rule above about names or teams starts from the tidied names.
- That a name that's copied from a sheet or a table is the same team.
- Padding the names to one width.
- Which names get direction marks, where a message's marks go, and that they keep the scores in
  order.
- The line of dashes under a sheet's heading, and the key below its scores.
- Printing the standings: that every row is shown, in order, with each figure under its own heading.
- The order of the messages with `--standings`.
- The numbers in the Rank column, such as 1, 2, 2, 4, and the order of teams that are level on Pts.
  One round of breaking ties is proved to follow the rule, and the rounds don't stop while another
  would separate more teams. Finding each team's opponents, going from round to round and giving
  each row its final rank are only tested.
- A message's wording, which one is given when a game has several typing mistakes or an end has
  several faults, and how its spot is written as a line, a column and a caret.
- The choice of a file or standard input, the exit code for a wrong command line, and the choice
  between 3 and 141.

The tests compare the exact text of sheets and messages with a separate model, src/tests/support/sheet_model.tests. They
try every game of up to three ends made of 0, 2, 9 and X, longer games at random, one of over 1,000
ends, and whole files with titles, awkward names and mistakes. They also try names and titles at
random, and damaged and very large input.

The standings of random leagues, with slips in capitals, are compared with src/tests/support/league_model.tests,
which counts them from the printed sheets. The name_ files in src/tests follow names from the typed text to the
output, with accents, apostrophes, invisible characters, stray colons and right-to-left text.
