# linescore

This command is for the volunteer who keeps a curling club's scores. You type each team's points end
by end, and it prints a score sheet for each game, showing who held the hammer (the last stone) in
every end. It refuses impossible scores, and it can also print a league's standings.

## Printing sheets
Build it with `stet build -o tmp/linescore`. It reads a file, or standard input if you name none
or `-`. Save this as `league.txt`:

    # Tuesday league, sheet B
    Red Rocks*: 0 2 0 0 0 1 X X
    Sweepers:   0 0 0 3 4 0 X X

    Ann:  10020
    Bob*: 01003

Then `tmp/linescore league.txt` prints:

    Tuesday league, sheet B
    End       |  1   2   3   4   5   6   7   8  | Total
    ----------+---------------------------------+------
    Red Rocks |  0*  2*  0   0   0*  1*  X   X  |     3
    Sweepers  |  0   0   0*  3*  4   0   X   X  |     7
    * hammer   X not played

    End |  1   2   3   4   5  | Total
    ----+---------------------+------
    Ann |  1   0   0*  2*  0  |     3
    Bob |  0*  1*  0   0   3* |     4
    * hammer

## Typing a game
- A game is two lines, one for each team: its name, a colon and its points in each end. Don't type
  the total. Leave a blank line between games, and save the file as UTF-8.
- A `*` after a name marks the team that began with the hammer. A forfeit in which every end is X
  needs none.
- An end is one digit from 0 to 8. Put spaces between all of a line's ends, or between none.
- A blank end is `0` for both teams. An end left unplayed after a concession is `X` (or `x`) for
  both. The sheet has only the ends that you type.
- `F` (or `f`) after a team's last end, with or without spaces before it, means that it forfeited,
  as in `Ann: 3 0 X F`. The sheet then ends with `Ann forfeited`.
- A game may begin with a title, on a line that starts with `#`. So a name can't begin with `#`.

## Mistakes
A game with a mistake gets a message on standard error in place of its sheet, and the other games
are still printed. `printf 'Ann*: 0 2 0\nBob:  1 1 0\n' | tmp/linescore` says:

    <stdin>:2:9: end 2: both teams scored, but only one can score in an end
      Bob:  1 1 0
              ^

The sheets come first and then the messages, each in the order that their games were typed.

A game is refused if it breaks the notation, both teams score in an end, a score is over 8, only one
team has played an end, the rows differ in length, or play goes on after an X. An F isn't an end, so
it's refused anywhere else among the scores, or with no end before it. If both teams have one, the
second is refused, after any other typing mistake and before impossible scores.

The exit code is 0 if every game was accepted, 1 if one was refused or there were none, and 2 if the
command line is wrong or the input can't be read. It's 3 if the output couldn't be written, or 141
if its reader left early, as `| head` does. The messages are printed even then.

## Standings
`tmp/linescore --standings league.txt` reads the same input, and prints one table in place of the
sheets:

    Rank  Team       GP  W  L  T  Pts  PF  PA  Steals  Forces  Hammer
    -----------------------------------------------------------------
       1  Bob         1  1  0  0    2   4   3       0       0     33%
       1  Sweepers    1  1  0  0    2   7   3       1       1    100%
       3  Ann         1  0  1  0    0   3   4       1       1    100%
       3  Red Rocks   1  0  1  0    0   3   7       0       0     33%

- **Team** is the name as it was most often typed. A slip in capitals doesn't add a team.
- **GP, W, L and T** count games, wins, losses and ties. The higher total wins, and equal totals
  tie. But a team that forfeits loses and its opponent wins, whatever the totals. The ends that were
  played still count in the other figures.
- **Pts** is 2 for a win and 1 for a tie.
- **PF and PA** add up the team's totals and its opponents'.
- **Steals** counts the ends in which it scored without the hammer.
- **Forces** counts the ends in which its opponent held the hammer and scored exactly 1.
- **Hammer** is, of the ends in which it held the hammer and either team scored, the share in which
  it scored 2 or more. It's rounded to the nearest percent, halves up, or `-` with no such ends.

Most Pts comes first. Teams level on Pts are ordered by the Pts won in games among just those teams.
Any smaller group that's still level is ordered the same way among just its own teams, and so on.
Teams that this can't separate share a rank, as in 1, 2, 2, 4, and are listed by the names shown,
in code point order.

Two kinds of game get a sheet, but are refused here. One has the same team twice, such as `Ann` and
`ANN`, and is refused at column 1 of the second team's line. The other is all X with no F, and is
refused at the first team's first X. A table that lacks a game would mislead, so if any game is
refused, you get every message and no table.

## The finer rules for names
**Tidying.** These invisible characters are dropped from names and titles: U+00AD, U+061C, U+200B,
U+200E, U+200F, U+202A to U+202E, U+2060, U+2066 to U+2069 and U+FEFF. Others, such as joiners,
stay. Then each run of spaces becomes one space, or none at either end. A name with nothing left is
refused. A message's column still counts the line as it was typed.

**Colons.** A name may contain a colon, as in `Club 2: B`. One that ends in a colon once it's
tidied, as in `Ann:: 1 0`, is refused at that colon, after a misplaced `*` and before a mistake in
its scores.

**Which names are one team.** Two tidied names are one team when they differ only in capitals, in
the kind of apostrophe (`'`, U+2018 or U+2019) or in how an accent is encoded (Unicode's canonical
equivalence). Capitals go letter for letter, in any alphabet, as in Unicode's simple case folding.
So `MÜLLER` is `Müller` and `O’Neil` is `O'Neil`, but `Muller` and `ONeil` are other teams, and
`Weiss` isn't `Weiß`.

**Which spelling is shown.** A table has the spelling that was typed in the most games, shown as on
a sheet. Each apostrophe and each encoding makes its own spelling. If several are equally common,
one that has a capital beats one that has none. Beyond that it's the first in Unicode code point
order, so that the order of the games never matters.

**Right-to-left names.** A name reads as it would alone on a left-to-right line, with the scores
after it in order, in messages too. On sheets and in tables, a name with right-to-left text, such as
Hebrew or Arabic, has one invisible mark (U+200E) before it, one after it and none inside.

## Limits
- Other names that look alike, and Turkish or Greek capitals such as `IŞIK` for `Işık`, can still be
  two teams.
- `ᾳ` and `αι` are one team, since Unicode folds the Greek iota subscript to `ι`. A subscript that's
  typed before another accent on its letter counts as coming after it, so that name is one team with
  `άι` and not with `αί`.
- A game that's typed twice counts twice.
- A typed total can pass for an end, and a title without its `#` for a team.
- Without an F, the totals decide, whoever conceded.
- Mixed doubles isn't supported: a blank end passes the hammer there, but never does here.

## What's proved
These hold for any input, apart from the jobs in the next section. The proofs take the libraries'
word on spaces, words, letter case, accents and what's safe to print.
- **Reading.** No line is lost, and games are split just at blank lines. A team's scores, `*` and F
  are those on its own line.
- **Refusing.** A game is refused exactly when a rule above says so. The refusal points to its first
  impossible end, or to a mistake that's really there.
- **The hammer** stays with the team that began with it until somebody scores. From then on it's
  with the opponent of whoever scored last, however many blanks came since.
- **A sheet** shows each score under its end's number, with a star exactly when that team held the
  hammer. An unplayed end has an X and no star. Each total is its row's sum, and a team that
  forfeited is named.
- **The output** has each game's sheet or message, once and in order, unless writing fails. With
  `--standings`, each refused game gets its message, and there's a table exactly when there were
  games and none was refused. The exit codes follow the rules above.
- **The standings** have one row for each team, whose name and figures follow the rules above. More
  Pts always means a better rank. Neither the order of the games or their teams, nor respelling a
  name, changes a team's figures or rank.
- **The tool never panics,** unless memory runs out.

## What's only tested
- **Titles and names.** No proof covers telling a title by its `#`, reading a name or a title in
  full, or tidying it, so the proofs about teams start from the tidied names. Nor does one cover
  straightening apostrophes, spotting a capital, or that a copied name is the same team.
- **Layout.** Only tests check a sheet's line of dashes, its key and the padding of its names, which
  its columns rely on. They alone check how the standings' rows become a table, where direction
  marks go, and that those keep the scores in order.
- **Ties.** The numbers in the Rank column, and the order of teams level on Pts, are only tested.
- **Messages.** Only tests check the wording, which of several mistakes is given, how the spot is
  written as a line, a column and a caret, and the order of the messages with `--standings`.
- **The command line.** The choice of a file or standard input, the exit code for a wrong command
  line, and the choice between 3 and 141 are only tested.

The tests compare sheets, messages and tables with separate models, on thousands of short games and
on random files and leagues. They also try awkward names, and damaged and very large input. Run the
proofs with `stet prove`, and the tests with `stet test --scripts`.
