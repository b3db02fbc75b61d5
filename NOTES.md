# Notes

## Rules that must always hold
1. The hammer is shown with the right team: the one that began with it until somebody scores, and
   from then on the opponent of whoever scored last, however many blanks came since.
2. An impossible game never gets a sheet: both teams scoring in one end, more than 8 points in an
   end, an end that only one team played, or play after a concession. Every possible game gets one.
3. A refusal points to the spot where the mistake is.
4. A sheet shows each score as it was typed, and each total is the sum of its row. An end that
   wasn't played never looks like a blank, and nobody holds the hammer in it.
5. No game goes missing: each one gets a sheet or a message. With `--standings`, each refused game
   gets a message, and then there's no table.
6. The columns of a sheet or a table line up, whatever the names and however many ends there are.
7. A table counts every game exactly once for each of its teams, from the scores, hammers and
   forfeits on that game's sheet. So over all teams, W equals L and PF equals PA.
8. The table is the same whatever order the games, or a game's two teams, were typed in.
9. Two names are one team exactly when they differ only in capitals, the kind of apostrophe, an
   accent's encoding or what tidying removes, so none of those changes a team's figures or rank. The
   one exception is the Greek iota subscript, which is among README.md's limits.
10. Each name in a table is one that was really typed for that team, shown as on a sheet. A name
    that's copied from either is the same team, unless it had a control character.
11. A name never reorders the scores after it, and the program's marks never reorder a name.

## Other rules that a user would notice

### The input
- A line ends with LF or CR LF, and may begin with byte order marks. Any other line break, such as a
  lone CR, a vertical tab or U+2028, refuses its game if it's in the middle of a line's text. At
  either end of a line, it's just a space.
- A line that isn't UTF-8 refuses only its own game.
- A name can't contain `*`, and no game may have two, not even a forfeit that's all X.
- A line with two Fs among its scores has no forfeit, so the first F is refused like any other
  letter.
- A line is a title even if characters that tidying drops come before its `#`. Outside a name or a
  title, such as after the `*`, among the scores or alone on a line, they're typing mistakes.

### Sheets and tables
- A title that's only `#` is shown as an empty line, and no title on a sheet gets direction marks.
- On the sheet of a game that's all X, the totals are 0.
- A sheet doesn't name a winner, since the scores don't say who conceded.
- A long game makes a wide sheet, which is never wrapped.
- A control character in a name or a title is shown as U+FFFD, and so are the private-use characters
  U+10FE80 to U+10FEFF. A table still tells names apart, and lists them, as they were typed and
  tidied, so two that differ only in such a character get two rows that look alike.
- In choosing a team's spelling, a capital is any upper-case or title-case character, such as `ǅ`.

### Messages
- A refused game gets one message, for the first mistake found. Typing mistakes are looked for
  before impossible scores. With `--standings`, the same team twice comes next, and then a game
  that's all X with no F.
- When both teams score, the caret is under the second team's score. When only one team has an X, as
  in `2` over `X`, it's under the X. When a row is too short, it's just past that row's last end.
- A message quotes its line untidied, and shows a direction mark that was typed there as U+FFFD.
- On that line, the name that's kept free of marks ends at its `*`, or else at the last colon. With
  neither, it ends with the line's last right-to-left character. A quoted title and the file's name
  are kept whole too.
