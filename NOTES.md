# Notes

## Open questions
- **Should `ᾳ` and `αι` be one team?** They are, since `ᾳ` is `α` with the iota subscript U+0345,
  and Unicode's case folding pairs that with `ι`. Rules 11 and 12 clash if the subscript is typed
  before another accent on its letter. Unicode moves it last, so such a name is one team with `άι`
  and not with `αί`, though it differs from that one only in case. Joining all three would break
  rule 12.

## Rules that must always hold
1. The hammer is shown with the right team: the one that began with it until somebody scores, and
   from then on the opponent of whoever scored last, however many blanks came since.
2. An impossible game never gets a sheet: both teams scoring in one end, more than 8 points in an
   end, an end that only one team played, or play after a concession. Every possible game gets one.
3. A refusal points to the spot where the mistake is.
4. An end that wasn't played never looks like a blank, and nobody holds the hammer in it.
5. The sheet shows each score as it was typed, and each total is the sum of its row.
6. No game goes missing: each one gets a sheet or a message. With `--standings`, each refused game
   gets a message, and then there's no table.
7. The columns of a sheet or a table line up, whatever the names and however many ends there are.
8. A table counts every game in the input exactly once for each of its teams, so over all teams W
   equals L and PF equals PA.
9. Every figure in a table agrees with the scores, hammers and forfeits on the same games' sheets.
10. The table is the same whatever order the games, or a game's two teams, were typed in.
11. Capitals, the kind of apostrophe, an accent's encoding and the characters that tidying drops
    never change a team's figures or rank.
12. Names that differ in more than those and tidied spaces are never counted as one team.
13. Each name in a table is one that was really typed for that team, shown as on a sheet.
14. A name that's copied from a sheet or a table is the same team, unless it had a control
    character.
15. A name never reorders the scores after it, and the program's marks never reorder a name.

## Other rules that a user would notice
- A refused game gets one message, for the first mistake found. Typing mistakes are looked for
  before impossible scores. The messages come after all of the sheets.
- When both teams score, the caret is under the second team's score. When only one team has an X,
  it's under the X. When a row is too short, it's just past that row's last end.
- The sheets come in the order that their games were typed, and so do the messages.
- The end in which a team concedes is either played by both teams or X for both, so `2` over `X`
  is refused.
- On the sheet of a game that's all X, the totals are 0, and no hammer is shown.
- A forfeit that's all X may have one `*` or none, but not two.
- A line with two Fs among its scores has no forfeit, so the first F is refused like any other
  letter.
- The sheet doesn't name a winner, since the scores don't say who conceded.
- A title that's only `#` is shown as an empty line.
- A name can't contain `*`. On a sheet, both teams may have the same name.
- The table lists teams by the chosen spelling as it was typed and tidied. Two names that differ
  only in a control character get two rows that look alike.
- In choosing a team's spelling, a capital is any upper-case or title-case character, such as `ǅ`.
- With `--standings`, a game that has the same team twice, and is also all X with no F, gets the
  message about the name.
- A control character in a name or a title is shown as U+FFFD. So are the private-use characters
  U+10FE80 to U+10FEFF, which count as control characters here.
- A line is a title even if characters that tidying drops come before its `#`. Outside a name or a
  title, such as after the `*`, among the scores or alone on a line, they're typing mistakes.
- A message quotes its line untidied, and shows a direction mark that was typed there as U+FFFD.
- On a message's quoted line, the name that's kept free of marks ends at its `*`, or else at the
  last colon. With neither, it ends with the line's last right-to-left character. A quoted title and
  the file's name are kept whole too. A title on a sheet gets no marks.
- Windows line endings and byte order marks are accepted. A line that isn't UTF-8 refuses only its
  own game.
- A line ends with LF or CR LF. Any other line break in the middle of a line's text, such as a lone
  CR, a vertical tab or U+2028, refuses its game. At either end of a line, it's just a space.
- A long game makes a wide sheet, which is never wrapped.
