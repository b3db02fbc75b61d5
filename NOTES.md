# Notes

## Open questions
- **Should one refused game hold back the others?** SPEC.md refuses "a game", so the other games in
  the input still get their sheets, and the exit code is 1.
- **What else is an impossible score?** A team has eight stones, so more than 8 in an end is refused.
  Nothing is assumed about a game's length, so ties and any number of ends are accepted.
- **Is mixed doubles wanted?** There a blank end passes the hammer. SPEC.md says that it stays put,
  so a doubles game with a blank end would get the wrong hammer.
- **Should other line breaks end a line?** A file with only CRs, or text pasted with a word
  processor's breaks, is refused at the first one. It could be read as separate lines instead.
- **May a team's name begin with `#`?** `#1 Seeds*: 1 0` is a title, so its game is refused for
  having one team, with the caret on the other team's line. Allowing such names would make a title
  like `# Draw at 19:30` ambiguous.

## Rules that must always hold
1. The hammer is shown with the right team: the one that began with it until somebody scores, and
   from then on the opponent of whoever scored last, however many blanks came since.
2. An impossible game never gets a sheet: both teams scoring in one end, more than 8 points in an
   end, an end that only one team played, or play after a concession. Every possible game gets one.
3. A refusal points to the spot where the mistake is.
4. An end that wasn't played never looks like a blank, and nobody holds the hammer in it.
5. The sheet shows each score as it was typed, and each total is the sum of its row.
6. No game goes missing: each one gets a sheet or a message.
7. A sheet's columns line up, whatever the names and however many ends there are.

## Other rules that a user would notice
- A refused game gets one message, for the first mistake found. Typing mistakes are looked for
  before impossible scores. The messages come after all of the sheets.
- When both teams score, the caret is under the second team's score. When only one team has an X,
  it's under the X. When a row is too short, it's just past that row's last end.
- The sheets come in the order that their games were typed, and so do the messages.
- The end in which a team concedes is either played by both teams or X for both, so `2` over `X`
  is refused.
- A game may be all X, as after a forfeit. Its totals are 0, and no hammer is shown.
- The sheet doesn't name a winner, since the scores don't say who conceded.
- A title that's only `#` is shown as an empty line.
- A name may contain a colon, but can't contain `*` or begin with `#`. Both teams may have the same
  name.
- In a name or a title, each run of spaces becomes one space, and a control character is shown as
  U+FFFD.
- A name or a message that has right-to-left text, such as Hebrew or Arabic, is printed with
  invisible left-to-right marks (U+200E), so that the scores after it aren't shown in reverse.
- Windows line endings and byte order marks are accepted. A line that isn't UTF-8 refuses only its
  own game.
- A line ends with LF or CR LF. Any other line break in the middle of a line's text, such as a lone
  CR, a vertical tab or U+2028, refuses its game. At either end of a line, it's just a space.
- A long game makes a wide sheet, which is never wrapped.
