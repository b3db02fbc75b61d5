# Reviews

## 2027-01-06, a second review, at 61a975b
I looked where the review below didn't, and found no new bug. The code hasn't changed since then, so
its bug and its questions are still open.

### For the owner to decide
These follow the rules as written, but each gives a misleading table or sheet, with exit code 0 and
no message.
- **A right-to-left name that's copied from the program's own output becomes a second team.** A
  sheet or a table prints `חיפה` between two invisible marks (U+200E). Paste that into next week's
  game, and the table has two rows: `חיפה`, and the same name between two `�`. Any name that's
  pasted with a direction mark splits in the same way. Should those marks be ignored in a name?
- **A doubled colon splits a team.** `Ann:: 1 0` over `Bob*: 0 0` is a game for a team named `Ann:`,
  which gets its own row beside `Ann`. The same slip on the line with the `*` is refused.
- **A title that lacks its `#` can be read as a team,** if it ends in a time and the game also lacks
  a team's line. `Draw 19:30` over `Ann*: 0 1` is a 3-1 win for `Draw 19`.
- **A file that's cut short just before an F can change the winner.** `Bob: 0 1` over `Cy*: 2 0 F`
  is Bob's win, and without the F it's Cy's. The only sign is that the last line has no line ending,
  which is allowed. Every other cut inside a game was refused, in the three-game file that I tried.

### What I tried
- Each of the 149,221 characters of Unicode 15, apart from spaces, private ones and `*`, in a name:
  - Teams are joined, and their spellings chosen, as ICU 72's simple case folding has it. The only
    difference is three more pairs, such as `ﬅ` and `ﬆ`, which later Unicode versions fold.
  - Widths agree with glibc's, apart from about 150 rare signs, such as the trigram `☰`.
  - By FriBidi, none of them changes the order of a sheet's scores, whether alone, after a Latin or
    a Hebrew letter, or before a digit.
- 15,478 planted mistakes of six kinds, among titles, forfeits, tabs, wide spaces, byte order marks
  and names in many scripts. Each message had the right line, column, end, quoted line and caret,
  and the messages were the same and in the same order with `--standings`.
- The command line: `--help`, options after the file or given twice, `--`, two files, an empty path,
  and unknown or shortened options.
- Streams that don't block, input that comes a byte at a time, a socket, standard input that's a
  folder or is partly read, a limit on the output's size, and signals while reading and writing.
  Nothing was lost with exit code 0.
- A name of a million combining marks or three million colons, long runs of emoji, spaces and byte
  order marks, 600,000 lines with no blank one, and 10 MB of NULs or random bytes. Each took at most
  0.3 s and 100 MB. A 1.2 GB stream, mostly spaces, had all of its 12,000 games counted.

## 2027-01-06, at 9a2fedb
One bug, in how a name is shown. I found no wrong score, hammer, figure or rank, and no panic.

### Bug: a right-to-left name with a number in it is shown with its words in the wrong order
- **Input:** `printf 'نادي 6 أكتوبر*: 2 0 1\nBob: 0 1 0\n' | tmp/main`. The name is Arabic for
  "6 October Club", and its words are Club, 6, October.
- **Right answer:** the name reads as it was typed, with Club on the right and October on the left,
  and the scores still read 2, 0, 1. NOTES.md says that the direction marks are invisible, and are
  there for the scores after the name. The same words in a title are shown correctly.
- **What it did:** it exits with 0, and prints U+200E before the `6` as well as around the name. A
  screen or printer that follows Unicode's direction rules then puts Club on the left and October on
  the right, so the name reads backwards: October, 6, Club. The scores are in order. I saw this by
  passing the output through FriBidi and ICU, which agree.
- The same happens with `--standings`, and in a message's quoted line. It also happens to the Hebrew
  name `מכבי 2 חיפה`, and to a name with a colon, such as `מכבי: חיפה`. A number that ends a name,
  as in `חיפה 2`, moves to the name's other side.

### For the owner to decide
These follow the rules as written. But each can give a misleading sheet or table, with exit code 0
and no message.
- **Names that look the same can still split a team.** `Müller` gets two rows if its `ü` is one
  character in one game and `u` with U+0308 in another. So do `O'Neil` and `O’Neil`, and `Ann` with
  and without a zero-width space. Should such names be joined, or get a warning?
- **Caps Lock can still split a Turkish or Greek team.** `Işık` and `IŞIK`, `İpek` and `ipek`, and
  `Νίκος` and `ΝΙΚΟΣ` each get two rows, as simple case folding requires.
- **A game that's pasted twice counts twice,** even if both have the same title.
- **A total that's typed by mistake counts as an end,** if it's at most 8 and the other team's is 0.
  `A*: 1 0 2 3` over `B: 0 0 0 0` gives A 6 points.
- **A team that concedes when level gets a tie,** as in `A*: 2 0 X` over `B: 0 2 X`, and one that
  concedes when ahead gets a win, unless it's given an F.
- **`Ann` in one game and `ANN` in the next is shown as `ANN`,** where the ticket would take the one
  typed first. That's the open question in NOTES.md.

### What I tried
- 3,000 random leagues against a separate model: each sheet's cells, hammers, totals and forfeit,
  and the table's exact text, also with the games shuffled and the teams swapped. They had many
  ties, slips in capitals, mixed spacing and line endings, and names such as `F`, `X` and `19:30`.
- The same files with damaged bytes. Each game got one sheet or one message, and no table came with
  a refusal.
- The edges of X and F, titles that look like teams, UTF-16, lone CRs, byte order marks, and names
  with emoji, wide, combining, control and right-to-left characters.
- Links, a folder, a named pipe, a terminal, odd file names, closed streams, a reader or a writer
  that waits 70 s, and the program's own output as its input.
- A round robin of 500 teams (124,750 games) takes 0.5 s, for sheets, standings or all refusals. A
  chain in which each team beats the next takes 0.3 s for 2,000 teams, 6 s for 10,000 and 23 s for
  20,000. No real league is like that, so I don't count it as a bug.
