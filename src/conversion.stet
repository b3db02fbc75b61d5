// Converts each of an input's games into a sheet, or else refuses it.
import ./input_line { Line, Refusal }
import ./notation
import ./sheet
import ./source

pub data Conversion { sheets: List<Text> = [], refusals: List<Refusal> = [] }

// Counting doesn't depend on what makes a game good, so that's kept out of its proofs.
spec fn is_good(lines: [Line]) -> Bool {
  opaque
  notation.is_good_game(lines)
}

spec fn count_good(paragraphs: [List<Line>]) -> Int { paragraphs.count(lines => is_good(lines)) }

pub fn convert(input: [u8]) -> Conversion {
  // Each paragraph gets either a sheet or a refusal.
  claim result.sheets.size + result.refusals.size == source.paragraphs(input).size

  // Just the good games get sheets.
  spec games = source.paragraphs(input)
  claim result.sheets.size == count_good(games)

  // Each game gets its own sheet or refusal, which comes right after those of the earlier games.
  claim every i, lines in games {
    if notation.read_game(lines) returns typed {
      result.sheets.get(count_good(games[..i])) == sheet.render(typed.game)
    }
  }

  claim every i, lines in games {
    if notation.read_game(lines) fails Refusal(refusal) {
      result.refusals.get(i - count_good(games[..i])) == refusal
    }
  }

  var converted = Conversion {}
  for at, lines in source.paragraphs(input) {
    invariant converted.sheets.size == count_good(games[..at])
      and converted.sheets.size + converted.refusals.size == at
    invariant every i in 0..at {
      if notation.read_game(games[i]) returns typed {
        converted.sheets.get(count_good(games[..i])) == sheet.render(typed.game)
      }
    }

    invariant every i in 0..at {
      if notation.read_game(games[i]) fails Refusal(refusal) {
        converted.refusals.get(i - count_good(games[..i])) == refusal
      }
    }

    proof count_one_more(games, at)
    prove is_good(lines) == notation.is_good_game(lines) by { unfold is_good(lines) 1 }
    game = (notation.read_game(lines).game) catch refusal {
      converted.refusals.push(refusal)
      continue
    }

    converted.sheets.push(sheet.render(game))
  }

  converted
}

proof fn count_one_more(games: [List<Line>], at: Int) {
  require 0 <= at < games.size
  claim count_good(games[..at + 1]) == count_good(games[..at]) + Int(is_good(games[at]))
}
