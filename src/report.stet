// What the command has to print for an input: its sheets or its standings, and the refusals.
import ./conversion { Conversion }
import ./input_line { Refusal }
import ./league { League }
import ./source
import ./standings
import ./standings_table

// `output` is all that goes to standard output, or none if there's no sheet or table to show.
pub data Report { output: Text? = none, refusals: List<Refusal> = [] }

pub fn of_sheets(input: [u8]) -> Report {
  spec converted = conversion.convert(input)
  claim result.refusals == converted.refusals

  // The output is all of the sheets in order, with a blank line between them.
  claim (result.output is none) == converted.sheets.is_empty()
  claim if result.output is some(text) { text.bytes == converted.sheets.join("\n").bytes }

  Conversion { sheets, refusals } = conversion.convert(input)
  if sheets.is_empty() { return Report { refusals } }
  Report { output: sheets.join("\n"), refusals }
}

// A table that lacks a game would mislead, so there's none if any game is refused.
pub fn of_standings(input: [u8]) -> Report {
  spec season = league.read_games(source.paragraphs(input))
  claim result.refusals == season.refusals
  claim if season.games.size > 0 and season.refusals.is_empty() {
    result.output == standings_table.render(standings.rows(season.games))
  } else {
    result.output is none
  }

  League { games, refusals } = league.read_games(source.paragraphs(input))
  if games.is_empty() or not refusals.is_empty() { return Report { refusals } }
  Report { output: standings_table.render(standings.rows(games)) }
}
