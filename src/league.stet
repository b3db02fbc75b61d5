// Reads the games for the standings, which can only count one that has two teams and a result.
import ./game { Game }
import ./input_line { Line, Refusal }
import ./notation { TypedGame, line_of }
import ./team_line
import ./team_name

pub data League { games: List<Game> = [], refusals: List<Refusal> = [] }

pub fn read_games(paragraphs: [List<Line>]) -> League {
  proved require every lines in paragraphs { lines.size > 0 }
  claim result.games.size + result.refusals.size == paragraphs.size

  // If nothing is refused, every game is there, once.
  claim if result.refusals.is_empty() {
    every i, lines in paragraphs { read_game(lines) returns game and result.games[i] == game }
  }

  // Each game that's refused has its refusal, and there are no others.
  claim every lines in paragraphs {
    if read_game(lines) fails Refusal(refusal) { result.refusals.has(refusal) }
  }

  claim every refusal in result.refusals {
    any lines in paragraphs { read_game(lines) fails Refusal(own) and own == refusal }
  }

  var league = League {}
  for lines in paragraphs {
    league.games.push(read_game(lines)) catch refusal { league.refusals.push(refusal) }
  }

  league
}

fn read_game(paragraph: [Line]) -> Game {
  require not paragraph.is_empty()

  // A game is read, or refused, just as it is for its sheet, apart from two more refusals.
  claim if notation.read_game(paragraph) fails Refusal(expected) {
    fails Refusal(refusal) and refusal == expected
  }

  claim if notation.read_game(paragraph) returns typed {
    if team_name.key(typed.game.top_name) == team_name.key(typed.game.bottom_name) {
      fails Refusal(refusal) and refusal.line == line_of(:bottom, paragraph) and refusal.offset == 0
    } else if typed.game.score.played.is_empty() and typed.game.forfeited_by is none {
      fails Refusal(refusal)
        and refusal.line == line_of(:top, paragraph)
        and team_line.typed_offsets(refusal.line.bytes).first() == refusal.offset
    } else {
      succeeds and result == typed.game
    }
  }

  TypedGame { game, top, bottom } = notation.read_game(paragraph)
  if team_name.key(game.top_name) == team_name.key(game.bottom_name) {
    fail bottom.line.refusal_at_byte(
      0,
      "both teams have the same name, but a team can't play itself",
    )
  }

  if game.score.played.is_empty() and game.forfeited_by is none {
    fail top.line.refusal_at_byte(
      top.parsed.mark_offsets[0],
      "no end was played, so add an F for the team that forfeited, or leave the game out",
    )
  }

  game
}
