// A whole game, as the notation gives it and a sheet shows it.
import ./hammer
import ./linescore { Linescore, Side }

pub data Game {
  title: Text? = none,
  top_name: Text,
  bottom_name: Text,
  first_hammer: Side?,  // A game that was forfeited before any play needn't say.
  score: Linescore,
  forfeited_by: Side? = none,
} where first_hammer is not none or score.played.is_empty()

pub fn Game.name(self, side: Side) -> Str {
  match side {
    :top => @top_name
    :bottom => @bottom_name
  }
}

// The team that held the hammer in each of the ends that were played.
pub fn Game.hammers(self) -> List<Side> {
  claim result.size == @score.played.size
  claim if @first_hammer is some(first) { result == hammer.holders(first, @score.played) }

  if @first_hammer is some(first) { hammer.holders(first, @score.played) } else { [] }
}
