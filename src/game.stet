// A whole game, as the notation gives it and a sheet shows it.
import ./linescore { Linescore, Side }

pub data Game {
  title: Text? = none,
  top_name: Text,
  bottom_name: Text,
  first_hammer: Side,
  score: Linescore,
  forfeited_by: Side? = none,
}

pub fn Game.name(self, side: Side) -> Str {
  match side {
    :top => @top_name
    :bottom => @bottom_name
  }
}
