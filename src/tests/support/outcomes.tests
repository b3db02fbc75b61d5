// The ends of a possible game, for a test to draw at random.
type Stones = Int where 1 <= it <= 8
pub type Outcome = blank | top(Stones) | bottom(Stones)

// The number of unplayed ends that follow.
pub type Conceded = Int where 0 <= it <= 10

// Returns the top team's marks and the bottom team's, with one character for each end.
pub fn marks(ends: [Outcome], conceded: Conceded) -> (Text, Text) {
  unplayed = "X".repeat(conceded)
  top = ends.map(end => if end is :top(n) { "{n}" } else { "0" }).join("")
  bottom = ends.map(end => if end is :bottom(n) { "{n}" } else { "0" }).join("")
  (top + unplayed, bottom + unplayed)
}
