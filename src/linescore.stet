// The rules of scoring: which linescores are possible, and what they add up to.

pub const stones_per_team = 8

// The team on the top row of a linescore, or the one on the bottom row.
pub type Side = top | bottom

pub fn Side.opponent(self) -> Side {
  claim result != self

  if self is :top { :bottom } else { :top }
}

pub type Points = Int where 0 <= it <= stones_per_team

// What one team's row says about one end. It may be impossible.
pub type Mark = points(Int) | unplayed

// An end that was played. There's no way to write one in which both teams scored.
pub type End = blank | scored(Side, Points)

// The unplayed ends are only counted, so that none can be taken for a blank or come before play.
pub type Linescore { pub readonly played: List<End>, pub readonly unplayed: Size }

// A side, where there is one, is the row that the fault is in.
pub type Fault =
  | missing(Side)
  | out_of_range(Side)
  | both_scored
  | lone_unplayed(Side)
  | play_after_concession(Side)

// The first end that can't have happened. Its index counts from 0.
pub data Impossible { index: Size, fault: Fault }

// Whether two rows describe something that can happen in the end at `index`.
pub spec fn is_possible(top: [Mark], bottom: [Mark], index: Int) -> Bool {
  if not (0 <= index < top.size and index < bottom.size) { return false }
  match (top[index], bottom[index]) {
    (:unplayed, :unplayed) => true
    (:points(a), :points(b)) =>
      0 <= a <= 8 and 0 <= b <= 8 and (a == 0 or b == 0) and not top[..index].has(:unplayed)
    else => false
  }
}

pub spec fn is_possible_game(top: [Mark], bottom: [Mark]) -> Bool {
  every i in 0..max(top.size, bottom.size) { is_possible(top, bottom, i) }
}

// Whether the end at `index` really has this fault, and in the row that the fault names.
pub spec fn has_fault(top: [Mark], bottom: [Mark], index: Int, fault: Fault) -> Bool {
  match fault {
    :missing(side) => row_of(side, top, bottom).size == index
    :out_of_range(side) =>
      row_of(side, top, bottom).get(index) is some(:points(n)) and not (0 <= n <= 8)
    :both_scored => top.get(index) is some(:points(a))
      and bottom.get(index) is some(:points(b))
      and a > 0
      and b > 0
    :lone_unplayed(side) => row_of(side, top, bottom).get(index) == :unplayed
      and row_of(side, bottom, top).get(index) is some(:points(_))
    :play_after_concession(side) => row_of(side, top, bottom).get(index) is some(:points(_))
      and row_of(side, top, bottom).get(index - 1) == :unplayed
  }
}

spec fn row_of(side: Side, top: [Mark], bottom: [Mark]) -> [Mark] {
  if side is :top { top } else { bottom }
}

pub fn Linescore.new(top: [Mark], bottom: [Mark]) -> Linescore {
  // Exactly the possible games are accepted.
  claim succeeds == is_possible_game(top, bottom)

  // A refusal names the first impossible end.
  claim if fails Impossible(e) {
    e.index < max(top.size, bottom.size)
      and not is_possible(top, bottom, e.index)
      and every i in 0..e.index { is_possible(top, bottom, i) }
  }

  // It also names something that's really wrong with that end, and the team that it's wrong for.
  claim if fails Impossible(e) { has_fault(top, bottom, e.index, e.fault) }

  // Each row reads back as it was given, with no end added, lost or changed.
  claim if succeeds { result.row(:top) == top and result.row(:bottom) == bottom }

  // The hammer is worked out from `played`, so it names a scorer only where that team has points.
  claim if succeeds {
    every i, end in result.played {
      (end is :scored(:top, _)) == (top[i] != :points(0))
        and (end is :scored(:bottom, _)) == (bottom[i] != :points(0))
    }
  }

  var played = List<End>(), unplayed: Size = 0
  for index in 0..max(top.size, bottom.size) {
    invariant played.size + unplayed == index and index <= top.size and index <= bottom.size
    invariant every i, end in played { is_end_of(end, top[i], bottom[i]) }
    invariant every i in played.size..index { top[i] == :unplayed and bottom[i] == :unplayed }

    top_mark = top.get(index) else fail Impossible { index, fault: :missing(:top) }
    bottom_mark = bottom.get(index) else fail Impossible { index, fault: :missing(:bottom) }
    match (top_mark, bottom_mark) {
      (:unplayed, :unplayed) => unplayed += 1
      (:points(_), _) if unplayed > 0 => fail Impossible {
        index,
        fault: :play_after_concession(:top),
      }
      _ if unplayed > 0 => fail Impossible { index, fault: :play_after_concession(:bottom) }
      (:points(a), :points(b)) => played.push(played_end(index, a, b))
      (:unplayed, _) => fail Impossible { index, fault: :lone_unplayed(:top) }
      (_, :unplayed) => fail Impossible { index, fault: :lone_unplayed(:bottom) }
    }
  }

  Linescore { played, unplayed }
}

spec fn is_end_of(end: End, top: Mark, bottom: Mark) -> Bool {
  match end {
    :blank => top == :points(0) and bottom == :points(0)
    :scored(:top, n) => n > 0 and top == :points(n) and bottom == :points(0)
    :scored(:bottom, n) => n > 0 and top == :points(0) and bottom == :points(n)
  }
}

fn played_end(index: Size, top: Int, bottom: Int) -> End {
  top_points = Points.of(top) else fail Impossible { index, fault: :out_of_range(:top) }
  bottom_points = Points.of(bottom) else fail Impossible { index, fault: :out_of_range(:bottom) }
  match (top_points, bottom_points) {
    (0, 0) => :blank
    (_, 0) => :scored(:top, top_points)
    (0, _) => :scored(:bottom, bottom_points)
    else => fail Impossible { index, fault: :both_scored }
  }
}

pub fn End.points(self, side: Side) -> Points {
  if self is :scored(scorer, points) and scorer == side { points } else { 0 }
}

// One team's mark for every end, played or not.
pub fn Linescore.row(self, side: Side) -> List<Mark> {
  @played.map(end => Mark.points(end.points(side))) + List.filled(@unplayed, Mark.unplayed)
}

pub fn Linescore.total(self, side: Side) -> Int {
  claim result == @row(side).sum(mark => if mark is :points(n) { n } else { 0 })

  @played.sum(end => Int(end.points(side)))
}
