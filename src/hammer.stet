// Who holds the hammer, which is the right to throw the last stone of an end.
import ./linescore { End, Side }

// The team that holds the hammer in each of the ends that were played.
pub fn holders(first: Side, ends: [End]) -> List<Side> {
  claim result.size == ends.size

  // After a score the opponent has the hammer, and after a blank it stays put.
  claim every i in 1..ends.size {
    if ends[i - 1] is :scored(scorer, _) { result[i] != scorer } else { result[i] == result[i - 1] }
  }

  // Nobody takes the hammer from the team that began with it until there's been a score.
  claim every i in 0..ends.size {
    if are_blank(ends, 0, i) { result[i] == first }
  }

  // No run of blanks gives the hammer to the team that scored last.
  claim every i in 0..ends.size {
    every earlier in 0..i {
      if ends[earlier] is :scored(scorer, _) and are_blank(ends, earlier + 1, i) {
        result[i] != scorer
      }
    }
  }

  var sides = List<Side>(), holder = first
  for end in ends {
    sides.push(holder)
    holder = holder_after(end, holder)
  }

  sides
}

table holder_after(end: End, holder: Side) -> Side {
  :blank              | _ => holder
  :scored(:top, _)    | _ => :bottom
  :scored(:bottom, _) | _ => :top
}

pub spec fn are_blank(ends: [End], from: Int, to: Int) -> Bool {
  every i in from..to { ends.get(i) == :blank }
}
