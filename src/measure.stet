// Who lies nearer to the jack, and what that's worth.
import ./grid { Square }
import ./pitch { Ball, Pitch, Side }

pub data Lead { side: Side, points: Int }

pub fn squared_distance(a: Square, b: Square) -> Int {
  right = a.column - b.column
  down = a.row - b.row
  right * right + down * down
}

// The squared distances from the jack to a side's balls, nearest first.
pub fn distances(pitch: Pitch, side: Side) -> List<Int> {
  claim every ball in pitch.balls {
    if ball.kind == :steel(side) { result.size > 0 and result[0] <= gap(pitch, ball) }
  }

  claim if result.size > 0 {
    any ball in pitch.balls { ball.kind == :steel(side) and result[0] == gap(pitch, ball) }
  }

  claim is_rising(result)
  claim every reach: Int {
    count_within(result, reach) == balls_within(pitch, side, reach)
  }

  pitch.balls
    .filter(ball => ball.kind == :steel(side))
    .map(ball => squared_distance(ball.square, pitch.jack()))
    .sorted()
}

// Returns the side that would win the end if it stopped now, or none if they're level. It scores a
// point for each ball that beats all of the other side's, or one point if it took a tie-break.
pub fn lead(pitch: Pitch) -> Lead? {
  // The nearer ball wins.
  claim every side: Side {
    if lies_nearer(pitch, side) { result is some(found) and found.side == side }
  }

  claim every side: Side { (result?.side == side) == lies_better(pitch, side) }
  claim if result is some(found) { found.points == max(winning_balls(pitch, found.side), 1) }

  side = try holder(pitch)
  best_opposed = distances(pitch, side.other()).first()
  points = pitch.balls.count(
    ball => ball.kind == :steel(side) and match best_opposed {
      some(best) => squared_distance(ball.square, pitch.jack()) < best
      none => true
    }
  )
  Lead { side, points: max(points, 1) }
}

pub fn points_for(side: Side, lead: Lead?) -> Int {
  if lead is some(found) and found.side == side { found.points } else { 0 }
}

pub fn holder(pitch: Pitch) -> Side? {
  claim if lies_nearer(pitch, :you) { result == :you }
  claim if lies_nearer(pitch, :rival) { result == :rival }

  // Tie-breaks too: a side holds the end just when it lies better.
  claim every side: Side { (result == side) == lies_better(pitch, side) }

  nearer_side(distances(pitch, :you), distances(pitch, :rival))
}

// The nearest balls decide. If they tie, the next nearest do, and any ball beats no ball.
fn nearer_side(yours: [Int], rivals: [Int]) -> Side? {
  proved require is_rising(yours) and is_rising(rivals)

  claim match result {
    some(:you) => is_ahead(yours, rivals)
    some(:rival) => is_ahead(rivals, yours)
    none => yours == rivals
  }

  for rank in 0..min(yours.size, rivals.size) {
    // Every earlier rank has tied, so a difference at this one is the first.
    invariant yours[..rank] == rivals[..rank]

    proof first_difference(yours, rivals, rank)
    proof first_difference(rivals, yours, rank)
    if yours[rank] < rivals[rank] { return :you }
    if rivals[rank] < yours[rank] { return :rival }
  }

  proof first_difference(yours, rivals, min(yours.size, rivals.size))
  proof first_difference(rivals, yours, min(yours.size, rivals.size))
  if yours.size > rivals.size { :you } else if rivals.size > yours.size { :rival } else { none }
}

// Whether the side has a ball that's strictly nearer than each of the other side's.
pub spec fn lies_nearer(pitch: Pitch, side: Side) -> Bool {
  any ball in pitch.balls { ball.kind == :steel(side) and beats_other_side(pitch, ball) }
}

// Draw ever wider circles round the jack. Whether this side has more balls than the other in the
// first circle where their numbers differ.
pub spec fn lies_better(pitch: Pitch, side: Side) -> Bool {
  any reach: Int {
    balls_within(pitch, side, reach) > balls_within(pitch, side.other(), reach)
      and every less: Int {
        if less < reach {
          balls_within(pitch, :you, less) == balls_within(pitch, :rival, less)
        }
      }
  }
}

spec fn balls_within(pitch: Pitch, side: Side, reach: Int) -> Int {
  pitch.balls.count(ball => ball.kind == :steel(side) and gap(pitch, ball) <= reach)
}

spec fn winning_balls(pitch: Pitch, side: Side) -> Int {
  pitch.balls.count(ball => ball.kind == :steel(side) and beats_other_side(pitch, ball))
}

spec fn beats_other_side(pitch: Pitch, ball: Ball) -> Bool {
  every other in pitch.balls {
    if other.kind != :jack and other.kind != ball.kind { gap(pitch, ball) < gap(pitch, other) }
  }
}

spec fn gap(pitch: Pitch, ball: Ball) -> Int {
  jack = pitch.balls[0].square
  (ball.square.column - jack.column) * (ball.square.column - jack.column)
    + (ball.square.row - jack.row) * (ball.square.row - jack.row)
}

spec fn is_rising(distances: [Int]) -> Bool {
  every later in 0..distances.size {
    every earlier in 0..later { distances[earlier] <= distances[later] }
  }
}

spec fn count_within(distances: [Int], reach: Int) -> Int {
  distances.count(distance => distance <= reach)
}

// The same test as `lies_better`, on lists of distances.
spec fn is_ahead(ours: [Int], theirs: [Int]) -> Bool {
  any reach: Int {
    count_within(ours, reach) > count_within(theirs, reach) and every less: Int {
      if less < reach { count_within(ours, less) == count_within(theirs, less) }
    }
  }
}

// The first rank at which two sides differ gives the first circle in which they do.
proof fn first_difference(ours: [Int], theirs: [Int], rank: Int) {
  require is_rising(ours) and is_rising(theirs)
  require 0 <= rank <= min(ours.size, theirs.size) and ours[..rank] == theirs[..rank]
  require every distance in ours { Int.min_value() <= distance <= Int.max_value() }

  claim if rank < ours.size and (rank == theirs.size or ours[rank] < theirs[rank]) {
    is_ahead(ours, theirs)
  }

  if rank < ours.size and (rank == theirs.size or ours[rank] < theirs[rank]) {
    reach = ours[rank]
    prove count_within(ours, reach) > count_within(theirs, reach)

    prove every less: Int {
      if less < reach { count_within(ours, less) == count_within(theirs, less) }
    } by {
      split_at(ours, rank, less)
    }
  }
}

// The balls from this rank on are all outside a circle that the first of them is outside.
proof fn split_at(distances: [Int], rank: Int, reach: Int) {
  require is_rising(distances) and 0 <= rank <= distances.size

  claim if rank == distances.size or reach < distances[rank] {
    count_within(distances, reach) == count_within(distances[..rank], reach)
  } else {
    count_within(distances, reach) > count_within(distances[..rank], reach)
  }
}
