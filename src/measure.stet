// Who lies nearer to the jack, and what that's worth.
import ./grid { Square }
import ./pitch { Ball, Pitch, Side }

pub data Lead { side: Side, points: Int }

pub fn squared_distance(a: Square, b: Square) -> Int {
  right = a.column - b.column
  down = a.row - b.row
  right * right + down * down
}

// The squared distances from the jack to a side's balls, nearest first.
pub fn distances(pitch: Pitch, side: Side) -> List<Int> {
  claim every ball in pitch.balls {
    if ball.kind == :steel(side) { result.size > 0 and result[0] <= gap(pitch, ball) }
  }

  claim if result.size > 0 {
    any ball in pitch.balls { ball.kind == :steel(side) and result[0] == gap(pitch, ball) }
  }

  pitch.balls
    .filter(ball => ball.kind == :steel(side))
    .map(ball => squared_distance(ball.square, pitch.jack()))
    .sorted()
}

// Returns the side that would win the end if it stopped now, or none if they're level. It scores a
// point for each ball that beats all of the other side's, or one point if it took a tie-break.
pub fn lead(pitch: Pitch) -> Lead? {
  // The nearer ball wins.
  claim every side: Side {
    if lies_nearer(pitch, side) { result is some(found) and found.side == side }
  }

  claim if result is some(found) { found.points == max(winning_balls(pitch, found.side), 1) }

  side = try holder(pitch)
  best_opposed = distances(pitch, side.other()).first()
  points = pitch.balls.count(
    ball => ball.kind == :steel(side) and match best_opposed {
      some(best) => squared_distance(ball.square, pitch.jack()) < best
      none => true
    }
  )
  Lead { side, points: max(points, 1) }
}

pub fn points_for(side: Side, lead: Lead?) -> Int {
  if lead is some(found) and found.side == side { found.points } else { 0 }
}

pub fn holder(pitch: Pitch) -> Side? {
  claim if lies_nearer(pitch, :you) { result == :you }
  claim if lies_nearer(pitch, :rival) { result == :rival }

  nearer_side(distances(pitch, :you), distances(pitch, :rival))
}

// The nearest balls decide. If they tie, the next nearest do, and any ball beats no ball.
fn nearer_side(yours: [Int], rivals: [Int]) -> Side? {
  for rank in 0..min(yours.size, rivals.size) {
    if yours[rank] < rivals[rank] { return :you }
    if rivals[rank] < yours[rank] { return :rival }
  }

  if yours.size > rivals.size { :you } else if rivals.size > yours.size { :rival } else { none }
}

// Whether the side has a ball that's strictly nearer than each of the other side's.
pub spec fn lies_nearer(pitch: Pitch, side: Side) -> Bool {
  any ball in pitch.balls { ball.kind == :steel(side) and beats_other_side(pitch, ball) }
}

spec fn winning_balls(pitch: Pitch, side: Side) -> Int {
  pitch.balls.count(ball => ball.kind == :steel(side) and beats_other_side(pitch, ball))
}

spec fn beats_other_side(pitch: Pitch, ball: Ball) -> Bool {
  every other in pitch.balls {
    if other.kind != :jack and other.kind != ball.kind { gap(pitch, ball) < gap(pitch, other) }
  }
}

spec fn gap(pitch: Pitch, ball: Ball) -> Int {
  jack = pitch.balls[0].square
  (ball.square.column - jack.column) * (ball.square.column - jack.column)
    + (ball.square.row - jack.row) * (ball.square.row - jack.row)
}
