// The balls as they lie on the ground.
import ./grid { Heading, Square, column_count, row_count }
import ./ground { Ground }

pub type Side = you | rival

pub fn Side.other(self) -> Side {
  claim result != self

  match self {
    :you => :rival
    :rival => :you
  }
}

pub type Kind = jack | steel(Side)
pub data Ball { kind: Kind, square: Square }

// A ball is known by its position in `balls`, which never changes.
pub type Pitch { pub readonly ground: Ground, pub readonly balls: List<Ball> }
  claim @balls.size > 0 and @balls[0].kind == :jack
  // No two balls are ever on the same square.
  claim every a in 0..@balls.size {
    every b in 0..a { @balls[a].square != @balls[b].square }
  }
  // So the list stays short, which proofs need in order to know that a throw returns.
  claim @balls.size <= column_count * row_count

pub fn Pitch.new(ground: Ground) -> Pitch {
  Pitch { ground, balls: [Ball { kind: :jack, square: ground.jack }] }
}

pub fn Pitch.jack(self) -> Square { @balls[0].square }

pub fn Pitch.ball_at(self, square: Square) -> Size? {
  @balls.find_where(ball => ball.square == square)
}

pub fn Pitch.ball_beside(self, square: Square, heading: Heading) -> Size? {
  @ball_at(try square.next(heading))
}

pub fn Pitch.is_free(self, square: Square) -> Bool { @balls.all(ball => ball.square != square) }

// A side's balls are all alike, so this ignores which of them lies where.
pub fn Pitch.lies_like(self, other: Pitch) -> Bool {
  @balls.size == other.balls.size and @balls.all(ball => other.balls.has(ball))
}

pub fn Pitch.add(edit self, side: Side, square: Square) {
  proved require @is_free(square)

  @balls.push(Ball { kind: :steel(side), square })
  proof pigeonhole_in_range(
    @balls,
    ball => ball.square.column * row_count + ball.square.row,
    0,
    column_count * row_count,
  )
}

pub fn Pitch.move(edit self, ball: Size, square: Square) {
  proved require ball < @balls.size and @is_free(square)

  @balls[ball].square = square
}

// Whether `later` has the ground and all the balls of this pitch, wherever they've gone.
pub spec fn Pitch.is_kept_in(self, later: Pitch) -> Bool {
  later.ground == @ground
    and later.balls.size >= @balls.size
    and every ball in 0..@balls.size { later.balls[ball].kind == @balls[ball].kind }
}
