import ./ground { Ground }
import ./sketch
import ./throw { Direction, Strength }

// Your ball starts in the first column.
fn roll(row: Int, direction: Direction, strength: Strength) -> Throw {
  Throw { start: sketch.at(0, row), direction, strength, delivery: :roll }
}

fn lob(row: Int, direction: Direction, strength: Strength) -> Throw {
  Throw { ..roll(row, direction, strength), delivery: :lob }
}

fn after(throw: Throw, lines: [Str]) -> List<Text> {
  sketch.lines_of(outcome(sketch.pitch_of(lines), :you, throw), lines.size)
}

test "a ball crosses as many smooth squares as its card says" {
  expect after(roll(0, :straight, 4), ["............"]) == ["....Y......."]
  expect after(roll(0, :straight, 9), ["............"]) == [".........Y.."]
}

test "rough costs two, and a ball with only one left stops short of it" {
  expect after(roll(0, :straight, 7), ["..##........"]) == ["..##.Y......"]
  expect after(roll(0, :straight, 5), ["....#......."]) == ["....Y......."]
  expect after(roll(0, :straight, 4), ["....#......."]) == ["...Y#......."]
}

test "a struck ball inherits the unused distance" {
  expect after(roll(0, :straight, 7), [".....R......"]) == ["....Y...R..."]
  expect after(roll(0, :straight, 7), [".....o#....."]) == ["....Y.#o...."]
}

test "a ball that runs out beside another doesn't move it" {
  expect after(roll(0, :straight, 4), [".....R......"]) == ["....YR......"]
}

test "force passes through a cluster to its last ball" {
  expect after(roll(0, :straight, 6), ["....RoY....."]) == ["...YRo...Y.."]
  expect after(roll(0, :straight, 7), ["...R..o....."]) == ["..Y..R...o.."]
}

test "a rebound costs one" {
  expect after(roll(1, :up, 4), ["", "", ""]) == ["............", "............", "...Y........"]
  expect after(roll(0, :straight, 9), [".....R...R.."]) == ["....Y...R..R"]
}

test "force comes back through a cluster that touches the far board" {
  expect after(roll(0, :straight, 9), [".......RRRRo"]) == ["....Y..RRRRo"]
}

test "a row that's full from board to board soaks up the force" {
  expect after(roll(0, :straight, 9), [".RRRRRRYYYYo"]) == ["YRRRRRRYYYYo"]
}

test "a glancing hit splits the force, and the clipped ball gets the larger half" {
  before = [
    "............",
    "..R.........",
    "............",
    "............",
  ]
  expect after(roll(0, :down, 6), before) == [
    "............",
    ".....R......",
    "............",
    ".Y..........",
  ]
}

test "a ball that's clipped from above is driven across the pitch" {
  before = [
    "............",
    "............",
    ".R..........",
    "............",
    "............",
  ]
  expect after(roll(0, :down, 5), before) == [
    "............",
    "...Y........",
    "............",
    "............",
    ".R..........",
  ]
}

test "a ball that's wedged between two stops, and an odd unit of force is lost" {
  before = [
    "............",
    "..R.........",
    ".o..........",
    "............",
    "............",
  ]
  expect after(roll(0, :down, 6), before) == [
    "............",
    ".Y..R.......",
    "............",
    "............",
    ".o..........",
  ]
}

test "of two balls that are clipped at once, the one that's driven along the pitch moves first" {
  // Both forces rebound to the wedged ball. The one from the far board comes first and knocks it
  // aside, so the jack rolls into the square that it left. In the other order, the jack would stay
  // put and knock it down a row.
  before = [
    "......o.....",
    ".......RRRRR",
    "............",
  ]
  expect after(Throw { ..roll(6, :up, 9), start: sketch.at(1, 6) }, before) == [
    "............",
    ".....YoRRRRR",
    "............",
  ]
}

test "a ball on a diagonal can also be hit head-on" {
  before = [
    "............",
    "............",
    "............",
    "...R........",
    "............",
    "............",
  ]
  expect after(roll(0, :down, 4), before) == [
    "............",
    "............",
    "..Y.........",
    "............",
    "............",
    ".....R......",
  ]
}

test "a ball that rolls straight passes its neighbors" {
  before = [
    "..R.........",
    "............",
    "..o.........",
  ]
  expect after(roll(1, :straight, 5), before) == [
    "..R.........",
    ".....Y......",
    "..o.........",
  ]
}

test "a lob clears balls and rough, and rolls its last two" {
  expect after(lob(0, :straight, 8), ["..R.###....."]) == ["..R.###.Y..."]
  expect after(lob(0, :straight, 8), [".......#...."]) == [".......Y...."]
  expect after(lob(0, :straight, 8), ["...R...o...."]) == ["...R..Y..o.."]
}

test "a lob drops short of a square that's taken, and keeps the unused distance" {
  expect after(lob(0, :straight, 8), ["......R....."]) == [".....Y...R.."]
  expect after(lob(0, :straight, 8), [".....RR....."]) == ["....YR....R."]
  expect after(lob(0, :straight, 4), [".RR........."]) == ["YR....R....."]
}

test "a lob drops at a board, and rebounds along the ground" {
  expect after(lob(2, :up, 5), ["", ".R", ""]) == ["............", ".R..........", "....Y......."]
}

// Balls and rough in the middle of the pitch, where they're likely to be hit.
data Crowd { balls: List<Middle>, rough: List<Middle> }
type Middle = Square where 2 <= it.column <= 7

fn Crowd.pitch(self, flip: fn(Square) -> Square) -> Pitch {
  var ground = Ground.smooth(flip(sketch.at(8, 3)))
  for square in @rough { ground.roughen(flip(square)) }
  var pitch = Pitch.new(ground)
  for square in @balls {
    if pitch.is_free(flip(square)) { pitch.add(:rival, flip(square)) }
  }

  pitch
}

fn mirrored(square: Square) -> Square { sketch.at(square.column, 8 - square.row) }

test "the top of the pitch plays like the bottom" (crowd: Crowd) {
  pitch = crowd.pitch(square => square)
  flipped = crowd.pitch(square => mirrored(square))
  for throw in throws_from_first_column() {
    direction = Direction.all[2 - Int(throw.direction)]
    reflection = Throw { ..throw, start: mirrored(throw.start), direction }
    expect outcome(pitch, :you, throw).balls.map(ball => mirrored(ball.square))
      == outcome(flipped, :you, reflection).balls.map(ball => ball.square)
  }
}

test "all the balls together never travel farther than the card" (crowd: Crowd) {
  pitch = crowd.pitch(square => square)
  for throw in throws_from_first_column() {
    starts = pitch.balls.map(ball => ball.square) + [throw.start]
    var travel = 0
    for index, ball in outcome(pitch, :you, throw).balls {
      from = starts[index]
      travel += max((ball.square.column - from.column).abs(), (ball.square.row - from.row).abs())
    }

    expect travel <= throw.strength
  }
}

fn throws_from_first_column() -> List<Throw> {
  var throws = List<Throw>()
  for row in 0..9 {
    for direction in Direction.all {
      for strength in [4, 7, 9] {
        throws += [roll(row, direction, strength), lob(row, direction, strength)]
      }
    }
  }

  throws
}
