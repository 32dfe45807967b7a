// The ground that an end is played on: where the gravel is rough, and where the jack is placed.
import random
import ./grid { Square, column_count, row_count }

pub const ground_count = 99
pub type GroundNumber = Int where 1 <= it <= ground_count

pub data Ground { is_rough_at: [[Bool; row_count]; column_count], jack: Square }

const patch_count = 5
const patch_length = 6

pub fn Ground.smooth(jack: Square) -> Ground {
  Ground { is_rough_at: [[false; row_count]; column_count], jack }
}

// Each end of a match has its own layout, which depends only on these two numbers.
pub fn Ground.new(number: GroundNumber, end_number: Int) -> Ground {
  var rng = random.stream(number, end_number)
  var ground = Ground.smooth(Square { column: rng.between(6, 8), row: rng.between(2, 6) })
  for _ in 0..patch_count {
    var square = Square { column: rng.between(3, 10), row: rng.below(row_count) }
    for _ in 0..patch_length {
      if not square.is_start() and square != ground.jack { ground.roughen(square) }
      (right, down) = [(1, 0), (0, 1), (-1, 0), (0, -1)][rng.below(4)]
      square = square.shifted(right, down) else square
    }
  }

  ground
}

pub fn Ground.roughen(edit self, square: Square) { @is_rough_at[square.column][square.row] = true }

pub fn Ground.is_rough(self, square: Square) -> Bool { @is_rough_at[square.column][square.row] }
