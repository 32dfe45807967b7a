// The ground that an end is played on: where the gravel is rough, and where the jack is placed.
import random
import ./grid { Square, column_count, row_count }

pub const ground_count = 99
pub type GroundNumber = Int where 1 <= it <= ground_count

pub data Ground { is_rough_at: [[Bool; row_count]; column_count], jack: Square }

// The jack is in the far half, but short of where the strongest card stops, and has at least two
// squares between it and each board.
const nearest_jack_column = 6
const farthest_jack_column = 8
const top_jack_row = 2
const bottom_jack_row = 6

// A patch of rough is a short random walk. It begins with a column between it and the starting
// squares, and another between it and the far board, but may wander from there.
const patch_count = 5
const patch_length = 6
const nearest_patch_column = 3
const farthest_patch_column = 10

pub fn Ground.smooth(jack: Square) -> Ground {
  Ground { is_rough_at: [[false; row_count]; column_count], jack }
}

// Each end of a match has its own layout, which depends only on these two numbers. Changing a
// range above, or the order of the draws, would change the grounds that players know by number.
pub fn Ground.new(number: GroundNumber, end_number: Int) -> Ground {
  var rng = random.stream(number, end_number)
  jack = Square {
    column: rng.between(nearest_jack_column, farthest_jack_column),
    row: rng.between(top_jack_row, bottom_jack_row),
  }

  var ground = Ground.smooth(jack)
  for _ in 0..patch_count {
    var square = Square {
      column: rng.between(nearest_patch_column, farthest_patch_column),
      row: rng.below(row_count),
    }

    for _ in 0..patch_length {
      if not square.is_start() and square != ground.jack { ground.roughen(square) }
      (right, down) = [(1, 0), (0, 1), (-1, 0), (0, -1)][rng.below(4)]
      square = square.shifted(right, down) else square
    }
  }

  ground
}

pub fn Ground.roughen(edit self, square: Square) { @is_rough_at[square.column][square.row] = true }

pub fn Ground.is_rough(self, square: Square) -> Bool { @is_rough_at[square.column][square.row] }
