// The squares of the pitch. Throws start at the left, and row 0 is at the top.

pub const column_count = 12
pub const row_count = 9

pub type Column = Int where 0 <= it < column_count
pub type Row = Int where 0 <= it < row_count
pub data Square { column: Column, row: Row }

// Balls are thrown from the squares in the first two columns.
pub const start_column_count = 2

pub fn Square.is_start(self) -> Bool { @column < start_column_count }

// Returns the square at this offset, or none if that's beyond the boards.
pub fn Square.shifted(self, right: Int, down: Int) -> Square? {
  Square { column: try Column.of(@column + right), row: try Row.of(@row + down) }
}

// One of the eight ways that a ball can travel.
pub data Heading { right: Unit, down: Unit } where right != 0 or down != 0
pub type Unit = Int where -1 <= it <= 1

pub fn Heading.is_diagonal(self) -> Bool { @right != 0 and @down != 0 }

pub fn Square.next(self, heading: Heading) -> Square? { @shifted(heading.right, heading.down) }

pub fn all_squares() -> List<Square> {
  claim every square: Square { result.has(square) }

  var squares = List<Square>()
  for column in 0..column_count {
    for row in 0..row_count { squares.push(Square { column, row }) }
  }

  squares
}

test "there's no square beyond a board" {
  corner = Square { column: 11, row: 0 }
  expect corner.shifted(-1, 1) == Square { column: 10, row: 1 }
  expect corner.shifted(1, 0) is none and corner.shifted(0, -1) is none
}
