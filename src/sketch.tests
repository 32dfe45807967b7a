// Pitches written as text, for tests. A line is a row, from the top, and what's left out is smooth.
// `Y` is your ball, `R` the rival's, `o` the jack and `#` rough gravel.
import ./grid { Square }
import ./ground { Ground }
import ./pitch { Pitch }
import ./throw { Strength, Throw }

pub fn at(column: Int, row: Int) -> Square { Square { column, row } }

// A straight roll from the first column.
pub fn straight(row: Int, strength: Strength) -> Throw {
  Throw { start: at(0, row), direction: :straight, strength, delivery: :roll }
}

// If the sketch has no jack, it's out of the way at the bottom left.
pub fn pitch_of(lines: [Str]) -> Pitch {
  var ground = Ground.smooth(marked(lines, 'o').first() else at(0, 8))
  for square in marked(lines, '#') { ground.roughen(square) }
  var pitch = Pitch.new(ground)
  for square in marked(lines, 'Y') { pitch.add(:you, square) }
  for square in marked(lines, 'R') { pitch.add(:rival, square) }
  pitch
}

fn marked(lines: [Str], mark: u8) -> List<Square> {
  grid.all_squares()
    .filter(square => lines.get(square.row) is some(line) and line.get(square.column) == mark)
}

// Writes the top rows of a pitch in the same way.
pub fn lines_of(pitch: Pitch, row_count: Size) -> List<Text> {
  List.filled_by(row_count, row => {
    List.filled_by(grid.column_count, column => mark_at(pitch, at(column, row))).join("")
  })
}

fn mark_at(pitch: Pitch, square: Square) -> Text {
  ball = pitch.ball_at(square) else return if pitch.ground.is_rough(square) { "#" } else { "." }
  match pitch.balls[ball].kind {
    :jack => "o"
    :steel(:you) => "Y"
    :steel(:rival) => "R"
  }
}

// Reads the pitch off a screen, as a player would, and writes it in the same way. A track or an
// outline reads as smooth gravel.
pub fn seen_on(screen: Str) -> List<Text> {
  lines = screen.lines().filter(line => line.starts_with("▐")).map(line => line.char_list())
  List.filled_by(grid.row_count, row => {
    List
      .filled_by(grid.column_count, column => {
        cells = lines[2 * row][1 + 4 * column..5 + 4 * column]
        mark_for(cells.map(cell => "{cell}").join(""))
      })
      .join("")
  })
}

table mark_for(upper_half: Str) -> Text {
  "▄██▄" => "Y"
  "▄▀▀▄" => "R"
  " ▄▄ " => "o"
  "░░░░" => "#"
  else   => "."
}

// Leaves just the balls of a sketch, since tracks are drawn over the rough.
pub fn without_rough(lines: [Text]) -> List<Text> { lines.map(line => line.replace("#", ".")) }
