// Draws the pitch. A square is four cells wide and two tall, which looks square on a terminal.
import extra/tui { Color, Frame, Style }
import ./grid { Square, column_count, row_count }
import ./ground { Ground }
import ./film { Scene }
import ./pitch { Kind, Pitch }
import ./throw { Direction, Throw }

const square_width = 4
const square_height = 2

// The size of the picture, with its boards.
pub const width = column_count * square_width + 2
pub const height = row_count * square_height + 2

// These are from the terminal's palette of 256 colors, in which 232 to 255 are ever lighter grays.
const jack_yellow: Color = :numbered(220)
const your_blue: Color = :numbered(75)
const rival_red: Color = :numbered(203)
const board_brown: Color = :numbered(130)
const rough_tan: Color = :numbered(137)
const mark_gray: Color = :numbered(243)

// These go behind what's drawn. The starting squares are darker than the rest of the gravel.
const impact_white: Color = :numbered(255)
const rough_olive: Color = :numbered(58)
const light_gravel: Color = :numbered(238)
const dark_gravel: Color = :numbered(237)
const light_start: Color = :numbered(235)
const dark_start: Color = :numbered(234)

// What's drawn in one square, as its upper and lower row.
type Glyph = [Str; square_height]

pub table color_of(kind: Kind) -> Color {
  :jack          => jack_yellow
  :steel(:you)   => your_blue
  :steel(:rival) => rival_red
}

// The shapes differ too, for a terminal or an eye that doesn't tell the colors apart.
table shape_of(kind: Kind) -> Glyph {
  :jack          => [" ▄▄ ", " ▀▀ "]
  :steel(:you)   => ["▄██▄", "▀██▀"]
  :steel(:rival) => ["▄▀▀▄", "▀▄▄▀"]
}

pub table arrow(direction: Direction) -> Str {
  :up       => "↗"
  :straight => "→"
  :down     => "↘"
}

pub fn draw_pitch(edit frame: Frame, pitch: Pitch) {
  draw_ground(edit frame, pitch.ground)
  for ball in pitch.balls { draw_ball(edit frame, pitch.ground, ball.kind, ball.square) }
}

// Marks the square that the player would throw from. `shown` is the lie that's been drawn, which is
// the throw's outcome in a whole preview. A ball there keeps its upper half, to show whose it is.
pub fn draw_start(edit frame: Frame, pitch: Pitch, shown: Pitch, plan: Throw) {
  label = if pitch.is_free(plan.start) { "{plan.strength}{arrow(plan.direction)}" } else { "××" }
  if shown.is_free(plan.start) {
    draw_outline(edit frame, pitch.ground, plan.start, label)
  } else {
    draw_glyph(edit frame, pitch.ground, plan.start, ["", "╰{label}╯"], color_of(:steel(:you)))
  }
}

// Draws the last of these scenes, and the tracks that led to it.
pub fn draw_scenes(edit frame: Frame, scenes: [Scene]) {
  now = scenes[scenes.size - 1]
  draw_pitch(edit frame, now.pitch)
  draw_tracks(edit frame, now.pitch, scenes)
  if now.is_airborne() {
    draw_ball(edit frame, now.pitch.ground, now.ball, now.square)
  }

  draw_impact(edit frame, now)
}

// Draws a throw's path over the pitch as it lies now, as far as the first hit.
pub fn draw_path(edit frame: Frame, pitch: Pitch, scenes: [Scene]) {
  path = film.until_first_hit(scenes)
  last = path[path.size - 1]
  draw_pitch(edit frame, pitch)
  draw_tracks(edit frame, pitch, path)
  draw_outline(edit frame, pitch.ground, last.square, " {last.force}")
  draw_impact(edit frame, last)
}

// Each square that a ball has reached shows the force that it had left there.
fn draw_tracks(edit frame: Frame, pitch: Pitch, scenes: [Scene]) {
  for scene in scenes {
    if scene.is_hit() or not pitch.is_free(scene.square) { continue }
    mark = if scene.action is :flew { " ^  " } else { " {scene.force}  " }
    draw_glyph(edit frame, pitch.ground, scene.square, [mark, "    "], color_of(scene.ball))
  }
}

// Lights up the balls that a scene hits.
fn draw_impact(edit frame: Frame, scene: Scene) {
  for ball in scene.hit {
    style = Style { color: color_of(ball.kind), background: impact_white }
    put_glyph(edit frame, ball.square, shape_of(ball.kind), style)
  }
}

fn draw_outline(edit frame: Frame, ground: Ground, square: Square, label: Str) {
  draw_glyph(edit frame, ground, square, ["╭{label}╮", "╰──╯"], color_of(:steel(:you)))
}

fn draw_ground(edit frame: Frame, ground: Ground) {
  draw_boards(edit frame)
  for square in grid.all_squares() {
    if ground.is_rough(square) {
      draw_glyph(edit frame, ground, square, ["░░░░", "░░░░"], rough_tan)
    } else {
      mark = if square.is_start() { " ›  " } else { " ·  " }
      draw_glyph(edit frame, ground, square, [mark, "    "], mark_gray)
    }
  }
}

fn draw_ball(edit frame: Frame, ground: Ground, kind: Kind, square: Square) {
  draw_glyph(edit frame, ground, square, shape_of(kind), color_of(kind))
}

fn draw_boards(edit frame: Frame) {
  wood = Style { color: board_brown }
  frame.put(0, 0, "▗{"▄".repeat(width - 2)}▖", wood)
  frame.put(0, height - 1, "▝{"▀".repeat(width - 2)}▘", wood)
  for row in 1..height - 1 {
    frame.put(0, row, "▐", wood)
    frame.put(width - 1, row, "▌", wood)
  }
}

fn draw_glyph(edit frame: Frame, ground: Ground, square: Square, glyph: Glyph, color: Color) {
  put_glyph(edit frame, square, glyph, Style { color, background: gravel_color(ground, square) })
}

fn put_glyph(edit frame: Frame, square: Square, glyph: Glyph, style: Style) {
  for line, text in glyph {
    frame.put(1 + square.column * square_width, 1 + square.row * square_height + line, text, style)
  }
}

// The checkered shades make it easier to count squares.
fn gravel_color(ground: Ground, square: Square) -> Color {
  is_light = (square.column + square.row) % 2 == 0
  if ground.is_rough(square) { return rough_olive }
  if square.is_start() {
    return if is_light { light_start } else { dark_start }
  }

  if is_light { light_gravel } else { dark_gravel }
}
