import ./end { Turn }
import ./ground { GroundNumber }
import ./pitch { Ball, Side }
import ./sketch { lines_of, pitch_of, seen_on, straight }

fn frame_of(scenes: [Scene]) -> Frame {
  var frame = Frame.new((width, height))
  draw_scenes(edit frame, scenes)
  frame
}

test "every ball and rough square is drawn where it lies" (
  number: GroundNumber,
  balls: List<(Side, Square)>,
) {
  var pitch = Pitch.new(Ground.new(number, 1)), frame = Frame.new((width, height))
  for (side, square) in balls {
    if pitch.is_free(square) { pitch.add(side, square) }
  }

  draw_pitch(edit frame, pitch)
  expect seen_on(frame.text()) == lines_of(pitch, 9)
}

test "the jack and the two sides have three colors" {
  kinds: List<Kind> = [:jack, :steel(:you), :steel(:rival)]
  expect Set.of(kinds.map(kind => "{color_of(kind)}")).size == 3
}

test "a lob is drawn in the air, over any ball, and then on the ground" {
  throw = Throw { ..straight(0, 5), delivery: :lob }
  scenes = film.scenes(Turn { side: :rival, throw, before: pitch_of([".Y...o"]) })
  shown = List.filled_by(scenes.size, at => seen_on(frame_of(scenes[..at + 1]).text())[0])
  expect shown == [
    "RY...o......",
    ".R...o......",
    ".YR..o......",
    ".Y.R.o......",
    ".Y..Ro......",
    ".Y..Ro......",
    ".Y..R.o.....",
  ]
}

// The upper and lower halves of the balls that are lit up.
fn lit(frame: Frame) -> List<Text> {
  frame.runs()
    .flat_map(runs => runs.filter(run => run.style.background == :numbered(255)))
    .map(run => run.text)
}

test "a ball lights up as it's hit, in a film and in a preview" {
  before = pitch_of(["..R..o"])
  scenes = film.scenes(Turn { side: :you, throw: straight(0, 4), before })
  expect lit(frame_of(scenes[..2])).is_empty()
  expect lit(frame_of(scenes[..3])) == ["▄▀▀▄", "▀▄▄▀"]

  var preview = Frame.new((width, height))
  draw_path(edit preview, before, scenes)
  expect lit(preview) == ["▄▀▀▄", "▀▄▄▀"]
}
