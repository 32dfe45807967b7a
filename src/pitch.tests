import ./sketch { at, pitch_of }

test "balls lie alike if a side's have changed places, but not if the sides' have" {
  var swapped = pitch_of(["...Ro"])
  swapped.add(:you, at(2, 0))
  swapped.add(:you, at(1, 0))
  expect swapped.lies_like(pitch_of([".YYRo"]))
  for other in [".YRYo", ".YYR.o", "Y.YRo", "YYYRo"] {
    expect not swapped.lies_like(pitch_of([other]))
  }
}
