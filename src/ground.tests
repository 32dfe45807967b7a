test "every ground has rough, but not under the jack or on a starting square" {
  for number in 1..=99 {
    for end_number in 1..=5 {
      ground = Ground.new(number, end_number)
      rough = grid.all_squares().filter(square => ground.is_rough(square))
      expect 5 <= rough.size <= 30
      expect not rough.has(ground.jack) and not rough.any(square => square.is_start())
    }
  }
}

test "a layout depends on the ground and the end, and on nothing else" {
  expect Ground.new(1, 1) == Ground.new(1, 1)
  expect Ground.new(1, 1) != Ground.new(2, 1) and Ground.new(1, 1) != Ground.new(1, 2)
}
