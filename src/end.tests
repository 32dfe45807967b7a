import ./moves { after_drawn_throws }
import ./sketch { at, straight }

fn new_end(opener: Side) -> End { End.new(Ground.smooth(at(7, 4)), opener) }

test "the opener throws first, and then the side that lies farther" {
  var end = new_end(:you)
  expect end.thrower() == :you
  end.play(:you, straight(2, 7))
  expect end.thrower() == :rival
  end.play(:rival, straight(8, 7))
  expect end.thrower() == :rival
  end.play(:rival, straight(4, 6))
  expect end.thrower() == :you
}

test "when the sides lie level, the one that didn't just throw goes next" {
  var end = new_end(:rival)
  end.play(:rival, straight(3, 7))
  end.play(:you, straight(5, 7))
  expect measure.holder(end.pitch) is none and end.thrower() == :rival
}

test "when the farther side runs out, the nearer one throws the rest" {
  var end = new_end(:you)
  end.play(:you, straight(4, 6))
  for card in reverse all_cards { end.play(:rival, straight(0, card)) }
  for card in [9, 8, 7, 5, 4] {
    expect end.thrower() == :you
    end.play(:you, straight(8, card))
  }

  expect end.thrower() is none
}

test "a throw needs the turn, an unused card and a free starting square" {
  var end = new_end(:you)
  expect not end.allows(:rival, straight(0, 5))
  expect not end.allows(:you, Throw { ..straight(0, 5), start: at(2, 0) })

  end = End.new(Ground.smooth(at(1, 0)), :you)
  expect not end.allows(:you, Throw { ..straight(0, 5), start: at(1, 0) })
  end.play(:you, straight(8, 5))
  end.play(:rival, straight(1, 4))
  expect not end.allows(:you, straight(7, 5)) and end.allows(:you, straight(7, 6))
  expect end.cards(:you) == [4, 6, 7, 8, 9] and end.cards(:rival) == [5, 6, 7, 8, 9]
}

test "an end has twelve throws, whichever are chosen" (choices: [u16; 12], opener: Side) {
  end = after_drawn_throws(End.new(Ground.new(1, choices[0]), opener), choices)
  for count, turn in end.turns {
    then = end.rewound(count)

    // Each card has at least 6 free starts, 3 directions and 2 deliveries.
    expect then.throws(turn.side).size >= 6 * 3 * 2 * then.cards(turn.side).size
  }

  expect end.thrower() is none and end.turns.count(turn => turn.side == :you) == 6
}
