import ./ground { Ground }
import ./moves { after_drawn_throws }
import ./sketch { at, straight }

fn play_out(take end: End, yours: Level, rivals: Level) -> End {
  while end.thrower() is some(side) {
    end.play(side, choose(end, side, if side is :you { yours } else { rivals }))
  }

  end
}

// The points by which the first level beats the second over a few ends, with each opening in turn.
fn margin(first: Level, second: Level, end_count: Int) -> Int {
  var total = 0
  for number in 1..=end_count {
    end = End.new(Ground.new(1, number), Side.all[number % 2])
    lead = measure.lead(play_out(end, first, second).pitch)
    total += points_for(:you, lead) - points_for(:rival, lead)
  }

  total
}

fn holder_after_reply(opening: Throw, level: Level) -> Side? {
  var end = End.new(Ground.smooth(at(7, 4)), :you)
  end.play(:you, opening)
  end.play(:rival, choose(end, :rival, level))
  measure.holder(end.pitch)
}

test "the rival takes the lead when one throw can" {
  expect holder_after_reply(straight(2, 7), :novice) == :rival

  // No straight roll beats a ball that's just in front of the jack.
  expect holder_after_reply(straight(4, 6), :regular) == :rival
}

test "the novice only rolls straight" {
  end = play_out(End.new(Ground.new(1, 1), :you), :novice, :novice)
  expect end.turns.all(turn => turn.throw.direction is :straight and turn.throw.delivery is :roll)
}

test "the regular never misses a throw that would hold more points" (choices: [u16; 9]) {
  end = after_drawn_throws(End.new(Ground.new(1, choices[0]), :you), choices)
  side = end.thrower() else panic("the end stopped early")
  best = end.throws(side).map(throw => points_after(end, side, throw)).max()
  expect points_after(end, side, choose(end, side, :regular)) == best
}

// What the side would hold after this throw, which is negative if the other side holds the end.
fn points_after(take end: End, side: Side, throw: Throw) -> Int {
  end.play(side, throw)
  lead = measure.lead(end.pitch) else return 0
  if lead.side == side { lead.points } else { -lead.points }
}

test "each level beats the one below" {
  set_time_limit(120s)
  expect margin(:regular, :novice, 6) >= 6
  expect margin(:champion, :regular, 2) >= 2
}
