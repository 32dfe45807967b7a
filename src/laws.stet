// What the balls have to do, for the claims in motion.stet. This works from coordinates and the
// rules' own numbers. It calls none of the code that it judges, so one slip can't change both.
import ./grid { Heading, Square }
import ./motion { Event, Motion, Push }
import ./pitch { Pitch }
import ./throw { Throw }

// Whether the throw's ball is on the ground where it should be, and about to roll with the rest of
// its card. A lob lands on the farthest free square that leaves it 2 or more.
pub spec fn is_launch(throw: Throw, before: Pitch, after: Motion) -> Bool {
  [push] = after.pushes else return false
  down = match throw.direction {
    :up => -1
    :straight => 0
    :down => 1
  }

  Square { column, row } = throw.start
  reach = if throw.delivery is :lob { throw.strength - 2 } else { 0 }
  flown = throw.strength - push.force
  0 <= flown <= reach
    and is_push(push, Share { ball: before.balls.size, right: 1, down, force: push.force })
    and is_at(after.pitch, push.ball, column + flown, row + flown * down)
    and (every index, ball in before.balls { after.pitch.balls.get(index) == ball })
    and every farther in flown + 1..=reach {
      not is_inside(column + farther, row + farther * down)
        or is_taken(before, column + farther, row + farther * down)
    }
}

// Whether this is what lies in the moving ball's way. Only one event ever fits.
pub spec fn is_due(event: Event, before: Motion) -> Bool {
  push = before.pushes.last() else return false
  pitch = before.pitch
  from = pitch.balls[push.ball].square
  column = from.column + push.heading.right
  row = from.row + push.heading.down
  if not is_inside(column, row) { return event is :rebounded }

  is_diagonal = column != from.column and row != from.row
  clips_along = is_diagonal and is_taken(pitch, column, from.row)
  clips_across = is_diagonal and is_taken(pitch, from.column, row)
  if clips_along and clips_across {
    event is :wedged(first, second)
      and is_at(pitch, first, column, from.row)
      and is_at(pitch, second, from.column, row)
  } else if clips_along {
    event is :glanced(other) and is_at(pitch, other, column, from.row)
  } else if clips_across {
    event is :glanced(other) and is_at(pitch, other, from.column, row)
  } else if is_taken(pitch, column, row) {
    event is :struck(other) and is_at(pitch, other, column, row)
  } else if push.force == 1 and pitch.ground.is_rough_at[column][row] {
    event is :stuck
  } else {
    event is :rolled
  }
}

// A ball that rolls goes one square along its heading. No other ball moves.
pub spec fn moves_balls(event: Event, before: Motion, after: Motion) -> Bool {
  push = before.pushes.last() else return false
  every index, ball in before.pitch.balls {
    distance = if event is :rolled and index == push.ball { 1 } else { 0 }
    column = ball.square.column + distance * push.heading.right
    row = ball.square.row + distance * push.heading.down
    is_at(after.pitch, index, column, row)
  }
}

// Where the moving ball's force goes. The last share moves first, and force that was already
// waiting its turn is left alone.
pub spec fn passes_force(event: Event, before: Motion, after: Motion) -> Bool {
  push = before.pushes.last() else return false
  Push { ball, heading, force } = push
  Heading { right, down } = heading
  from = before.pitch.balls[ball].square
  half = force / 2
  passed = match event {
    :rolled => share(ball, right, down, force - cost(before.pitch, from, heading))
    :stuck => []
    :rebounded => share(
      ball,
      if is_inside(from.column + right, from.row) { right } else { -right },
      if is_inside(from.column, from.row + down) { down } else { -down },
      force - 1,
    )
    :struck(other) => share(other, right, down, force)
    :glanced(other) if is_at(before.pitch, other, from.column + right, from.row) =>
      share(ball, 0, down, half) + share(other, right, 0, force - half)
    :glanced(other) => share(ball, right, 0, half) + share(other, 0, down, force - half)
    :wedged(first, second) => share(second, 0, down, half) + share(first, right, 0, half)
  }

  waiting = before.pushes.size - 1
  after.pushes.size == waiting + passed.size
    and after.pushes[..waiting] == before.pushes[..waiting]
    and every index, due in passed { is_push(after.pushes[waiting + index], due) }
}

// How many squares all the balls now lie from where they began, counting a diagonal step as one.
pub spec fn travel(throw: Throw, before: Pitch, after: Pitch) -> Int {
  range_list(0, before.balls.size + 1).sum(ball => travel_of(ball, throw, before, after))
}

spec fn travel_of(ball: Int, throw: Throw, before: Pitch, after: Pitch) -> Int {
  from = before.balls.get(ball)?.square else throw.start
  to = after.balls.get(ball)?.square else from
  max((to.column - from.column).abs(), (to.row - from.row).abs())
}

// If the other balls lie still, only this one adds to the travel.
proof fn one_ball_travels(ball: Int, throw: Throw, before: Pitch, was: Pitch, now: Pitch) {
  require 0 <= ball <= before.balls.size
  require every other in 0..=before.balls.size {
    other == ball or travel_of(other, throw, before, was) == travel_of(other, throw, before, now)
  }

  claim travel(throw, before, now) - travel_of(ball, throw, before, now)
    == travel(throw, before, was) - travel_of(ball, throw, before, was)

  sum_differs_at(
    range_list(0, before.balls.size + 1),
    ball,
    other => travel_of(other, throw, before, now),
    other => travel_of(other, throw, before, was),
  )
}

pub proof fn launch_pays(throw: Throw, before: Pitch, after: Motion) {
  require is_launch(throw, before, after)

  claim travel(throw, before, after.pitch) + after.force() == throw.strength

  sum_bounds(
    range_list(0, before.balls.size + 1),
    ball => travel_of(ball, throw, before, before),
    0,
    0,
  )
  one_ball_travels(before.balls.size, throw, before, before, after.pitch)
}

pub proof fn step_pays(event: Event, throw: Throw, before: Pitch, was: Motion, now: Motion) {
  require was.pitch.balls.size == before.balls.size + 1 and moves_balls(event, was, now)

  claim travel(throw, before, now.pitch) <= travel(throw, before, was.pitch) + Int(event is :rolled)

  if was.pushes.last() is some(push) {
    one_ball_travels(push.ball, throw, before, was.pitch, now.pitch)
  }
}

spec data Share { ball: Int, right: Int, down: Int, force: Int }

// A ball with no force is at rest.
spec fn share(ball: Int, right: Int, down: Int, force: Int) -> [Share] {
  if force == 0 { [] } else { [Share { ball, right, down, force }] }
}

spec fn is_push(push: Push, due: Share) -> Bool {
  Push { ball, heading, force } = push
  due == Share { ball, right: heading.right, down: heading.down, force }
}

// A smooth square costs 1, and a rough one 2.
spec fn cost(pitch: Pitch, from: Square, heading: Heading) -> Int {
  column = from.column + heading.right
  row = from.row + heading.down
  if is_inside(column, row) and pitch.ground.is_rough_at[column][row] { 2 } else { 1 }
}

spec fn is_inside(column: Int, row: Int) -> Bool { 0 <= column < 12 and 0 <= row < 9 }

spec fn is_taken(pitch: Pitch, column: Int, row: Int) -> Bool {
  any ball in pitch.balls { ball.square.column == column and ball.square.row == row }
}

spec fn is_at(pitch: Pitch, ball: Int, column: Int, row: Int) -> Bool {
  pitch.balls.get(ball) is some(found) and found.square.column == column and found.square.row == row
}
