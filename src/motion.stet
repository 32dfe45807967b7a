// How a throw plays out, one step at a time. Force is measured in squares of smooth gravel.
import ./grid { Heading, Square }
import ./laws
import ./pitch { Pitch, Side }
import ./throw { Throw }

const smooth_cost = 1
const rough_cost = 2
const rebound_cost = 1

// A lob flies for all of its card but this much, which it has left to roll.
const run_after_lob = 2

pub type Force = Int where 0 <= it <= 9

// Force that a ball has yet to spend.
pub data Push { ball: Size, heading: Heading, force: Force }

// What happened to the moving ball in one step.
pub type Event =
  | rolled
  | stuck  // It had too little force to enter the rough.
  | rebounded
  | struck(Size)        // It hit this ball head-on.
  | glanced(Size)       // It clipped this ball, and they share the force.
  | wedged(Size, Size)  // It clipped two balls at once, which share the force.

// A throw in progress. One ball moves at a time, and it's the one with the last push.
pub type Motion { pub readonly pitch: Pitch, pub readonly pushes: List<Push> }
  claim every push in @pushes { push.ball < @pitch.balls.size and push.force > 0 }

pub fn Motion.new(take pitch: Pitch, side: Side, throw: Throw) -> Motion {
  proved require pitch.is_free(throw.start)

  // A throw starts with no more force than its card.
  claim result.force() <= throw.strength
  claim pitch_gains_ball(old pitch, result.pitch, side)
  claim laws.is_launch(throw, old pitch, result)

  (square, flown) = touchdown(pitch, throw)
  heading = throw.direction.heading()
  push = Push { ball: pitch.balls.size, heading, force: throw.strength - flown }
  pitch.add(side, square)
  Motion { pitch, pushes: [push] }
}

// Returns where a throw meets the ground, and how many squares it has flown. If a lob's square is
// taken or beyond a board, it drops on the last free square before that.
pub fn touchdown(pitch: Pitch, throw: Throw) -> (Square, Force) {
  if throw.delivery is :lob {
    for distance in reverse 1..=throw.strength - run_after_lob {
      if throw.square_at(distance) is some(square) and pitch.is_free(square) {
        return (square, distance)
      }
    }
  }

  (throw.start, 0)
}

pub spec fn Motion.force(self) -> Int { @pushes.sum(push => push.force) }

// Every step lowers this. One that spends no force either turns a diagonal push into straight ones,
// or passes a push on to a ball that's further along its heading.
//
// So it ranks by force, then by heading and then by progress, and the numbers keep those apart.
// Progress is within 11 of 0 on a straight heading, and within 11 + 8 on a diagonal. What's added
// to the force's hundreds is therefore 9 to 31 for a straight push, and 51 to 89 for a diagonal.
pub spec fn Motion.unrest(self) -> Int {
  push = @pushes.last() else return 0
  square = @pitch.balls[push.ball].square
  progress = square.column * push.heading.right + square.row * push.heading.down
  100 * @force() + (if push.heading.is_diagonal() { 70 } else { 20 }) - progress
}

// Returns none once every ball is at rest.
pub fn Motion.step(edit self) -> Event? {
  claim (result is none) == (old @pushes).is_empty()

  // A collision never creates force, and nor does anything else.
  claim @force() <= (old self).force()

  // A ball that's hit head-on inherits all of the unused distance.
  claim if result is some(:struck(other)) {
    (old @pushes).last() is some(push) and @pushes.last() == Push { ..push, ball: other }
  }

  // A glancing hit splits the force, and loses none of it.
  claim if result is some(:glanced(_)) { @force() == (old self).force() }

  // Whatever is in the way is hit, and a ball pays for each square that it moves.
  claim if result is some(event) { laws.is_due(event, old self) }
  claim if result is some(event) { laws.moves_balls(event, old self, self) }
  claim if result is some(event) { laws.passes_force(event, old self, self) }
  claim if result is some(:rolled) { @force() < (old self).force() }

  claim if result is not none { 0 <= @unrest() < (old self).unrest() }
  claim @pitch.balls.size == old @pitch.balls.size and (old @pitch).is_kept_in(@pitch)

  push = try @pushes.pop()
  from = @pitch.balls[push.ball].square
  to = from.next(push.heading) else {
    @give(push.ball, rebound(from, push.heading), push.force - rebound_cost)
    return :rebounded
  }

  if push.heading.is_diagonal() and @clip(push, from) is some(event) { return event }

  if @pitch.ball_at(to) is some(other) {
    @give(other, push.heading, push.force)
    return :struck(other)
  }

  cost = if @pitch.ground.is_rough(to) { rough_cost } else { smooth_cost }
  if push.force < cost { return :stuck }
  @pitch.move(push.ball, to)
  @give(push.ball, push.heading, push.force - cost)
  :rolled
}

// The motion one step on. Claims use this, since they can't call a method that edits.
pub fn stepped(take motion: Motion) -> Motion {
  // This keeps the list of pushes short, which shows that the call returns.
  proved require motion.force() <= 9

  claim terminates
  claim never panics
  claim result.force() <= 9
  claim if not (old motion).pushes.is_empty() { 0 <= result.unrest() < (old motion).unrest() }

  _ = motion.step()
  motion
}

// How the balls lie after each of the steps that are left.
pub spec fn Motion.course(self) -> [Pitch] {
  require @force() <= 9
  decreases max(@unrest(), 0)

  if @pushes.is_empty() { [] } else { [stepped(self).pitch] + stepped(self).course() }
}

// A ball on a diagonal can't get past a ball in either square that its path cuts between. A
// clipped ball is driven straight away from it. Returns none if both squares are free.
fn Motion.clip(edit self, push: Push, from: Square) -> Event? {
  proved require push.ball < @pitch.balls.size and push.heading.is_diagonal()

  along = Heading { right: push.heading.right, down: 0 }
  across = Heading { right: 0, down: push.heading.down }
  match (@pitch.ball_beside(from, along), @pitch.ball_beside(from, across)) {
    (none, none) => none
    (some(other), none) => @glance(push, other, driven: along, deflected: across)
    (none, some(other)) => @glance(push, other, driven: across, deflected: along)
    (some(first), some(second)) => {
      @give(second, across, push.force / 2)
      @give(first, along, push.force / 2)
      :wedged(first, second)
    }
  }
}

// The clipped ball gets the larger half, and moves first.
fn Motion.glance(edit self, push: Push, other: Size, driven: Heading, deflected: Heading) -> Event {
  proved require push.ball < @pitch.balls.size and other < @pitch.balls.size

  kept = push.force / 2
  @give(push.ball, deflected, kept)
  @give(other, driven, push.force - kept)
  :glanced(other)
}

fn Motion.give(edit self, ball: Size, heading: Heading, force: Force) {
  proved require ball < @pitch.balls.size

  if force > 0 { @pushes.push(Push { ball, heading, force }) }
}

// A board reverses the part of the heading that runs into it.
fn rebound(from: Square, heading: Heading) -> Heading {
  Heading {
    right: if from.shifted(heading.right, 0) is none { -heading.right } else { heading.right },
    down: if from.shifted(0, heading.down) is none { -heading.down } else { heading.down },
  }
}

// Returns the pitch once the throw has come to rest.
pub fn outcome(take pitch: Pitch, side: Side, throw: Throw) -> Pitch {
  proved require pitch.is_free(throw.start)

  // Every throw comes to rest, and no ball is lost or changes sides.
  claim terminates
  claim never panics
  claim pitch_gains_ball(old pitch, result, side)

  // Whatever they hit, all the balls together never travel farther than the card.
  claim laws.travel(throw, old pitch, result) <= throw.strength

  // A film goes through the same steps.
  claim result == Motion.new(old pitch, side, throw).course().last()

  spec before = pitch
  var motion = Motion.new(pitch, side, throw)
  spec launch = motion
  proof laws.launch_pays(throw, before, motion)
  while not motion.pushes.is_empty() {
    invariant laws.travel(throw, before, motion.pitch) + motion.force() <= throw.strength

    // The list stays short, which other proofs need in order to know that this call returns.
    invariant motion.pushes.size <= motion.force() <= 9
    invariant launch.course().last() == (motion.course().last() else motion.pitch)
    decreases motion.unrest()

    spec was = motion
    if motion.step() is some(event) {
      proof laws.step_pays(event, throw, before, was, motion)
    }
  }

  motion.pitch
}

pub spec fn pitch_gains_ball(before: Pitch, after: Pitch, side: Side) -> Bool {
  before.is_kept_in(after)
    and after.balls.size == before.balls.size + 1
    and after.balls[before.balls.size].kind == :steel(side)
}
