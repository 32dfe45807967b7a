// The computer's choice of throw. It sees what the player sees, and tries its throws out under the
// same rules.
import ./end { End, has_straight_roll }
import ./measure { points_for }
import ./motion
import ./pitch { Pitch, Side }
import ./throw { Throw }

pub table Level | title: Str | habit: Str {
  novice        | "Novice"   | "only rolls straight"
  regular       | "Regular"  | "makes the best of each throw"
  champion      | "Champion" | "plans the whole end"
}

// How many of each card's most promising throws the champion plays out.
const plans_per_card = 4

// A point outweighs any difference in how close the balls lie.
const point_value = 1000
const closeness_scale = 120

// A throw, where it would leave the balls, and how good that is for the thrower.
data Option { throw: Throw, outcome: Pitch, value: Int }

pub fn choose(end: End, side: Side, level: Level) -> Throw {
  proved require end.thrower() == side

  // The rival keeps to the same rules and cards as the player.
  claim end.allows(side, result)

  all = options(end, side)
  match level {
    :novice => best_throw(all.filter(option => is_straight_roll(option.throw)))
    :regular => best_throw(all)
    :champion => best_throw(shortlist(all)
      .map(option => Option { ..option, value: value_at_close(end, side, option.throw) }))
  }
}

fn options(end: End, side: Side) -> List<Option> {
  claim every option in result {
    end.holds_card(side, option.throw.strength) and end.can_start_at(option.throw.start)
  }

  claim if end.has_balls(side) {
    any option in result { is_straight_roll(option.throw) }
  }

  proof has_straight_roll(end, side)
  end.throws(side).map(throw => {
    outcome = motion.outcome(end.pitch, side, throw)
    Option { throw, value: value(outcome, side), outcome }
  })
}

fn is_straight_roll(throw: Throw) -> Bool {
  throw.direction is :straight and throw.delivery is :roll
}

// A tie goes to the earlier option.
fn best_throw(options: [Option]) -> Throw {
  // The rival always finds a throw.
  proved require not options.is_empty()

  best = options.min_by(option => -option.value) else panic("a side with a card has a throw")
  best.throw
}

// Every card gets its own options, since which one to spend matters most to a plan. Throws that
// leave the balls in the same places count as one.
fn shortlist(options: [Option]) -> List<Option> {
  claim every option in result { options.has(option) }
  claim result.is_empty() == options.is_empty()

  var chosen = List<Option>()
  for option in options.sorted_by(option => -option.value) {
    peers = chosen.filter(other => other.throw.strength == option.throw.strength)
    if peers.size < plans_per_card and not peers.any(peer => peer.outcome == option.outcome) {
      chosen.push(option)
    }
  }

  chosen
}

// What the end is worth if, after this throw, each side makes the best of every throw that it has
// left.
fn value_at_close(end: End, side: Side, throw: Throw) -> Int {
  proved require end.allows(side, throw)

  var future = copy end
  future.play(side, throw)
  while future.thrower() is some(thrower) {
    future.play(thrower, best_throw(options(future, thrower)))
  }

  value(future.pitch, side)
}

fn value(pitch: Pitch, side: Side) -> Int {
  lead = measure.lead(pitch)
  point_value * (points_for(side, lead) - points_for(side.other(), lead))
    + closeness(pitch, side)
    - closeness(pitch, side.other())
}

fn closeness(pitch: Pitch, side: Side) -> Int {
  measure.distances(pitch, side).sum(distance => closeness_scale / (1 + distance))
}
