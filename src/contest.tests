import random
import ./motion
import ./moves { roll_the_rest, throw_away_the_rest }
import ./sketch { at, straight }

// A match on smooth gravel in which you have these points already, and open the end.
fn contest_at(points: Int) -> Contest {
  end = End.new(Ground.smooth(at(7, 4)), :you)
  Contest { ground_number: 1, earlier_ends: [end_worth(points)], end, rivals: [:regular, :regular] }
}

// A finished end in which this many of your balls lie near the jack, and the rest by the boards.
fn end_worth(points: Int) -> End {
  var contest = Contest.on(1, Ground.smooth(at(7, 4)), :regular)
  roll_the_rest(edit contest, (side, card) => {
    if side is :rival { 8 } else if card > 9 - points { 3 } else { 0 }
  })

  expect measure.lead(contest.end.pitch) == Lead { side: :you, points }
  contest.end
}

test "an end counts once it's over, and its winner opens the next on new gravel" {
  var contest = contest_at(2)
  contest.play(:you, straight(0, 9))
  contest.play(:rival, straight(4, 6))
  expect contest.score(:rival) == 0
  throw_away_the_rest(edit contest)
  expect contest.score(:you) == 2 and contest.score(:rival) == 1
  expect contest.winner() is none and contest.decisive_turn() is none

  contest.start_next_end(:regular)
  expect contest.score(:you) == 2 and contest.score(:rival) == 1
  expect contest.end == End.new(Ground.new(1, 3), :rival)
}

test "a level end scores nothing, and the other side opens the next" {
  var contest = contest_at(2)
  throw_away_the_rest(edit contest)
  expect contest.score(:you) == 2 and contest.score(:rival) == 0
  contest.start_next_end(:regular)
  expect contest.end.opener == :rival
}

test "each end keeps the rival that it was started with" {
  var contest = contest_at(2)
  throw_away_the_rest(edit contest)
  contest.start_next_end(:champion)
  expect contest.rival_of_end() == :champion
  expect contest.rewound(Place { end: 1, throws: 12 }).rival_of_end() == :regular
}

test "every end is laid out for the ground that was chosen" (number: GroundNumber) {
  var contest = Contest.new(number, :regular)
  for end_number in 1..=4 {
    expect contest.end.pitch == Pitch.new(Ground.new(number, end_number))
    throw_away_the_rest(edit contest)
    if contest.winner() is not none { break }
    contest.start_next_end(:regular)
  }
}

test "the decisive throw takes the lead for good, and needn't be the last" {
  var contest = contest_at(6)
  contest.play(:you, straight(2, 7))
  contest.play(:rival, straight(5, 6))
  contest.play(:you, straight(4, 6))
  throw_away_the_rest(edit contest)
  expect contest.winner() == :you and contest.decisive_turn() == contest.end.turns[2]
}

test "if one point isn't enough, the decisive throw is the one that adds the second" {
  var contest = contest_at(5)
  contest.play(:you, straight(4, 6))
  for card in reverse end.all_cards { contest.play(:rival, straight(8, card)) }
  contest.play(:you, straight(0, 9))
  contest.play(:you, straight(3, 7))
  throw_away_the_rest(edit contest)
  expect contest.score(:you) == 7 and contest.decisive_turn()?.throw == straight(3, 7)
}

test "a match of any throws has one winner, and a throw that decided it" (seed: u32) {
  var contest = Contest.new(1, :regular), rng = random.new(seed)
  loop {
    while contest.end.thrower() is some(side) {
      contest.play(side, rng.choice(contest.end.throws(side)) else panic("there's no throw"))
    }

    if contest.winner() is not none { break }
    contest.start_next_end(:regular)
  }

  winner = contest.winner() else panic("there's no winner")
  turn = contest.decisive_turn() else panic("there's no decisive throw")
  expect contest.score(winner) >= 7 and contest.score(winner.other()) < 7
  expect measure.holder(motion.outcome(turn.before, turn.side, turn.throw)) == winner
}

test "a match can be rewound to just how it stood at any point" (seed: u32) {
  var contest = Contest.new(1, :regular)
  var rng = random.new(seed)
  var snapshots: List<Contest> = [contest]
  while contest.winner() is none {
    if contest.end.thrower() is some(side) {
      contest.play(side, rng.choice(contest.end.throws(side)) else panic("there's no throw"))
    } else {
      contest.start_next_end(Level.all[rng.below(Level.all.size)])
    }

    snapshots.push(contest)
  }

  for then in snapshots {
    expect contest.rewound(Place { end: then.end_number() - 1, throws: then.end.turns.size })
      == then
  }
}
