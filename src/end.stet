// One end: each side throws its six cards, in the order that the lie of the balls dictates.
import ./grid { Square }
import ./ground { Ground }
import ./measure
import ./motion
import ./pitch { Pitch, Side }
import ./throw { Delivery, Direction, Strength, Throw }

pub const all_cards: [Strength; 6] = [4, 5, 6, 7, 8, 9]

// A throw that was made, and the pitch that it was made on.
pub data Turn { side: Side, throw: Throw, before: Pitch } where before.is_free(throw.start)

pub type End {
  pub readonly opener: Side,
  pub readonly pitch: Pitch,
  pub readonly turns: List<Turn>,
}
  // Neither side throws a card twice.
  claim every a in 0..@turns.size {
    every b in 0..a {
      @turns[a].side != @turns[b].side or @turns[a].throw.strength != @turns[b].throw.strength
    }
  }
  // The opener is the side that threw first, which matters again after a level end.
  claim if @turns.first() is some(first) { first.side == @opener }
  // The pitch has the jack, and a ball for each throw.
  claim @pitch.balls.size == @turns.size + 1
  claim every index, turn in @turns { turn.before.balls.size == index + 1 }
  // The record is true: the end began with only the jack, and each throw left the next one's pitch.
  claim (@turns.first()?.before else @pitch).balls.size == 1
  claim every index, turn in @turns {
    motion.outcome(turn.before, turn.side, turn.throw)
      == (@turns.get(index + 1)?.before else @pitch)
  }

// How the balls lay once this many throws had been made.
pub spec fn End.lie_after(self, count: Int) -> Pitch { @turns.get(count)?.before else @pitch }

pub fn End.new(ground: Ground, opener: Side) -> End {
  End { opener, pitch: Pitch.new(ground), turns: [] }
}

pub fn End.holds_card(self, side: Side, card: Strength) -> Bool {
  not @turns.any(turn => turn.side == side and turn.throw.strength == card)
}

pub fn End.cards(self, side: Side) -> List<Strength> {
  all_cards.filter(card => @holds_card(side, card))
}

pub fn End.has_balls(self, side: Side) -> Bool {
  claim result == any card in 4..=9 {
    every turn in @turns { turn.side != side or turn.throw.strength != card }
  }

  all_cards.any(card => @holds_card(side, card))
}

// Returns the side that throws next, or none if the end is over.
pub fn End.thrower(self) -> Side? {
  // The side lying farther throws next, for as long as it has balls.
  claim every side: Side {
    if measure.lies_nearer(@pitch, side.other()) and @has_balls(side) { result == side }
  }

  // That goes for a side that loses the tie-break too.
  claim every side: Side {
    if measure.lies_better(@pitch, side.other()) and @has_balls(side) { result == side }
  }

  // If every ball ties, the opener starts, and then the sides take turns.
  claim if not measure.lies_better(@pitch, :you) and not measure.lies_better(@pitch, :rival) {
    match @turns.last() {
      some(last) => if @has_balls(last.side.other()) { result != last.side }
      none => result == @opener
    }
  }

  // Nobody is asked to throw with no balls, and an end doesn't stop while someone has one.
  claim if result is some(side) { @has_balls(side) }
  claim if result is none {
    every side: Side, card: Strength { not @holds_card(side, card) }
  }

  due_if_level = if @turns.last() is some(last) { last.side.other() } else { @opener }
  due = if measure.holder(@pitch) is some(holder) { holder.other() } else { due_if_level }
  if @has_balls(due) { due } else if @has_balls(due.other()) { due.other() } else { none }
}

pub fn End.can_start_at(self, square: Square) -> Bool {
  square.is_start() and @pitch.is_free(square)
}

pub fn End.allows(self, side: Side, throw: Throw) -> Bool {
  claim result == (@thrower() == side and @is_open_to(side, throw))

  @thrower() == side and @holds_card(side, throw.strength) and @can_start_at(throw.start)
}

// The side hasn't used the card, and the start is a free square in the first two columns.
pub spec fn End.is_open_to(self, side: Side, throw: Throw) -> Bool {
  throw.start.column <= 1
    and (every ball in @pitch.balls { ball.square != throw.start })
    and every turn in @turns { turn.side != side or turn.throw.strength != throw.strength }
}

// All that a side could throw if it were its turn, with the weakest cards first. There's always a
// free start, since there are more starting squares than balls.
pub fn End.throws(self, side: Side) -> List<Throw> {
  claim every throw in result {
    @holds_card(side, throw.strength) and @can_start_at(throw.start)
  }

  // The rival is denied none of the throws that the player could make.
  claim every throw: Throw {
    if @is_open_to(side, throw) { result.has(throw) }
  }

  starts = grid.all_squares().filter(square => @can_start_at(square))
  var throws = List<Throw>()
  cards = @cards(side)
  for done, strength in cards {
    invariant every throw: Throw {
      if starts.has(throw.start) and cards[..done].has(throw.strength) { throws.has(throw) }
    }

    throws += throws_of(strength, starts)
  }

  throws
}

fn throws_of(strength: Strength, starts: [Square]) -> List<Throw> {
  claim every throw: Throw {
    result.has(throw) == (throw.strength == strength and starts.has(throw.start))
  }

  var throws = List<Throw>()
  for deliveries_done, delivery in Delivery.all {
    for directions_done, direction in Direction.all {
      // It has every direction of the earlier deliveries, and the earlier directions of this one.
      invariant every throw: Throw {
        throws.has(throw)
          == (throw.strength == strength
            and starts.has(throw.start)
            and (Int(throw.delivery) < deliveries_done
              or (Int(throw.delivery) == deliveries_done
                and Int(throw.direction) < directions_done)))
      }

      throws += starts.map(start => Throw { start, direction, strength, delivery })
    }
  }

  throws
}

pub fn End.play(edit self, side: Side, throw: Throw) {
  proved require @allows(side, throw)
  claim @turns == old @turns + [Turn { side, throw, before: old @pitch }]
  claim @pitch == motion.outcome(old @pitch, side, throw)

  // allow(slow-guard): checking that the start is free looks at no more than 12 balls.
  turn = Turn { side, throw, before: @pitch }
  @pitch = motion.outcome(@pitch, side, throw)
  @turns.push(turn)
}

// The end as it stood once this many throws had been made.
pub fn End.rewound(self, count: Size) -> End {
  proved require count <= @turns.size
  claim result.opener == @opener and result.turns == @turns[..count]
  claim result.pitch == @lie_after(count)

  End { opener: @opener, pitch: @turns.get(count)?.before else @pitch, turns: @turns[..count] }
}

// Nobody is ever left with a card and nowhere to throw it from.
pub proof fn a_start_is_free(end: End) {
  claim end.turns.size <= 12
  claim any square: Square { end.can_start_at(square) }

  // There are only twelve cards, so at most thirteen balls lie on the eighteen starting squares.
  // To count them, your cards are numbered 4 to 9 and the rival's 10 to 15, and the squares are
  // numbered down each column of 9.
  pigeonhole_in_range(end.turns, turn => 6 * Int(turn.side) + turn.throw.strength, 4, 16)

  if every square: Square { not end.can_start_at(square) } {
    prove every k in 0..18 { not end.can_start_at(Square { column: k / 9, row: k % 9 }) }
    keys = end.pitch.balls.map(ball => 9 * ball.square.column + ball.square.row)
    pigeonhole(range_list(0, 18), k => k, keys)
  }
}

// Even the novice, who only rolls straight, has a throw to make.
pub proof fn has_straight_roll(end: End, side: Side) {
  claim if end.has_balls(side) {
    any throw: Throw {
      end.is_open_to(side, throw) and throw.direction is :straight and throw.delivery is :roll
    }
  }

  a_start_is_free(end)
  prove every start: Square, strength: Strength {
    if end.can_start_at(start) and end.holds_card(side, strength) {
      end.is_open_to(side, Throw { start, direction: :straight, strength, delivery: :roll })
    }
  }
}
