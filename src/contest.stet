// A match: ends are played until one side has enough points.
import ./end { End, Turn }
import ./ground { Ground, GroundNumber }
import ./measure { Lead, points_for }
import ./pitch { Pitch, Side }
import ./rival { Level }
import ./throw { Throw }

pub const points_to_win = 7

pub type Contest {
  pub readonly ground_number: GroundNumber,
  pub readonly earlier_ends: List<End>,
  pub readonly end: End,
  // The rival of each end so far, including this one.
  pub readonly rivals: List<Level>,
}
  claim @rivals.size == @earlier_ends.size + 1
  // No end is started once a side has won.
  claim banked(@earlier_ends, :you) < 7 and banked(@earlier_ends, :rival) < 7

// The points that these ends gave a side.
spec fn banked(ends: [End], side: Side) -> Int {
  ends.sum(end => worth(measure.lead(end.pitch), side))
}

spec fn worth(lead: Lead?, side: Side) -> Int {
  match lead {
    some(Lead { side: taker, points }) if taker == side => points
    else => 0
  }
}

pub fn Contest.new(ground_number: GroundNumber, level: Level) -> Contest {
  claim result.ground_number == ground_number and result.earlier_ends.is_empty()
  claim result.end == End.new(Ground.new(ground_number, 1), :you)
  claim result.rival_of_end() == level

  Contest.on(ground_number, Ground.new(ground_number, 1), level)
}

// A match whose first end is played on this ground.
pub fn Contest.on(ground_number: GroundNumber, first: Ground, level: Level) -> Contest {
  Contest { ground_number, earlier_ends: [], end: End.new(first, :you), rivals: [level] }
}

pub fn Contest.end_number(self) -> Int { @earlier_ends.size + 1 }

// The rival that plays this end, or that played it if it's over.
pub fn Contest.rival_of_end(self) -> Level { @rivals[@earlier_ends.size] }

pub fn Contest.is_end_over(self) -> Bool { @end.thrower() is none }

// An end counts as soon as its last ball has been thrown.
pub fn Contest.score(self, side: Side) -> Int {
  claim result
    == banked(@earlier_ends, side)
      + if @end.thrower() is none { worth(measure.lead(@end.pitch), side) } else { 0 }

  if @is_end_over() { @score_with(side, @end.pitch) } else { @earlier_points(side) }
}

// The side's score if this end were to finish with the balls lying like this.
fn Contest.score_with(self, side: Side, pitch: Pitch) -> Int {
  claim result == banked(@earlier_ends, side) + worth(measure.lead(pitch), side)

  @earlier_points(side) + points_for(side, measure.lead(pitch))
}

fn Contest.earlier_points(self, side: Side) -> Int {
  @earlier_ends.sum(end => points_for(side, measure.lead(end.pitch)))
}

pub fn Contest.winner(self) -> Side? {
  // A side wins just when it has 7 points, so both can't have them.
  claim every side: Side { (result == side) == (@score(side) >= 7) }

  // The match isn't cut short in the middle of an end.
  claim if result is not none { @end.thrower() is none }

  Side.all.first_where(side => @score(side) >= points_to_win)
}

pub fn Contest.play(edit self, side: Side, throw: Throw) {
  proved require @end.allows(side, throw)
  claim @end.turns == old @end.turns + [Turn { side, throw, before: old @end.pitch }]
  claim @earlier_ends == old @earlier_ends and @ground_number == old @ground_number
  claim @rivals == old @rivals

  // Rewinding undoes the throw, and every earlier place still rewinds to what it did.
  claim @keeps_past_of(old self)

  @end.play(side, throw)
}

// Whoever took an end opens the next. After a level one, the other side opens.
pub fn Contest.start_next_end(edit self, level: Level) {
  require @is_end_over() and @winner() is none

  // No point is lost or counted twice.
  claim every side: Side { @score(side) == (old self).score(side) }

  claim @ground_number == old @ground_number and @earlier_ends.size == old @earlier_ends.size + 1
  claim @end.turns.is_empty()
    and @end.pitch == Pitch.new(Ground.new(@ground_number, @earlier_ends.size + 1))
  claim match measure.holder(old @end.pitch) {
    some(taker) => @end.opener == taker
    none => @end.opener != old @end.opener
  }

  claim @rivals == old @rivals + [level]
  claim @keeps_past_of(old self)

  lead = measure.lead(@end.pitch)
  opener = lead?.side else @end.opener.other()
  next = End.new(Ground.new(@ground_number, @end_number() + 1), opener)
  @earlier_ends.push(replace(edit @end, next))
  @rivals.push(level)
}

// A point in a match: an end, counted from 0, and how many throws it had had. A throw is known by
// the place that it was made from.
pub data Place { end: Size, throws: Size }

pub fn Contest.end_at(self, index: Size) -> read End {
  require index <= @earlier_ends.size

  if index < @earlier_ends.size { @earlier_ends[index] } else { @end }
}

pub fn Contest.has_reached(self, place: Place) -> Bool {
  place.end <= @earlier_ends.size and place.throws <= @end_at(place.end).turns.size
}

// The throw that was made from that place.
pub fn Contest.turn_at(self, place: Place) -> read Turn { @end_at(place.end).turns[place.throws] }

// Where each throw so far was made from, in order.
pub fn Contest.throw_places(self) -> List<Place> {
  var places = List<Place>()
  for end in 0..@end_number() {
    places += List.filled_by(@end_at(end).turns.size, throws => Place { end, throws })
  }

  places
}

// The match as it stood at that place.
pub fn Contest.rewound(self, place: Place) -> Contest {
  require @has_reached(place)

  // Together with `keeps_past_of`, this makes the result the very match that stood there.
  claim if place.end == @earlier_ends.size and place.throws == @end.turns.size { result == self }

  Contest {
    ground_number: @ground_number,
    earlier_ends: @earlier_ends[..place.end],
    end: @end_at(place.end).rewound(place.throws),
    rivals: @rivals[..place.end + 1],
  }
}

spec fn Contest.keeps_past_of(self, earlier: Contest) -> Bool {
  every place: Place {
    if earlier.has_reached(place) {
      @has_reached(place) and @rewound(place) == earlier.rewound(place)
    }
  }
}

// Returns the throw from which the winner always had enough on the ground to win the match, or none
// if the match isn't over.
pub fn Contest.decisive_turn(self) -> Turn? {
  // Every match that's won has one.
  claim (result is none) == (@winner() is none)

  claim if result is some(found) and @winner() is some(side) {
    any index, made in @end.turns { made == found and @is_decided_by(index, side) }
  }

  winner = try @winner()

  // Nobody has enough before the first throw, so the search finds one.
  prove measure.lead(@end.turns[0].before) is none
  prove not @has_enough(winner, 0)
  @end.turns.last_where(turn => @score_with(winner, turn.before) < points_to_win)
}

// Whether the side lacked the points to win before this throw, and had them ever after.
spec fn Contest.is_decided_by(self, index: Int, side: Side) -> Bool {
  not @has_enough(side, index)
    and every count in index + 1..=@end.turns.size { @has_enough(side, count) }
}

spec fn Contest.has_enough(self, side: Side, throw_count: Int) -> Bool {
  banked(@earlier_ends, side) + worth(measure.lead(@end.lie_after(throw_count)), side) >= 7
}
