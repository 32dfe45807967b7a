// Going over the throws of a match. Nothing here changes the match itself.
import ./adviser { Adviser }
import ./contest { Contest, Place }
import ./end { Turn }
import ./motion
import ./rival

pub type LookBack {
  pub readonly place: Place,
  // The match just after the throw that's on the screen.
  pub readonly shown: Contest,
  // Whether that's the champion's choice, in place of the player's own.
  pub readonly shows_champion: Bool = false,
  pub asks_to_take_back: Bool = false,
  // This keeps the champion's latest choice for as long as the look back is open.
  adviser: Adviser = Adviser.new(),
}
  // The throw on the screen is made from `place`, which is where taking it back returns to.
  claim @shown.earlier_ends.size == @place.end and @shown.end.turns.size == @place.throws + 1

// Returns none if the match has had no throw.
pub fn LookBack.latest(contest: Contest) -> LookBack? {
  claim if result is some(look) { look.turn() == made_from(contest, look.place) }

  place = try contest.throw_places().last()
  LookBack { place, shown: just_after(contest, place) }
}

fn LookBack.show_real_throw(edit self, contest: Contest, place: Place) {
  // The claims on LookBack and End add that the balls are where this throw left them.
  claim @place == place and @turn() == made_from(contest, place)

  @shown = just_after(contest, place)
  @place = place
  @shows_champion = false
}

spec fn made_from(contest: Contest, place: Place) -> Turn {
  contest.end_at(place.end).turns[place.throws]
}

fn just_after(contest: Contest, place: Place) -> Contest {
  contest.rewound(Place { ..place, throws: place.throws + 1 })
}

// The throw that's on the screen.
pub fn LookBack.turn(self) -> read Turn { @shown.end.turns[@place.throws] }

pub fn LookBack.change_throw(edit self, contest: Contest, by_steps: Int) {
  if contest.throw_places().get(@earlier_throws(contest) + by_steps) is some(place) {
    @show_real_throw(contest, place)
  }
}

fn LookBack.earlier_throws(self, contest: Contest) -> Size {
  contest.throw_places().find(@place) else panic("the match waits while it's looked back on")
}

// This throw and every later one, by either side.
pub fn LookBack.throws_to_take_back(self, contest: Contest) -> Int {
  contest.throw_places().size - @earlier_throws(contest)
}

// Goes to the first throw of another end, if that has had one.
pub fn LookBack.change_end(edit self, contest: Contest, by_steps: Int) {
  if contest.throw_places().first_where(place => place.end == @place.end + by_steps)
      is some(first) {
    @show_real_throw(contest, first)
  }
}

// This asks whose turn it was, since that's what lets the champion throw in the player's place.
pub fn LookBack.is_yours(self, contest: Contest) -> Bool {
  require contest.has_reached(@place)

  contest.end_at(@place.end).rewound(@place.throws).thrower() == :you
}

// Shows the champion's choice in place of the player's throw, or the player's again.
pub fn LookBack.switch_champion(edit self, contest: Contest) {
  claim @place == old @place

  // In place of a throw of the player's, it's the champion's for the end as it stood before that.
  claim if not old @shows_champion and contest.rewound(old @place).end.thrower() == :you {
    @shows_champion
      and @turn().throw == rival.choose(contest.rewound(old @place).end, :you, :champion)
  }

  if not @is_yours(contest) { return }
  if @shows_champion { return @show_real_throw(contest, @place) }

  var imagined = contest.rewound(@place)
  imagined.play(:you, @adviser.throw_for(imagined.end))
  @shown = imagined
  @shows_champion = true
}

// Whether the throw on the screen spends the card that the real one did, and leaves the balls as
// that did.
pub fn LookBack.matches_real_throw(self, contest: Contest) -> Bool {
  real = contest.turn_at(@place)
  @turn().throw.strength == real.throw.strength
    and @shown.end.pitch.lies_like(motion.outcome(real.before, real.side, real.throw))
}
