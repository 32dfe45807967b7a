// The state of the interface, and what the player can do to it.
import ./adviser { Adviser }
import ./contest { Contest }
import ./end { Turn }
import ./film { Playback, Scene }
import ./ground { GroundNumber }
import ./look_back { LookBack }
import ./pitch { Side }
import ./replay { Replay }
import ./rival { Level }
import ./setup { Setup, first_plan }
import ./throw { Strength, Throw }

pub type Stage =
  // The player is choosing a rival and a ground.
  | choosing
  // Someone has to throw, or the end is over.
  | at_rest
  // The match as it will be is kept aside, so that the score doesn't give the throw away.
  | throwing(Playback, Contest)
  // The match is over, and its decisive throw is being shown again.
  | replaying(Replay)
  // An earlier throw is on the screen, and the stage that was there waits.
  | looking_back(LookBack, Stage)

pub data App {
  // These last for the whole run. The chosen rival plays the next end to start, `shows_outcome` has
  // the preview go on past the first hit, and the last two hide the stage while it waits.
  chosen_rival: Level = :regular,
  shows_outcome: Bool = false,
  shows_rules: Bool = false,
  asks_to_quit: Bool = false,

  // These last for a match, and `lay_out_match` replaces them.
  contest: Contest,
  help: Help = Help {},

  // This lasts for a turn, and `begin_turn` replaces it.
  setup: Setup = Setup { plan: first_plan },

  // What lasts for just one stage is inside it.
  stage: Stage = :choosing,
}

// The help that the player has had in a match.
pub data Help {
  hint_count: Int = 0,
  retry_count: Int = 0,
  // This outlasts the turn, so that a hint is still quick after its throw is taken back. The look
  // back has its own, which keeps it from making this one forget.
  adviser: Adviser = Adviser.new(),
}

pub fn App.new() -> App { App { contest: Contest.new(1, :regular) } }

pub fn App.change_rival(edit self, by_steps: Int) {
  @chosen_rival = Level.all[(Int(@chosen_rival) + by_steps).floor_mod(Level.all.size)]
}

// The grounds go round, from the last to the first.
pub fn App.change_ground(edit self, by_steps: Int) {
  number = (@contest.ground_number - 1 + by_steps).floor_mod(ground.ground_count) + 1
  @lay_out_match(number)
}

// The menu has a match too, which hasn't started, so that it can show the ground.
fn App.lay_out_match(edit self, ground_number: GroundNumber) {
  @contest = Contest.new(ground_number, @chosen_rival)
  @help = Help {}
}

pub fn App.start_match(edit self) {
  claim @contest.rival_of_end() == old @chosen_rival
    and @contest.ground_number == old @contest.ground_number

  @lay_out_match(@contest.ground_number)
  @begin_turn(first_plan)
}

// Every turn begins here, so none is left with the last one's hint. So does the wait after an end.
fn App.begin_turn(edit self, plan: Throw) {
  @setup = Setup { plan }
  @stage = :at_rest
}

// Whether quitting would lose a match. The last throw doesn't count until it has come to rest.
pub fn App.is_match_under_way(self) -> Bool {
  @stage is not :choosing and @contest.winner() is none
}

// The next ground is offered, since the same one could be won by repeating the same keys.
pub fn App.return_to_menu(edit self) {
  claim @chosen_rival == old @chosen_rival

  @change_ground(1)
  @stage = :choosing
}

pub fn App.is_turn_of(self, side: Side) -> Bool {
  @stage is :at_rest and @contest.end.thrower() == side
}

// Whether the game is waiting for the player to start the next end.
pub fn App.is_between_ends(self) -> Bool {
  @stage is :at_rest and @contest.is_end_over() and @contest.winner() is none
}

pub fn App.pick_card(edit self, card: Strength) {
  if @contest.end.holds_card(:you, card) { @setup.pick_card(card) }
}

pub fn App.give_hint(edit self) {
  // A hint is always a throw that the player may make, and it isn't thrown.
  claim if (old self).is_turn_of(:you) {
    @contest.end.allows(:you, @setup.plan)
      and @setup.plan == rival.choose(@contest.end, :you, :champion)
  }

  claim @contest == old @contest and @stage == old @stage

  if not @is_turn_of(:you) { return }
  if @setup.hint is :unasked { @help.hint_count += 1 }
  @setup = Setup { plan: @help.adviser.throw_for(@contest.end), hint: :showing }
}

// What the planned throw would do, or none if it can't be made now.
pub fn App.preview(self) -> List<Scene>? {
  claim (result is not none) == (@stage is :at_rest and @contest.end.allows(:you, @setup.plan))

  if not (@is_turn_of(:you) and @contest.end.allows(:you, @setup.plan)) { return none }
  film.scenes(Turn { side: :you, throw: @setup.plan, before: @contest.end.pitch })
}

// Nothing happens if a ball is on the starting square, which the screen says.
pub fn App.throw_as_planned(edit self) {
  // The throw is shown just as its preview was, and leaves the balls where that ended.
  claim if (old self).preview() is some(shown) {
    @stage is :throwing(playback, next)
      and playback.scenes == shown
      and next.end.pitch == shown.last()?.pitch
  }

  if @contest.end.allows(:you, @setup.plan) { @begin_throw(:you, @setup.plan) }
}

pub fn App.let_rival_throw(edit self) {
  // The rival plays at this end's level, and its throw is shown as it's made.
  claim if old @contest.end.thrower() == :rival {
    @stage is :throwing(playback, next)
      and next.end.turns.last() is some(turn)
      and turn.throw == rival.choose(old @contest.end, :rival, (old @contest).rival_of_end())
      and playback.scenes == film.scenes(turn)
      and next.rivals == old @contest.rivals
  }

  if @contest.end.thrower() == :rival {
    @begin_throw(:rival, rival.choose(@contest.end, :rival, @contest.rival_of_end()))
  }
}

fn App.begin_throw(edit self, side: Side, throw: Throw) {
  proved require @contest.end.allows(side, throw)

  // allow(slow-guard): checking that the start is free looks at no more than 12 balls.
  turn = Turn { side, throw, before: @contest.end.pitch }
  playback = Playback.new(turn)
  var next = @contest
  next.play(side, throw)
  @stage = :throwing(playback, next)
}

pub fn App.advance_throw(edit self) {
  // Watching a throw comes to the same as skipping it.
  claim if old @stage is :throwing(was, next) {
    if was.is_finished() {
      @stage is :at_rest and @contest == next
    } else {
      @stage is :throwing(now, still_next)
        and still_next == next
        and now.scenes == was.scenes
        and now.position == was.position + 1
    }
  }

  if edit @stage is :throwing(playback, _) and not playback.is_finished() {
    playback.advance()
  } else {
    @finish_throw()
  }
}

pub fn App.finish_throw(edit self) {
  claim old @stage is :throwing(_, due) and @contest == due and @stage is :at_rest

  :throwing(_, next) = replace(edit @stage, :at_rest) else panic("no throw is under way")
  @contest = next
  @begin_turn(@setup.plan_with_nearest(@contest.end.cards(:you)))
}

pub fn App.start_replay(edit self) {
  // The replay is the film of the decisive throw, and ends as that throw really left the balls.
  claim @stage is :replaying(replay)
    and replay.turn == @contest.decisive_turn()
    and replay.playback.scenes == film.scenes(replay.turn)
    and replay.playback.position == 0
  claim @stage is :replaying(replay) and every index, made in @contest.end.turns {
    if made == replay.turn {
      replay.playback.scenes.last()?.pitch == @contest.end.lie_after(index + 1)
    }
  }

  turn = @contest.decisive_turn() else panic("a match that's been won has a decisive throw")
  @stage = :replaying(Replay.new(turn))
}

pub fn App.advance_replay(edit self) {
  if edit @stage is :replaying(replay) { replay.advance() }
}

// The film that's on the screen, if there is one.
pub fn App.playback(self) -> read Playback? {
  match @stage {
    :throwing(playback, _) => playback
    :replaying(replay) => replay.playback
    :choosing | :at_rest | :looking_back(_, _) => none
  }
}

pub fn App.start_next_end(edit self) {
  // The chosen rival plays the new end and stays chosen, and the earlier ends keep theirs.
  claim @contest.rival_of_end() == old @chosen_rival and @chosen_rival == old @chosen_rival
  claim @contest.rivals == old @contest.rivals + [@chosen_rival]

  // allow(slow-guard): it checks once in each end that the end is over, and that nobody has won.
  @contest.start_next_end(@chosen_rival)
  @begin_turn(first_plan)
}

// The match whose end, scores and cards are on the screen.
pub fn App.contest_shown(self) -> read Contest {
  if @stage is :looking_back(look, _) { look.shown } else { @contest }
}

// The rival that's been chosen for the next end, or else the one whose end is on the screen.
pub fn App.rival_shown(self) -> Level {
  if @is_between_ends() { @chosen_rival } else { @contest_shown().rival_of_end() }
}

pub fn App.can_look_back(self) -> Bool {
  is_calm = match @stage {
    :at_rest => not @is_turn_of(:rival)
    :replaying(_) => true
    :choosing | :throwing(_, _) | :looking_back(_, _) => false
  }

  is_calm and not @contest.throw_places().is_empty()
}

// All of the state but the look back itself, with the stage that waits behind it.
pub spec fn App.without_look_back(self) -> App {
  if @stage is :looking_back(_, waiting) { App { ..self, stage: waiting } } else { self }
}

pub fn App.open_look_back(edit self) {
  claim @stage is :looking_back(_, _) and @without_look_back() == old self

  look = LookBack.latest(@contest) else panic("there's no throw to look back on")
  @stage = :looking_back(look, replace(edit @stage, :at_rest))
}

pub fn App.close_look_back(edit self) {
  claim self == (old self).without_look_back()

  :looking_back(_, waiting) = replace(edit @stage, :at_rest) else panic("no look back is open")
  @stage = waiting
}

pub fn App.asks_to_take_back(self) -> Bool {
  @stage is :looking_back(look, _) and look.asks_to_take_back
}

// Takes back the throw that's being looked at and every later one, and sets that throw up again.
pub fn App.take_back(edit self) {
  claim old @stage is :looking_back(was, _)
    and @contest == (old @contest).rewound(was.place)
    and @setup.plan == (old @contest).end_at(was.place.end).turns[was.place.throws].throw
  claim @stage is :at_rest
  claim @help.hint_count == old @help.hint_count and @help.retry_count == old @help.retry_count + 1

  // The rival that played that end comes back, and no later choice is left over.
  claim old @stage is :looking_back(was, _)
    and @contest.rival_of_end() == (old @contest).rivals[was.place.end]
    and @chosen_rival == @contest.rival_of_end()

  :looking_back(look, _) = replace(edit @stage, :at_rest) else panic("no look back is open")

  // This comes from the match, since the screen may be showing the champion's choice.
  made = @contest.turn_at(look.place).throw
  @contest = @contest.rewound(look.place)
  @chosen_rival = @contest.rival_of_end()
  @help.retry_count += 1
  @begin_turn(made)
}
