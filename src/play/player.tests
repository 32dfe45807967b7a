// A player for the tests in this folder, which type keys and read the screen. A Session runs the
// view with no terminal, and its time passes only when a test says so.
import extra/term_ui as ui
import ../app { App }
import ../contest { Contest }
import ../grid
import ../ground { Ground }
import ../rival { Level }
import ../sketch { at }
import ../throw { Throw }
import ../view
import ./keys { down, enter, left, right, skip_ball, skip_rival, up }
import ./reading { fields, quit_question }

pub data Player { app: App, session: ui.Session }

// A player who has just started the program, and is at its menu.
pub fn Player.new() -> Player { Player { app: App.new(), session: ui.Session.new((80, 24)) } }

// Types these keys, and returns the screen.
pub fn Player.press(edit self, keys: Str) -> Text {
  @session.send_keys(keys)
  frame = @session.render((edit provider) => with ui.View = edit provider { view.show(edit @app) })
  frame.text()
}

pub fn Player.screen(edit self) -> Text { @press("") }

// Lets this much time pass, and returns the screen.
pub fn Player.wait(edit self, time: Duration) -> Text {
  @session.advance(time)
  @screen()
}

// Lets time pass until the screen needs a key, and returns it.
pub fn Player.watch(edit self) -> Text {
  loop {
    screen = @screen()
    @session.advance(@session.next_timeout() else return screen)
  }
}

// Lets the film that's on the screen play out, and returns each screen of it.
pub fn Player.watch_film(edit self) -> List<Text> {
  var screens = List<Text>()
  loop {
    screen = @screen()
    if @app.playback() is none { return screens }
    screens.push(screen)
    @session.advance(@session.next_timeout() else return screens)
  }
}

// Presses q, waits ten seconds and presses n, and returns the screen.
pub fn Player.hesitate(edit self) -> Text {
  expect @press("q").contains(quit_question)
  expect @wait(10s).contains(quit_question)
  @press("n")
}

// This works in the menu and between ends.
pub fn Player.choose_rival(edit self, level: Level) {
  while @app.chosen_rival != level { _ = @press(down) }
}

// Sets this throw up by the keys, starting from the top left square.
pub fn Player.key_in(edit self, throw: Throw) {
  _ = @press(left + up.repeat(grid.row_count))
  _ = @press("{right.repeat(throw.start.column)}{down.repeat(throw.start.row)}{throw.strength}")
  while @app.setup.plan.direction != throw.direction { _ = @press("d") }
  if @app.setup.plan.delivery != throw.delivery { _ = @press("l") }
  expect @app.setup.plan == throw
}

// How the player sets up each throw of an end.
pub type Tactic =
  | by_hints                // h
  | drifting_up             // Up, which loses heavily
  | from_first_free_square  // It needs no planning, and a ball can't block it.

pub fn Player.set_up(edit self, tactic: Tactic) {
  match tactic {
    :by_hints => _ = @press("h")
    :drifting_up => _ = @press(up)
    :from_first_free_square => @app.setup.plan.start = @app.contest.end.throws(:you)[0].start
  }
}

// Has whichever side is due make its throw, and returns the screen with the balls at rest.
pub fn Player.skip_next_throw(edit self) -> Text {
  @press(if @app.is_turn_of(:you) { enter + skip_ball } else { skip_rival })
}

// Whether the player presses Space or lets time pass. Watching goes on to the end of any replay.
pub type Pace = skipping | watching

// Plays the end out, and returns the screen that follows it.
pub fn Player.play_end(edit self, tactic: Tactic, pace: Pace = :skipping) -> Text {
  while @get_to_turn(pace).contains("enter throw") {
    @set_up(tactic)
    _ = @press(enter)
  }

  @screen()
}

// Returns the screen at the player's next turn, or once the end is over.
fn Player.get_to_turn(edit self, pace: Pace) -> Text {
  if pace is :watching { return @watch() }
  if @app.stage is :throwing(_, _) { _ = @press(skip_ball) }
  while @app.is_turn_of(:rival) { _ = @skip_next_throw() }
  @screen()
}

// A player who is about to make the first throw of a match on ground 1.
pub fn Player.against(level: Level) -> Player {
  var player = Player.new()
  player.choose_rival(level)
  _ = player.press(enter)
  player
}

// A player whose end is on smooth gravel, with the jack here.
pub fn Player.with_jack(column: Int, row: Int) -> Player {
  var player = Player.against(:novice)
  player.app.contest = Contest.on(1, Ground.smooth(at(column, row)), :novice)
  player
}

// A player against the regular who has made one throw with these keys, and is to throw again.
pub fn Player.after_opening(keys: Str) -> Player {
  var player = Player.against(:regular)
  _ = player.press("{keys}{enter}")
  _ = player.watch()
  player
}

// A player who has set up an 8 that would wedge between two of the rival's balls with 1 left.
pub fn Player.before_wedge() -> Player {
  var player = Player.against(:regular)
  for keys in ["{down.repeat(3)}6{enter}", "7{enter}"] {
    _ = player.press(keys)
    _ = player.watch()
  }

  _ = player.press("{up.repeat(6)}{right}dd8")
  player
}

// A player who has played one end against the regular. Hints take it by 2 to 0, and drifting up
// loses it by 6 to 0.
pub fn Player.after_first_end(tactic: Tactic) -> Player {
  var player = Player.against(:regular)
  _ = player.play_end(tactic)
  player
}

// A player whose first end against the novice has finished with every ball tied.
pub fn Player.after_level_end() -> Player {
  var player = Player.against(:novice)
  for throw in [
    Throw { delivery: :lob, strength: 6, direction: :straight, start: at(1, 5) },
    Throw { delivery: :lob, strength: 7, direction: :straight, start: at(1, 6) },
    Throw { delivery: :roll, strength: 8, direction: :up, start: at(1, 2) },
    Throw { delivery: :lob, strength: 9, direction: :down, start: at(1, 4) },
    Throw { delivery: :lob, strength: 5, direction: :straight, start: at(1, 6) },
    Throw { delivery: :roll, strength: 4, direction: :up, start: at(0, 8) },
  ] {
    player.key_in(throw)
    _ = player.press(enter)
    _ = player.watch()
  }

  player
}

// A player who has just beaten the regular by following every hint.
pub fn Player.after_hinted_win() -> Player {
  var player = Player.after_first_end(:by_hints)
  while player.app.is_between_ends() {
    _ = player.press("n")
    _ = player.play_end(:by_hints)
  }

  screen = player.screen()
  expect screen.contains("You win the match, 8 to 0!") and screen.contains("· end 3 ·")
  expect fields(screen, "hints") == ["18"]
  player
}

// A player whose match was played off the screen, as the regular would against the novice.
pub fn Player.after_win() -> Player {
  var player = Player.against(:novice)
  edit contest = player.app.contest
  while contest.winner() is none {
    if contest.is_end_over() { contest.start_next_end(:novice) }
    while contest.end.thrower() is some(side) {
      contest.play(
        side,
        rival.choose(contest.end, side, if side is :you { :regular } else { :novice }),
      )
    }
  }

  player
}
