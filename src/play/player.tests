// A player for the tests in this folder, which type keys and read the screen. A Session runs the
// view with no terminal, and its time passes only when a test says so.
import extra/term_ui as ui
import ../app { App }
import ../contest { Contest }
import ../ground { Ground }
import ../rival { Level }
import ../sketch { at }
import ../view
import ./keys { down, right, up }
import ./reading { quit_question }

pub data Player { app: App, session: ui.Session }

// A player who has just started the program, and is at its menu.
pub fn Player.new() -> Player { Player { app: App.new(), session: ui.Session.new((80, 24)) } }

// Types these keys, and returns the screen.
pub fn Player.press(edit self, keys: Str) -> Text {
  @session.send_keys(keys)
  frame = @session.render((edit provider) => with ui.View = edit provider { view.show(edit @app) })
  frame.text()
}

pub fn Player.screen(edit self) -> Text { @press("") }

// Lets time pass until the screen needs a key, and returns it.
pub fn Player.watch(edit self) -> Text {
  loop {
    screen = @screen()
    @session.advance(@session.next_timeout() else return screen)
  }
}

// Lets the film that's on the screen play out, and returns each screen of it.
pub fn Player.watch_film(edit self) -> List<Text> {
  var screens = List<Text>()
  loop {
    screen = @screen()
    if @app.playback() is none { return screens }
    screens.push(screen)
    @session.advance(@session.next_timeout() else return screens)
  }
}

// Presses q, waits ten seconds and presses n, and returns the screen.
pub fn Player.hesitate(edit self) -> Text {
  expect @press("q").contains(quit_question)
  @session.advance(10s)
  expect @screen().contains(quit_question)
  @press("n")
}

// This works in the menu and between ends.
pub fn Player.choose_rival(edit self, level: Level) {
  while @app.level != level { _ = @press(down) }
}

// A player who is about to make the first throw of a match on ground 1.
pub fn Player.against(level: Level) -> Player {
  var player = Player.new()
  player.choose_rival(level)
  _ = player.press("\r")
  player
}

// A player whose end is on smooth gravel, with the jack here.
pub fn Player.with_jack(column: Int, row: Int) -> Player {
  var player = Player.against(:novice)
  player.app.contest = Contest.on(1, Ground.smooth(at(column, row)), :novice)
  player
}

// A player against the regular who has made one throw with these keys, and is to throw again.
pub fn Player.after_opening(keys: Str) -> Player {
  var player = Player.against(:regular)
  _ = player.press("{keys}\r")
  _ = player.watch()
  player
}

// A player who has set up an 8 that would wedge between two of the rival's balls with 1 left.
pub fn Player.before_wedge() -> Player {
  var player = Player.against(:regular)
  for keys in ["{down.repeat(3)}6\r", "7\r"] {
    _ = player.press(keys)
    _ = player.watch()
  }

  _ = player.press("{up.repeat(6)}{right}dd8")
  player
}

// A player whose match was played off the screen, as the regular would against the novice.
pub fn Player.after_win() -> Player {
  var player = Player.against(:novice)
  edit contest = player.app.contest
  while contest.winner() is none {
    if contest.is_end_over() { contest.start_next_end(:novice) }
    while contest.end.thrower() is some(side) {
      contest.play(
        side,
        rival.choose(contest.end, side, if side is :you { :regular } else { :novice }),
      )
    }
  }

  player
}
