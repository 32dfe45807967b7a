// q, and the question that it asks during a match.
import random
import ../sketch { seen_on }
import ./keys { down, enter, escape, left, right, skip_pause, space, up }
import ./player { Player }
import ./reading { quit_question }

test "q quits at once before a match starts" {
  var player = Player.new()
  _ = player.press(each("", "?"))
  player.session.resize(each((80, 24), (60, 20)))
  _ = player.press("q")
  expect player.session.has_quit()
}

test "q quits at once when a match is won, before, during or after its replay" {
  var player = Player.after_win()
  _ = player.press(each("q", "{skip_pause}q", "{skip_pause}nq"))
  expect player.session.has_quit()
}

test "q asks before it quits a match, and only an answer does anything" {
  var player = Player.new()
  asking = player.press("{enter}q")
  expect asking.trim().lines().map(line => line.trim())
    == [quit_question, "y quit  n stay  escape stay"]

  before = copy player.app
  for key in ["q", enter, space, "9", "d", "l", "v", "r", "?", up, down, left, right] {
    expect player.press(key) == asking and player.app == before and not player.session.has_quit()
  }

  _ = player.press("y")
  expect player.session.has_quit()
}

test "Escape goes back to the throw that was being set up, or to the rules" {
  var player = Player.new()
  planning = player.press("{enter}{down}d8lv")
  expect player.press("q{up}4").contains(quit_question)
  expect player.press(escape) == planning

  page = player.press("?")
  expect page.contains("Glancing") and player.press("q").contains(quit_question)
  expect player.press(escape) == page
}

test "a rolling ball and the rival wait while the question is up" {
  var player = Player.new()
  _ = player.press("{enter}4{enter}")

  // A ball waits this long on its starting square.
  player.session.advance(500ms)
  rolling = player.screen()
  expect seen_on(rolling)[4].find('Y') == 1 and player.hesitate() == rolling
  _ = player.watch_film()

  thinking = player.screen()
  expect seen_on(thinking)[4].find('Y') == 2 and thinking.contains("The rival is thinking…")
  expect player.hesitate() == thinking and thinking.contains("4 5 6 7 8 9")
  screen = player.watch()
  expect screen.contains("The rival rolled a 5.") and seen_on(screen)[6].find('R') == 5
}

test "the n that answers the question doesn't start the next end" {
  var player = Player.against(:regular)
  finished = player.play_end(:from_first_free_square, :watching)
  expect finished.contains("end 1") and finished.contains("The rival takes the end.")
  expect player.press("qn") == finished
  expect player.press("n").contains("end 2")
}

test "the question outlasts a change of size" {
  var player = Player.new()
  first_throw = player.press(enter)
  player.session.resize((60, 20))
  expect player.press("q").contains(quit_question)
  player.session.resize((80, 24))
  expect player.screen().contains(quit_question)
  expect player.press("n") == first_throw
}

// This includes the last throw, whose ball is still rolling when the match's result is settled.
test "q asks on every screen of a match until one shows the winner, and staying changes nothing" {
  var player = Player.against(:novice), screen = player.screen()
  while not screen.contains("wins the match") {
    before = copy player.app
    expect player.hesitate() == screen and player.app == before and not player.session.has_quit()

    if player.session.next_timeout() is some(delay) {
      player.session.advance(delay)
      screen = player.screen()
    } else if player.app.is_turn_of(:you) {
      player.set_up(:from_first_free_square)
      screen = player.press(enter)
    } else {
      screen = player.press("n")
    }
  }

  _ = player.press("q")
  expect player.session.has_quit()
}

test "on any screen of a match, no one key quits, and keys behind the question change nothing" (
  seed: u32,
) {
  var player = Player.against(:novice), rng = random.new(seed)
  planning: List<Str> = [up, left, right, "d", "l", "v", "4", "9"]
  strays = planning + [enter, enter, space, space, "?", "r", "b"]
  keys = strays + ["y", "n", escape]
  for _ in 0..30 {
    player.session.resize(if rng.below(5) == 0 { (60, 20) } else { (80, 24) })
    screen = player.press(keys[rng.below(keys.size)])
    before = copy player.app
    expect player.press("q").contains(quit_question)
    expect player.press(strays[rng.below(strays.size)]).contains(quit_question)

    player.session.advance(10s)
    expect player.press(if rng.below(2) == 0 { "n" } else { escape }) == screen
    expect player.app == before and not player.session.has_quit()
    player.session.advance(500ms * rng.below(3))
  }
}
