// The layout. The tests that play the game are in src/play, by subject.
import random
import ./play/keys { down, enter, left, right, space, up }
import ./play/player { Player }
import ./play/reading { quit_question }

test "a match opens with the gravel, the jack and both hands" {
  var player = Player.against(:novice)
  screen = player.screen()
  expect screen.contains("░░░░") and screen.contains(" ▄▄ ") and screen.contains("Your throw")
  expect screen.count("4 5 6 7 8 9") == 2 and not screen.contains("…")
}

test "the rules fit on the screen, and the match waits behind them" {
  var player = Player.against(:novice)
  _ = player.press("{enter}?")
  screen = player.watch()
  expect screen.contains("Cards") and screen.contains("wins.") and not screen.contains("…")
  expect player.press("?").contains("Your ball sets off")
}

test "the rules say where the force goes in a glancing hit and in a wedge" {
  var player = Player.against(:novice)
  screen = player.press("?")
  page = screen.words().list().join(" ")
  expect page.contains("and split the force. The clipped ball gets the larger half.")
  expect page.contains("A ball that clips two at once wedges between them, and stops.")
  expect page.contains("Each of the two gets half of its force, and an odd 1 is lost.")
  expect page.starts_with("Cards") and page.ends_with("The first to 7 wins. escape back q quit")
}

test "a terminal that's too small is told so, and q and y still quit" {
  var player = Player.against(:novice)
  player.session.resize(each((79, 24), (80, 23)))
  expect player.press(enter).contains("at least 80 by 24") and player.app.is_turn_of(:you)
  expect player.press("q").contains(quit_question) and not player.session.has_quit()
  _ = player.press("y")
  expect player.session.has_quit()
}

test "no order of keys and pauses breaks the screen" (seed: u32) {
  var player = Player.new()
  _ = player.press(up)
  var rng = random.new(seed)
  planning: List<Str> = [up, down, left, right, "d", "l", "v", "4", "9"]
  keys = planning + [enter, enter, enter, space, space, space, "?", "r", "n", "b", "b", "y"]
  for _ in 0..80 {
    screen = player.press(keys[rng.below(keys.size)])
    expect screen.contains("q quit") and screen.count("…") == screen.count("thinking…")
    player.session.advance(500ms * rng.below(3))
  }
}
