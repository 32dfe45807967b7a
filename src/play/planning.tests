// Setting up a throw, and its preview.
import ../grid { Square }
import ../motion
import ../moves { after_drawn_throws, drawn_throw }
import ../sketch { at, lines_of, seen_on }
import ../throw { Direction, Throw }
import ./keys { down, enter, left, right, skip_ball, up }
import ./player { Player }
import ./reading { fields, footer }

test "the keys choose a start, a direction, a card and a delivery" {
  var player = Player.against(:novice)
  expect player.press("{up}{up}{right}dd9l").contains("╭9↘╮")
  expect player.app.setup.plan
    == Throw { start: at(1, 2), direction: :down, strength: 9, delivery: :lob }
}

test "d and l come round to where they began" {
  var player = Player.against(:novice)
  expect player.press("dl").contains("╭6↗╮")
  _ = player.press("ddl")
  expect player.app.setup.plan == Player.against(:novice).app.setup.plan
}

test "the start stays on the starting squares" {
  var player = Player.against(:novice)
  _ = player.press((down + right).repeat(12))
  expect player.app.setup.plan.start == at(1, 8)
  _ = player.press((up + left).repeat(12))
  expect player.app.setup.plan.start == at(0, 0)
}

test "the next turn starts with the same throw, and the lower of the two nearest cards" {
  var player = Player.after_opening("{up}{right}dl7")
  screen = player.screen()
  expect seen_on(screen)[3][7] == 'Y' and screen.contains("The rival rolled a 5.")
  expect player.app.setup.plan
    == Throw { start: at(1, 3), direction: :up, strength: 6, delivery: :lob }
}

test "a starting square that's taken can't be thrown from" {
  var player = Player.with_jack(0, 4)
  expect player.press(enter).contains("A ball is on that starting square.")
  expect player.app.is_turn_of(:you)
}

test "the preview counts the force down to the first hit, and v shows the rest" {
  var player = Player.with_jack(7, 4)
  expect player.screen().contains("▐╭6→╮ 5   4   3   2   1  ╭ 0╮ ▄▄  ·   ·   ·   ·  ▌")
  expect player.screen().contains("Your ball stops at distance² 1.")
  expect player.press("8").contains("▐╭8→╮ 7   6   5   4   3  ╭ 2╮ ▄▄  ·   ·   ·   ·  ▌")
  expect player.screen().contains("Your ball strikes the jack, which inherits 2.")
  expect player.press("l").contains("▐╭8→╮ ^   ^   ^   ^   ^  ╭ 2╮ ▄▄  ·   ·   ·   ·  ▌")
  expect player.press("v").contains("▐╭8→╮ ^   ^   ^   ^   ^  ▄██▄ ·   1   ▄▄  ·   ·  ▌")
  expect player.screen().contains("After this throw: You hold 1 point.")
}

test "a wedge's preview says where its force goes" {
  var player = Player.before_wedge()
  expect player.screen().contains("Your ball wedges between two balls, and its last 1 is lost.")
  expect player.press("9").contains("Your ball wedges between two balls, which get 1 each.")
}

// On the first ground, a 4 sticks in the rough at (2, 4), so a roll from (1, 4) strikes it at once.
test "a ball that stays on its starting square is in the preview, and on the pitch afterwards" {
  var player = Player.against(:novice)
  _ = player.press("4{enter}")
  _ = player.watch()
  expect seen_on(player.press("{right}v"))[4] == ".Y#.Y#......"
  expect player.screen().contains("╰5→╯")

  _ = player.press(enter)
  screen = player.watch()
  expect screen.contains("A ball is on that starting square.") and screen.contains("╰××╯")
  expect seen_on(screen)[4] == ".Y##Y#......"
}

// The jack can be anywhere, so that there are balls on and beside the starting squares too.
test "wherever the start is put, every ball is drawn where it lies or would stop" (
  jack: Square,
  choices: [u16; 4],
  direction: Direction,
) {
  var player = Player.with_jack(jack.column, jack.row)
  drawn = after_drawn_throws(player.app.contest.end, choices)
  for turn in drawn.turns { player.app.contest.play(turn.side, turn.throw) }

  _ = player.watch()
  player.app.setup.plan.strength =
    player.app.contest.end.cards(:you).last() else panic("no card is left")
  player.app.setup.plan.direction = direction
  pitch = copy player.app.contest.end.pitch
  for start in grid.all_squares().filter(square => square.is_start()) {
    player.app.setup.plan.start = start
    outcome = if pitch.is_free(start) {
      motion.outcome(pitch, :you, player.app.setup.plan)
    } else {
      pitch
    }

    expect seen_on(player.press("v")) == lines_of(outcome, 9)
    expect seen_on(player.press("v")) == lines_of(pitch, 9)
  }
}

test "a throw does what its preview showed" (choices: [u16; 3]) {
  var player = Player.against(:novice)
  for choice in choices {
    _ = player.watch()
    player.app.setup.plan = drawn_throw(player.app.contest.end, :you, choice)
    scenes = player.app.preview() else panic("there's no preview")
    _ = player.press(enter + skip_ball)
    expect player.app.contest.end.pitch == scenes.last()?.pitch
  }
}

test "the choice of preview lasts through every end, and into a match on the next ground" {
  set_time_limit(120s)
  var player = Player.new()
  menu = player.press(left)
  expect menu.contains("Ground 99") and seen_on(menu)[3][8] == 'o'
  expect seen_on(player.press(enter)) == seen_on(menu)
  _ = player.press("v")
  for score in ["3", "6", "8"] {
    expect fields(player.screen(), "v ") == ["whole outcome"]
    expect fields(player.play_end(:by_hints), "score") == [score, "0"]
    if player.app.is_between_ends() { _ = player.press("n") }
  }

  expect footer(player.watch())[1].starts_with("That throw decided it.")
  next_menu = player.press("n")
  expect next_menu.contains("Ground 1") and seen_on(next_menu)[6][6] == 'o'
  expect fields(player.press(enter), "v ") == ["whole outcome"]
}
