// A throw as it's watched, and the turns and the end that follow it.
import ../sketch { seen_on, straight }
import ./keys { enter, left, skip_ball, space, up }
import ./player { Player, Tactic }
import ./reading { fields, footer }

test "a throw is shown before it counts, and then the rival replies" {
  var player = Player.against(:novice)
  expect player.press("4{enter}").contains("Your ball sets off with a force of 4.")
  expect player.app.contest.end.turns.is_empty()
  expect player.press(skip_ball).contains("You rolled a 4. You hold 1 point.")
  expect player.watch().contains("The rival rolled")

  // The 4 is spent.
  _ = player.press("4")
  expect player.app.setup.plan.strength == 5
}

test "the rival's pause starts afresh after the page of rules" {
  var player = Player.against(:regular)
  _ = player.press("4{enter}{skip_ball}")
  expect player.wait(600ms).contains("The rival is thinking…")
  _ = player.press("?")
  _ = player.wait(2s)
  _ = player.press("?")
  expect player.wait(600ms).contains("The rival is thinking…")
  expect player.wait(500ms).contains("A rival ball sets off with a force of 5.")
}

test "keys that are pressed out of turn throw nothing" {
  var player = Player.against(:novice)
  _ = player.press("{enter}{enter}9{enter}{skip_ball}{enter}{enter}")
  expect player.app.contest.end.turns.size == 1 and player.app.is_turn_of(:rival)
}

test "a throw is drawn a square at a time, and the caption keeps up with its hits" {
  var player = Player.with_jack(6, 4)
  player.app.contest.play(:you, straight(0, 9))
  player.app.contest.play(:rival, straight(4, 4))
  _ = player.press(enter)
  screens = player.watch_film()
  expect screens.map(screen => seen_on(screen)[4]) == [
    "Y...R.o.....",
    ".Y..R.o.....",
    "..Y.R.o.....",
    "...YR.o.....",
    "...YR.o.....",
    "...Y.Ro.....",
    "...Y.Ro.....",
    "...Y.R.o....",
    "...Y.R..o...",
  ]
  expect screens[5].contains("Your ball strikes a rival ball, which inherits 3.")
  expect screens[7].contains("A rival ball strikes the jack, which inherits 2.")
  expect seen_on(player.screen())[4] == "...Y.R..o..."
}

test "a throw says what its wedge loses, as its preview did" {
  var player = Player.before_wedge()
  said = "Your ball wedges between two balls, which get 1 each, and 1 is lost."
  expect player.press("9{left}{up}8l").contains(said)
  _ = player.press(enter)
  expect player.watch_film().any(screen => screen.contains(said))

  seen = seen_on(player.screen())
  expect seen[5][5] == 'Y' and seen[5][7] == 'R' and seen[7][5] == 'R' and seen[6][6] == 'o'
}

test "a throw that ends in a wedge says that its last 1 is lost" {
  var player = Player.before_wedge()
  _ = player.press(enter)
  expect player.watch_film().last() is some(screen) and screen.contains("its last 1 is lost.")
}

test "hints take the first end from the regular, and drifting up loses it" {
  set_time_limit(120s)
  (tactic, result, score) = each(
    (Tactic.by_hints, "You take the end.", "2 to 0"),
    (Tactic.drifting_up, "The rival takes the end.", "0 to 6"),
  )

  var player = Player.after_first_end(tactic)
  expect player.screen().contains(result) and fields(player.screen(), "score").join(" to ") == score
}

test "n starts the next end once the last ball is at rest" {
  var player = Player.against(:novice)
  expect player.play_end(:from_first_free_square, :watching).contains("The rival takes the end.")
  expect player.press(space + enter).contains("end 1")
  expect player.press("n").contains("end 2")
  expect player.app.setup.plan == Player.against(:novice).app.setup.plan
}

test "an end in which every ball ties scores nothing, and the other side opens the next" {
  var player = Player.after_level_end()
  screen = player.screen()
  expect footer(screen)[..2]
    == ["You rolled a 4. The sides lie level.", "Nobody scores in this end."]
  expect fields(screen, "distance²") == ["1 4 5 5", "1 4 5 5"]
  expect fields(screen, "score") == ["0", "0"]
  expect footer(player.press("n"))[0] == "The rival opens this end."
}
