// Taking throws back from the look back, and declining to.
import random
import ../app { App, Help }
import ../rival { Level }
import ../sketch { seen_on, straight }
import ./keys { down, enter, escape, left, right, skip_ball, skip_rival, space, up }
import ./player { Player }
import ./reading { facts, fields, footer, rival_on }

fn after_one_retry(app: App) -> App { App { ..app, help: Help { ..app.help, retry_count: 1 } } }

fn Player.start_end_against(edit self, level: Level) {
  expect @app.is_between_ends()
  @choose_rival(level)
  _ = @press("n")
}

test "Enter asks before it takes throws back, and only an answer or q does anything" {
  var player = Player.after_opening("4")
  looking = player.press("b{left}{each("", "h")}")
  expect footer(looking)[2].ends_with("enter try again  escape back  b back  ? rules  q quit")
  asking = player.press(enter)
  expect footer(asking)[1..] == [
    "Take back 2 throws, and play on from there?",
    "y take back  n cancel  escape cancel  q quit",
  ]
  expect not asking.contains("← →")
  for key in [enter, space, right, left, up, down, "b", "h", "?", "r", "v", "9"] {
    expect player.press(key) == asking
  }

  expect player.hesitate() == asking
  expect player.press(each("n", escape)) == looking
}

test "declining to take throws back keeps the rival that was chosen for the next end" {
  set_time_limit(120s)
  var player = Player.after_first_end(:by_hints)
  waiting = player.press(up)
  before = copy player.app
  expect player.press("b{enter}").contains("Take back 1 throw")
  _ = player.press(each("n", escape))
  expect player.press(escape) == waiting and rival_on(waiting) == "Novice"
  expect player.app == before

  reply = player.press("nh{enter}{skip_ball}{skip_rival}")
  expect reply.contains("The rival rolled a 6") and seen_on(reply)[4][6] == 'R'
}

test "y takes the throws back, sets up the one that was really made, and the rival answers anew" {
  var player = Player.after_opening("4")
  screen = player.press("b{left}{enter}nh{enter}y")
  expect seen_on(screen).all(row => not row.has('Y') and not row.has('R'))
  expect fields(screen, "cards") == ["4 5 6 7 8 9", "4 5 6 7 8 9"]
  expect footer(screen)[0] == "You open this end." and player.app.setup.plan == straight(4, 4)
  expect fields(screen, "retries") == ["1"] and fields(screen, "hints").is_empty()
  expect player.press("b") == screen

  _ = player.press("{down.repeat(3)}6{enter}")
  answered = player.watch()
  expect answered.contains("The rival lobbed a 6")
  expect seen_on(answered)[6].find('R') == 5 and seen_on(answered)[8].find('Y') == 5
}

test "the throw that's taken back is the one on the screen, with or without the champion's choice" {
  set_time_limit(120s)
  var player = Player.after_first_end(:by_hints)
  _ = player.press("n{enter}")
  _ = player.watch()
  (keys, story) = each(
    ("", "You rolled a 6"),
    ("h", "The champion would have rolled a 5."),
    ("hh", "You rolled a 6"),
  )

  looking = player.press("b{left}{keys}")
  expect footer(looking)[0].starts_with(story) and footer(looking)[1] == "End 2, throw 1 of 2."
  expect footer(player.press(enter))[1] == "Take back 2 throws, and play on from there?"

  screen = player.press("y")
  expect screen.contains("· end 2 ·") and fields(screen, "score") == ["2", "0"]
  expect footer(screen)[0] == "You open this end." and player.app.setup.plan == straight(4, 6)
}

test "taking back keeps the choice of preview" {
  var player = Player.after_opening("v4")
  screen = player.press("b{left}{enter}y")
  expect footer(screen)[..2] == ["You open this end.", "After this throw: You hold 1 point."]
  expect screen.contains("whole outcome")
}

test "taking back begins a new turn, which has no hint yet" {
  var player = Player.after_opening("4")
  screen = player.press("hb{left}{enter}y")
  expect footer(screen)[0] == "You open this end." and fields(screen, "hints") == ["1"]
  expect fields(player.press("hh"), "hints") == ["2"]
}

test "the look back crosses ends, and throws can be taken back from an earlier one" {
  set_time_limit(120s)
  var player = Player.new()
  first_screen = player.press(enter)
  expect player.play_end(:by_hints).contains("You take the end.")
  expect player.press("b").contains("End 1, throw 12 of 12.")
  last = player.press("bnb")
  expect last.contains("End 1, throw 12 of 12.") and seen_on(last)[7].find('o') == 10
  expect fields(last, "score") == ["2", "0"] and fields(player.press(left), "score") == ["0", "0"]

  _ = player.press(escape)
  _ = player.press("h{enter}")
  _ = player.watch()
  expect player.press("b").contains("End 2, throw 2 of 2.")
  first = player.press(up)
  expect first.contains("End 1, throw 1 of 12.") and first.contains("· end 1 ·")
  expect seen_on(first)[6].find('o') == 6 and seen_on(first)[..4] == seen_on(first_screen)[..4]
  expect fields(first, "hints") == ["7"] and player.press(up) == first
  second = player.press(down)
  expect second.contains("End 2, throw 1 of 2.") and second.contains("· end 2 ·")
  expect seen_on(second)[4].find('o') == 7
  expect player.press(left).contains("End 1, throw 12 of 12.") and player.press(right) == second

  expect player.press("{up}{enter}").contains("Take back 14 throws, and play on from there?")
  again = player.press("y")
  expect again.contains("· end 1 ·") and fields(again, "score") == ["0", "0"]
  expect fields(again, "hints") == ["7"] and fields(again, "retries") == ["1"]
  expect fields(player.press("h"), "hints") == ["8"]
}

test "taking back the last throw puts a won match under way again" {
  set_time_limit(120s)
  var player = Player.after_hinted_win()
  expect player.press("b{enter}").contains("Take back 1 throw, and play on from there?")
  screen = player.press("y")
  expect fields(screen, "score") == ["5", "0"] and fields(screen, "cards")[0] == "· 5 · · · ·"
  expect footer(screen)[0] == "You rolled a 7 into another of yours. You hold 2 points."
  expect player.hesitate() == screen

  _ = player.press(enter)
  won = player.watch()
  expect won.contains("That throw decided it. You win the match, 8 to 0!")
  expect footer(won)[0].starts_with("You rolled a 7")
  expect fields(won, "hints") == ["18"] and fields(won, "retries") == ["1"]

  fresh = player.press("n{enter}")
  expect not fresh.contains("hints") and not fresh.contains("retries")
  expect player.press("b") == fresh
}

test "taking back a throw from before a change of rival undoes the change" {
  var player = Player.after_first_end(:drifting_up)
  finished = player.screen()
  end = copy player.app.contest.end
  _ = player.press(up + each("", "n"))
  expect rival_on(player.watch()) == "Novice"

  expect rival_on(player.press("b{left.repeat(12)}{enter}y")) == "Regular"
  _ = player.press(down)
  screen = player.play_end(:drifting_up)
  expect player.app.contest.end == end and facts(screen) == facts(finished)
  expect rival_on(screen) == "Regular" and rival_on(player.press("n")) == "Regular"
}

test "taking back a throw from after a change of rival keeps the change" {
  var player = Player.after_first_end(:drifting_up)
  _ = player.press("{up}n")
  _ = player.watch()
  _ = player.press(enter)
  _ = player.watch()
  screen = player.press("b{up}{down}{right}{enter}y")
  expect screen.contains("· end 2 ·") and fields(screen, "retries") == ["1"]
  expect rival_on(screen) == "Novice" and player.app.chosen_rival == :novice
}

// The model is a copy of the whole program's state, made just before each throw of the player's.
test "taking back restores all but the counts, and the same throws then give the same match" (
  seed: u32,
) {
  set_time_limit(120s)
  var player = Player.against(:novice), rng = random.new(seed), saved = List<(Int, App)>()
  var thrown = 0
  stop = rng.between(2, 40)
  while player.app.is_match_under_way() and (thrown < stop or player.app.is_turn_of(:rival)) {
    if player.app.contest.is_end_over() { _ = player.press("{up.repeat(rng.below(3))}n") }
    if player.app.is_turn_of(:you) {
      player.app.setup.plan = rng.choice(player.app.contest.end.throws(:you)) else panic("no throw")
      saved.push((thrown, player.app))
    }

    _ = player.skip_next_throw()
    thrown += 1
  }

  finished = copy player.app.contest
  _ = player.watch()
  chosen = rng.below(saved.size)
  (earlier, then) = saved[chosen]
  count = thrown - earlier
  expect player.press("b{left.repeat(count - 1)}{enter}").contains("Take back {count} throw")
  _ = player.press("y")
  expect player.app == after_one_retry(then)

  for (_, later) in saved[chosen..] {
    while not player.watch().contains("enter throw") {
      player.start_end_against(later.chosen_rival)
    }

    player.app.setup.plan = later.setup.plan
    expect player.app == after_one_retry(later)
    _ = player.press(enter + skip_ball)
  }

  // The first run may have stopped after the rival opened another end.
  _ = player.watch()
  if player.app.contest.end_number() < finished.end_number() {
    player.start_end_against(finished.rival_of_end())
  }

  _ = player.watch()
  expect player.app.contest == finished
}
