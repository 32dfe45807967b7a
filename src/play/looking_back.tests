// Going over the throws of a match, with the champion's choice in place of the player's.
import ../contest { Place }
import ../sketch { seen_on }
import ./keys { down, enter, escape, left, right, skip_ball, skip_pause, space, step_replay, up }
import ./player { Player }
import ./reading { facts, fields, footer }

test "b does nothing before the first throw, while a ball rolls or while the rival thinks" {
  var player = Player.new()
  for keys in ["", enter, "4{enter}", skip_ball, skip_pause] {
    screen = player.press(keys)
    expect player.press("b") == screen and not screen.contains("look back")
  }

  expect footer(player.press(skip_ball))[2].contains("b look back")
}

test "b looks back at both sides' throws, and then goes back to the throw that was set up" {
  var player = Player.after_opening("4")
  noted = player.press("{down}d8")
  latest = player.press("b")
  expect footer(latest) == [
    "The rival rolled a 5. The rival holds 1 point.",
    "End 1, throw 2 of 2.",
    "escape back  b back  ? rules  q quit",
  ]
  expect latest.contains("← →") and latest.contains("↑ ↓") and not latest.contains("Your throw")
  for key in [right, up, down, "h", enter, space, "d", "9", "l", "v", "n", "r", "y"] {
    expect player.press(key) == latest
  }

  first = player.press(left)
  expect footer(first)[..2] == ["You rolled a 4. You hold 1 point.", "End 1, throw 1 of 2."]
  expect seen_on(first)[4].find('Y') == 2 and not seen_on(first).any(row => row.has('R'))
  expect first.contains("▐ 4   3  ▄██▄")
  expect fields(first, "distance²") == ["20", ""]
  expect fields(first, "cards") == ["· 5 6 7 8 9", "4 5 6 7 8 9"]
  expect player.press(left) == first and player.press(right) == latest
  expect player.press(each(escape, "b")) == noted
}

test "an end that has had no throw can't be looked back at" {
  var player = Player.after_win()
  player.app.contest = player.app.contest.rewound(Place { end: 1, throws: 0 })
  expect player.screen().contains("end 2") and player.app.is_turn_of(:you)
  latest = player.press("b")
  expect latest.contains("End 1, throw 12 of 12.") and latest.contains("· end 1 ·")
  expect player.press(right) == latest and player.press(down) == latest
}

test "the look back repeats each throw of a match as it was shown, and changes nothing" {
  var player = Player.against(:novice), seen = List<List<Text>>()
  while player.app.is_match_under_way() {
    if player.app.contest.is_end_over() { _ = player.press("n") }
    if player.app.is_turn_of(:you) { player.set_up(:from_first_free_square) }

    seen.push(facts(player.skip_next_throw()))
  }

  before = copy player.app
  _ = player.press("b")
  for index, then in reverse seen {
    screen = player.screen()
    expect facts(screen) == then
    expect footer(screen)[1] == "End {index / 12 + 1}, throw {index % 12 + 1} of 12."
    _ = player.press(left)
  }

  _ = player.press("b")
  expect seen.size > 12 and player.app == before
}

test "in the look back, q, the rules and a small terminal act as elsewhere" {
  var player = Player.after_opening("4")
  looking = player.press("b{left}")
  expect player.hesitate() == looking
  expect player.press("?").contains("Glancing") and player.press(escape) == looking

  player.session.resize((60, 20))
  expect player.press("{right}b").contains("at least 80 by 24")
  player.session.resize((80, 24))
  expect player.screen() == looking
}

test "the replay, and the pause before it, wait behind the look back" {
  var player = Player.after_win()
  waiting = player.press(each("", skip_pause + step_replay.repeat(2)))
  looking = player.press("b")
  player.session.advance(10s)
  expect looking.contains("throw 12 of 12.") and player.screen() == looking
  expect player.press(escape) == waiting and player.watch().contains("That throw decided it.")
}

test "a won match can be looked back on during its replay, and q then quits at once" {
  set_time_limit(120s)
  var player = Player.after_hinted_win()
  replaying = player.press(skip_pause + step_replay.repeat(2))
  expect replaying.contains("Replay of the decisive throw")
  expect footer(player.press("b"))[..2]
    == ["You rolled a 5 into another of yours. You hold 3 points.", "End 3, throw 12 of 12."]
  player.session.advance(10s)
  _ = player.screen()
  expect player.press(escape) == replaying
  _ = player.press("b{up}q")
  expect player.session.has_quit()
}

test "looking back, h shows the champion's choice in place of the player's, and counts nothing" {
  var player = Player.after_opening("4")
  noted = player.press("{down}d8")
  latest = player.press("b")
  mine = player.press(left)
  expect footer(mine)[2].starts_with("h champion")

  champions = player.press("h")
  expect footer(champions)[..2]
    == ["The champion would have rolled a 4. You hold 1 point.", "End 1, throw 1 of 2."]
  expect footer(champions)[2].starts_with("h your throw")
  expect seen_on(champions)[7].find('Y') == 5 and not seen_on(champions)[4].has('Y')
  expect fields(champions, "distance²") == ["2", ""]
  expect player.hesitate() == champions and player.press("{left}{up}{down}") == champions

  expect player.press("h") == mine
  expect player.press("h{right}") == latest and player.press(left) == mine
  expect player.press(each("b", "hb")) == noted and fields(noted, "hints").is_empty()
}

test "the champion's choice for an end's last throw shows the score that it would have left" {
  var player = Player.after_level_end()
  finished = player.screen()
  champions = player.press("bh")
  expect footer(champions)[..2]
    == ["The champion would have rolled a 4. You hold 1 point.", "End 1, throw 12 of 12."]
  expect fields(champions, "score") == ["1", "0"]
  expect fields(player.press("h"), "score") == ["0", "0"]
  expect player.press("h{escape}") == finished
}

test "the champion would have done the same only with the same card and the same outcome" {
  var lobber = Player.after_opening("{right}{down.repeat(3)}4l")
  expect seen_on(lobber.press("b{left}"))[7].find('Y') == 5
  expect footer(lobber.press("h"))[0] == "The champion would have done the same."

  var roller = Player.after_opening("{down.repeat(3)}6")
  mine = roller.press("b{left}")
  expect seen_on(mine)[7].find('Y') == 5 and fields(mine, "cards")[0] == "4 5 · 7 8 9"
  champions = roller.press("h")
  expect footer(champions)[0] == "The champion would have rolled a 4. You hold 1 point."
  expect fields(champions, "cards")[0] == "· 5 6 7 8 9"
}

test "the look back switches between the same two throws, however often it's asked" {
  set_time_limit(120s)
  var player = Player.after_opening("4")
  expect player.press("b{left}{"h".repeat(200)}?").contains("Glancing")
  mine = player.press("?")
  expect mine.contains("You rolled a 4.") and seen_on(mine)[4].find('Y') == 2

  champions = player.press("h")
  expect champions.contains("The champion would have rolled a 4.")
  expect seen_on(champions)[7].find('Y') == 5 and fields(champions, "hints").is_empty()
}

test "at each throw of a lost match, the champion's choice and the question fit on the screen" {
  set_time_limit(120s)
  var player = Player.against(:novice)
  while player.play_end(:from_first_free_square, :watching).contains("next end") {
    _ = player.press("n")
  }

  player.app.help.hint_count = 1000
  player.app.help.retry_count = 1000
  before = copy player.app
  _ = player.press("b")
  for _ in player.app.contest.throw_places() {
    is_yours = player.screen().contains("You rolled") or player.screen().contains("You lobbed")
    position = footer(player.screen())[1]
    for keys in ["h", enter, "n"] {
      screen = player.press(keys)
      expect screen.contains("The champion would have") == is_yours
      expect screen.contains("q quit") and not screen.contains("…")
    }

    expect footer(player.screen())[1] == position
    _ = player.press(left)
  }

  _ = player.press("b")
  expect player.app == before
}
