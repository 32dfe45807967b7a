// Asking for a hint at the player's turn.
import ../contest { Contest, Place }
import ../rival
import ../sketch { at, straight }
import ../throw { Throw }
import ./keys { down, enter, left, right, skip_ball, skip_pause, up }
import ./player { Player }
import ./reading { fields, footer }

// The place of your last throw that you made with this many cards in hand.
fn last_turn_with_cards(contest: Contest, count: Int) -> Place {
  contest.throw_places().last_where(place => {
    then = contest.rewound(place).end
    then.thrower() == :you and then.cards(:you).size == count
  }) else panic("you never threw")
}

test "h sets up the champion's throw, and counts once in a turn" {
  set_time_limit(120s)
  var player = Player.new()
  screen = player.press(enter)
  expect footer(screen)[2] == "enter throw  h hint  ? rules  q quit"
  expect fields(screen, "hints").is_empty()

  hinted = player.press("h")
  expect footer(hinted)[0] == "Hint: roll the 4." and fields(hinted, "hints") == ["1"]
  expect footer(hinted)[1] == "Your ball stops at distance² 2."
  expect player.app.setup.plan == Throw { ..straight(7, 4), start: at(1, 7) }
  expect footer(player.press("v"))[..2]
    == ["Hint: roll the 4.", "After this throw: You hold 1 point."]
  expect footer(player.press(up))[0] == "You open this end."
  expect player.press("hv") == hinted

  expect not player.press(enter).contains("Hint:") and not player.watch().contains("Hint:")
  second = player.press("h")
  expect footer(second)[0] == "Hint: roll the 9." and fields(second, "hints") == ["2"]
  expect player.app.setup.plan
    == Throw { start: at(1, 0), direction: :down, strength: 9, delivery: :roll }

  // None of these changes the throw: the start is in a corner, and the 4 is spent.
  expect player.press("{up}{right}49bb??qn") == second
}

test "a hint is the champion's, whichever rival is being played" {
  set_time_limit(120s)
  var player = Player.new()
  _ = player.press("{each(up, down)}{enter}h")
  end = player.app.contest.end
  expect player.app.setup.plan == Throw { ..straight(7, 4), start: at(1, 7) }
  expect player.app.setup.plan != rival.choose(end, :you, :regular)
}

test "h does nothing unless it's the player's turn" {
  var player = Player.new()
  for keys in ["", "{enter}4{enter}", skip_ball, skip_pause] {
    screen = player.press(keys)
    expect player.press("h") == screen and not screen.contains("h hint")
  }

  player = Player.after_win()
  expect player.screen() == player.press("h") and player.press(skip_pause) == player.press("h")
}

test "any change to the throw ends a hint, even one that's undone" {
  set_time_limit(120s)
  var player = Player.after_win()
  player.app.contest = player.app.contest.rewound(last_turn_with_cards(player.app.contest, 2))
  expect player.press("h").contains("Hint: ")
  hinted = player.app.setup.plan
  other = player.app.contest.end.cards(:you).first_where(card => card != hinted.strength)
  sideways = if hinted.start.column == 0 { right + left } else { left + right }
  screen = player.press(each("ddd", "ll", "{other else 0}{hinted.strength}", sideways))
  expect player.app.setup.plan == hinted and not screen.contains("Hint: ")
}

test "asking again gives the same hint and counts nothing, even if the throw has been changed" {
  set_time_limit(120s)
  var player = Player.new()
  expect player.press("{enter}{"h".repeat(200)}?").contains("Glancing")
  hinted = player.press("?")
  expect footer(hinted)[0] == "Hint: roll the 4." and fields(hinted, "hints") == ["1"]
  expect player.app.setup.plan == Throw { ..straight(7, 4), start: at(1, 7) }

  expect player.press("{up}h".repeat(100) + "?").contains("Glancing")
  expect player.press("?") == hinted
}

test "a hint is for this turn, and not for the last one or one that was taken back" {
  set_time_limit(120s)
  var player = Player.after_opening("h")
  second = player.press("h")
  expect footer(second)[0] == "Hint: roll the 9." and fields(second, "hints") == ["2"]
  expect player.app.setup.plan
    == Throw { start: at(1, 0), direction: :down, strength: 9, delivery: :roll }

  again = player.press("b{left}{enter}yh")
  expect footer(again)[0] == "Hint: roll the 4."
  expect player.app.setup.plan == Throw { ..straight(7, 4), start: at(1, 7) }
  expect fields(again, "hints") == ["3"] and fields(again, "retries") == ["1"]
}
