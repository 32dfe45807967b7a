// Choosing a rival in the menu, and changing it between ends.
import ../rival { Level }
import ../sketch { at, seen_on }
import ../throw { Throw }
import ./keys { down, enter, escape, left, right, skip_ball, skip_pause, skip_rival, up }
import ./player { Player }
import ./reading { fields, footer, rival_on }

fn lists_rival_keys(screen: Str) -> Bool { fields(screen, "↑ ↓").has("change the rival") }

test "the player chooses a rival and a ground" {
  var player = Player.new()
  expect player.screen().contains("▸ Regular") and player.screen().contains("Ground 1")
  expect player.press(left).contains("Ground 99")
  expect player.press("{right}{right}{down}{down}{up}").contains("The champion plans")
  screen = player.press(enter)
  expect screen.contains("ground 2") and screen.contains("Rival: Champion")
}

test "the rival plays at the level that was chosen" {
  set_time_limit(120s)
  var replies = List<Throw>()
  for (keys, level) in [(up, Level.novice), ("", Level.regular), (down, Level.champion)] {
    var player = Player.new()
    _ = player.press("{keys}{enter}9{enter}{skip_ball}")
    before = copy player.app.contest.end
    _ = player.press(skip_rival)
    reply = player.app.contest.end.turns[1].throw
    expect reply == rival.choose(before, :rival, level)
    replies.push_unique(reply)
  }

  // Otherwise this opening couldn't tell the levels apart.
  expect replies.size == 3
}

test "between ends, Up and Down go round the rivals, and change nothing else" {
  set_time_limit(120s)
  var player = Player.after_first_end(:by_hints)
  noted = player.screen()
  expect rival_on(noted) == "Regular" and lists_rival_keys(noted) and not noted.contains("…")
  expect fields(noted, "hints") == ["6"] and fields(noted, "retries").is_empty()
  expect player.press(left) == noted and player.press(right) == noted
  expect player.press(up) == noted.replace("Rival: Regular", "Rival: Novice")
  expect player.press(up) == noted.replace("Rival: Regular", "Rival: Champion")
  expect player.press(down + down) == noted

  screen = player.press("nh{enter}{skip_ball}{skip_rival}")
  expect screen.contains("The rival rolled an 8")
  expect seen_on(screen)[3][7] == 'R' and seen_on(screen)[0][6] == 'Y'
}

test "the novice takes over the score, and plays every later end" {
  set_time_limit(120s)
  var player = Player.after_first_end(:by_hints)
  opening = player.press("{up}n")
  expect opening.contains("· end 2 ·") and fields(opening, "score") == ["2", "0"]
  expect seen_on(opening)[4][7] == 'o' and footer(opening)[0] == "You open this end."
  expect seen_on(player.press("h{enter}{skip_ball}"))[2][6] == 'Y'
  reply = player.press(skip_rival)
  expect reply.contains("The rival rolled a 6") and seen_on(reply)[4][6] == 'R'

  expect fields(player.play_end(:by_hints), "score") == ["4", "0"]
  _ = player.press("n")
  screen = player.play_end(:by_hints)
  expect fields(screen, "score") == ["6", "0"] and rival_on(screen) == "Novice"
}

test "the champion takes over, and answers in its own way" {
  set_time_limit(120s)
  var player = Player.after_first_end(:by_hints)
  expect rival_on(player.press("{down}nh{enter}")) == "Champion"
  reply = player.press(skip_ball + skip_rival)
  expect reply.contains("The rival rolled a 5")
  expect seen_on(reply)[3][6] == 'R' and seen_on(reply)[2][6] == 'Y'
}

test "a rival that takes over opens the end if the rival was due to" {
  set_time_limit(120s)
  var player = Player.after_first_end(:drifting_up)
  (keys, card, row) = each((down, 5, 2), ("", 6, 4))
  expect player.press("{keys}n").contains("The rival opens this end.")
  screen = player.press(skip_rival)
  expect screen.contains("The rival rolled a {card}") and seen_on(screen)[row][6] == 'R'
}

test "the rival can't be changed during an end" {
  var player = Player.new()
  for keys in [enter, up, enter, up, skip_ball, up] {
    screen = player.press(keys)
    expect rival_on(screen) == "Regular" and not lists_rival_keys(screen)
  }

  expect player.screen().contains("The rival is thinking…")
    and player.app.setup.plan.start == at(0, 3)
  expect rival_on(player.play_end(:from_first_free_square, :watching)) == "Regular"
}

test "the rival can't be changed behind the rules or the question about quitting" {
  set_time_limit(120s)
  var player = Player.after_first_end(:by_hints)
  noted = player.screen()
  _ = player.press("?{up}{escape}")
  expect player.press("q{up}n") == noted and rival_on(noted) == "Regular"
}

test "the rival can't be changed once the match is won, and the next menu starts on it" {
  set_time_limit(120s)
  var player = Player.after_first_end(:drifting_up)
  _ = player.press("{down}n")
  expect player.play_end(:drifting_up).contains("The rival wins the match, 12 to 0!")
  for keys in ["", skip_pause] {
    screen = player.press(keys)
    expect player.press(up) == screen and not lists_rival_keys(screen)
  }

  expect player.screen().contains("Replay of the decisive throw")
  menu = player.press("n")
  expect menu.contains("▸ Champion") and menu.contains("Ground 2")
}

test "the look back names the rival that played each end, and keeps the choice for the next" {
  var player = Player.after_first_end(:drifting_up)
  waiting = player.press(up)
  looking = player.press("b")
  expect rival_on(looking) == "Regular" and not lists_rival_keys(looking)
  expect player.press(up + down) == looking
  expect player.press("b") == waiting and rival_on(waiting) == "Novice"

  _ = player.press("n")
  _ = player.watch()
  expect rival_on(player.press("b")) == "Novice" and rival_on(player.press(up)) == "Regular"
  expect rival_on(player.press(down)) == "Novice" and rival_on(player.press("{up}b")) == "Novice"
}
