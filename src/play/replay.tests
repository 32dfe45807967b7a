// The replay of the decisive throw, and the way on to a new match.
import ../end { Turn }
import ../film
import ../measure
import ../replay { Replay }
import ../sketch { lines_of, seen_on, without_rough }
import ../words
import ./keys { enter, skip_pause }
import ./player { Player }

test "the match ends with a replay of the decisive throw" {
  var player = Player.against(:novice), screen = player.play_end(:from_first_free_square, :watching)
  while screen.contains("next end") {
    _ = player.press("n")
    screen = player.play_end(:from_first_free_square, :watching)
  }

  expect screen.contains("That throw decided it. The rival wins the match")
  turn = player.app.contest.decisive_turn() else panic("there's no decisive throw")
  turns = player.app.contest.end.turns
  next = (turns.find(turn) else panic("it wasn't thrown")) + 1
  after = turns.get(next)?.before else player.app.contest.end.pitch
  expect player.app.playback()?.current().pitch == after

  expect player.press("r").contains("Replay of the decisive throw")
  expect player.app.playback()?.current().pitch == turn.before

  expect player.press("n").contains("Ground 2") and player.screen().contains("▸ Novice")
  expect player.press(enter).count("score     0") == 2
}

test "the replay slowly draws each scene of the decisive throw, and then the result" {
  var player = Player.after_win()
  contest = copy player.app.contest
  turn = contest.decisive_turn() else panic("there's no decisive throw")
  scenes = film.scenes(turn)
  result = "You win the match, {contest.score(:you)} to {contest.score(:rival)}!"
  expect player.screen().contains(result)

  _ = player.press(skip_pause)
  for index, scene in scenes {
    screen = player.screen()
    if not scene.is_airborne() {
      expect without_rough(seen_on(screen)) == without_rough(lines_of(scene.pitch, 9))
    }

    if index + 1 == scenes.size { break }
    expect screen.contains(words.caption(scene))
    delay = player.session.next_timeout() else panic("the replay stopped early")
    expect delay >= 500ms
    player.session.advance(delay)
  }

  // The points are those that the throw left, and not those at the close of the end.
  lead = measure.lead(scenes[scenes.size - 1].pitch)
  expect lead != measure.lead(contest.end.pitch)
  expect player.screen().contains(words.standing(lead)) and player.screen().contains(result)
  expect player.session.next_timeout() is none
}

// A wedge with a force of 1 moves nothing, so it's the only hit that can be a film's last scene.
test "a replay that ends in a wedge says that its last 1 is lost, and then gives the result" {
  thrower = Player.before_wedge().app
  turn = Turn { side: :you, throw: thrower.setup.plan, before: thrower.contest.end.pitch }
  var player = Player.after_win()
  player.app.stage = :replaying(Replay.new(turn))
  screens = player.watch_film()
  [wedge, verdict] = screens.last_items(2) else panic("the replay is too short")
  expect wedge.contains("Your ball wedges between two balls, and its last 1 is lost.")
  expect verdict.contains("You rolled an 8 into two balls.")
  expect verdict.contains("That throw decided it. You win the match")
}
