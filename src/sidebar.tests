import ./app { Help }
import ./contest { Contest }
import ./ground { Ground }
import ./moves { throw_away_the_rest }
import ./replay { Replay }
import ./sketch { at, straight }

fn sidebar_frame(app: App) -> tui.Frame {
  var session = ui.Session.new((28, picture.height))
  session.render((edit provider) => with ui.View = edit provider { show(app) })
}

fn sidebar_lines(app: App) -> List<Text> {
  sidebar_frame(app).text().trim().lines().map(line => "{line.trim()}")
}

fn distance_lines(app: App) -> List<Text> {
  sidebar_lines(app).filter(line => line.starts_with("distance²"))
}

// The jack is at (7, 4). You've thrown a ball to (9, 2), and the rival to (4, 1) and then (6, 4).
fn app_in_play() -> App {
  var contest = Contest.on(1, Ground.smooth(at(7, 4)), :champion)
  contest.play(:you, straight(2, 9))
  contest.play(:rival, straight(1, 4))
  contest.play(:rival, straight(4, 6))
  App { chosen_rival: :champion, contest, stage: :at_rest }
}

// The rest of the balls go along the top and bottom boards, so the rival takes one point.
fn app_after_end() -> App {
  var app = app_in_play()
  throw_away_the_rest(edit app.contest)
  app
}

test "each side has its own cards and distances, and the player's choices follow" {
  expect sidebar_lines(app_in_play()) == [
    "● You",
    "score     0",
    "cards     4 5 6 7 8 ·",
    "distance² 8",
    "",
    "○ Rival: Champion",
    "score     0",
    "cards     · 5 · 7 8 9",
    "distance² 1 18",
    "",
    "Your throw",
    "arrows    starting square",
    "d         → straight",
    "4 to 9    card 6",
    "l         roll",
    "v         to first hit",
  ]
}

test "each side has its own score, and its nearest four distances" {
  expect sidebar_lines(app_after_end()) == [
    "● You",
    "score     0",
    "cards     · · · · · ·",
    "distance² 8 16 17 17",
    "",
    "○ Rival: Champion",
    "score     1",
    "cards     · · · · · ·",
    "distance² 1 16 17 18",
    "",
    "Next end",
    "↑ ↓       change the rival",
  ]
}

test "the counts of help are under your distances, and leave room for the choices" {
  lines = sidebar_lines(App { ..app_in_play(), help: Help { hint_count: 12, retry_count: 3 } })
  expect lines[3..7] == ["distance² 8", "hints     12", "retries   3", ""]
  expect lines.last() == "v         to first hit"
  expect sidebar_lines(App { ..app_in_play(), help: Help { retry_count: 1 } })[3..6]
    == ["distance² 8", "retries   1", ""]
}

test "the choices follow the plan" {
  var app = app_in_play()
  app.setup.turn_direction()
  app.pick_card(8)
  app.setup.switch_delivery()
  app.shows_outcome = true
  expect sidebar_lines(app).last_items(4)
    == ["d         ↗ up", "4 to 9    card 8", "l         lob", "v         whole outcome"]
}

test "only the card that's picked stands out" {
  var app = app_in_play()
  app.pick_card(7)
  marked = sidebar_frame(app).runs().flat_map(runs => runs.filter(run => run.style.reverse))
  expect marked.map(run => (run.text, run.style.color)) == [("7", picture.color_of(:steel(:you)))]
}

test "in a replay, the distances are those of the scene on the screen" {
  var app = app_after_end()
  turn = app.contest.end.turns[2]
  app.stage = :replaying(Replay.new(turn))
  expect distance_lines(app) == ["distance² 8", "distance² 18"]

  for _ in 0..5 { app.advance_replay() }
  expect distance_lines(app) == ["distance² 8", "distance² 4 18"]
}
