// Chooses what's said below the pitch at each stage. The sentences themselves are in words.stet.
import ./app { App }
import ./contest { Contest }
import ./film { Playback }
import ./look_back { LookBack }
import ./measure
import ./replay { Replay }
import ./words

// The two lines: what has happened, and what comes next.
pub fn lines(app: App) -> (Text, Text) {
  match app.stage {
    :choosing => (words.object_of_the_game, words.motto)
    :at_rest => resting_lines(app)
    :throwing(playback, _) => (live_caption(playback), "")
    :replaying(replay) => replay_lines(replay, app.contest)
    :looking_back(look, _) => look_back_lines(look, app.contest)
  }
}

fn resting_lines(app: App) -> (Text, Text) {
  contest = app.contest
  setup = app.setup
  news = if setup.hint is :showing { words.hint(setup.plan) } else { words.news(contest.end) }
  if app.preview() is some(scenes) { return (news, words.forecast(scenes, app.shows_outcome)) }

  prompt: Text = match contest.end.thrower() {
    some(:you) => words.start_is_taken
    some(:rival) => words.rival_is_thinking
    none => words.result(contest)
  }

  (news, prompt)
}

// At full speed, only the hits last long enough to read.
fn live_caption(playback: Playback) -> Text {
  scenes = playback.so_far()
  if scenes.last_where(scene => scene.is_hit()) is some(hit) { return words.caption(hit) }
  words.caption(scenes[0])
}

fn replay_lines(replay: Replay, contest: Contest) -> (Text, Text) {
  scene = replay.playback.current()
  if not replay.is_over { return (words.caption(scene), words.replay_title) }
  (words.report(replay.turn, replay.playback.scenes, scene.pitch), words.verdict(contest))
}

fn look_back_lines(look: LookBack, contest: Contest) -> (Text, Text) {
  story: Text = if not look.shows_champion {
    words.news(look.shown.end)
  } else if look.matches_real_throw(contest) {
    words.champion_agrees
  } else {
    words.champions_choice(look.turn().throw, measure.lead(look.shown.end.pitch))
  }

  if look.asks_to_take_back {
    return (story, words.take_back_question(look.throws_to_take_back(contest)))
  }

  (story, words.position(contest, look.place))
}
