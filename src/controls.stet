// What each key and timer does. This runs on every pass of the view, so it changes the state only
// inside a handler, such as `if ui.is_pressed(…)`. The key help lists keys in the order that
// they're asked for here.
import extra/term_ui as ui
import ./app { App }
import ./end
import ./pitch { Side }
import ./replay { Replay }

const rival_pause = 900ms
const scene_time = 90ms
const key_scene_time = 500ms

const pause_before_replay = 3s
const replay_scene_time = 600ms
const replay_key_scene_time = 1800ms

pub fn handle_quit_key(edit app: App) {
  // q by itself never ends a match that has started, and that neither side has won.
  claim before ui.quit() {
    old app.stage is :choosing or Side.all.any(side => (old app.contest).score(side) >= 7)
  }

  if ui.is_pressed(:char('q'), help: "quit") {
    if app.is_match_under_way() { app.asks_to_quit = true } else { ui.quit() }
  }
}

pub fn handle_quit_question_keys(edit app: App) {
  if ui.is_pressed(:char('y'), help: "quit") { ui.quit() }
  if ui.is_pressed(:char('n'), help: "stay") or ui.is_pressed(:escape, help: "stay") {
    app.asks_to_quit = false
  }
}

pub fn handle_rules_keys(edit app: App) {
  if ui.is_pressed(:escape, help: "back") or ui.is_pressed(:char('?')) { app.shows_rules = false }
}

// The keys and timers of the stage, and then the keys that several stages share.
pub fn run_match(edit app: App) {
  run_stage(edit app)
  if app.can_look_back() and ui.is_pressed(:char('b'), help: "look back") { app.open_look_back() }
  if not app.asks_to_take_back() and ui.is_pressed(:char('?'), help: "rules") {
    app.shows_rules = true
  }
}

fn run_stage(edit app: App) {
  // Apart from taking throws back, the choice of rival never changes in an end or a won match.
  claim if app.chosen_rival != old app.chosen_rival
      and not ((old app).asks_to_take_back() and ui.is_pressed(:char('y')) returned true) {
    old app.stage is :choosing
      or (old app.contest.end.thrower() is none
        and Side.all.all(side => (old app.contest).score(side) < 7))
  }

  match app.stage {
    :choosing => handle_menu_keys(edit app)
    :at_rest => run_at_rest(edit app)
    :throwing(playback, _) => {
      delay = if playback.is_at_key_scene() { key_scene_time } else { scene_time }
      if ui.after("scene {playback.position}", delay) { return app.advance_throw() }
      if ui.is_pressed(:char(' '), help: "skip") { app.finish_throw() }
    }
    :replaying(Replay { playback, is_over, .. }) => {
      delay = if playback.is_at_key_scene() { replay_key_scene_time } else { replay_scene_time }
      if not is_over and is_due("replay {playback.position}", delay, "step") {
        return app.advance_replay()
      }

      if ui.is_pressed(:char('r'), help: "replay") { app.start_replay() }
      if ui.is_pressed(:char('n'), help: "new match") { app.return_to_menu() }
    }
    :looking_back(look, _) if look.asks_to_take_back => handle_take_back_keys(edit app)
    :looking_back(_, _) => handle_look_back_keys(edit app)
  }
}

fn handle_menu_keys(edit app: App) {
  handle_rival_keys(edit app)
  if ui.is_pressed(:left) { app.change_ground(-1) }
  if ui.is_pressed(:right) { app.change_ground(1) }
  if ui.is_pressed(:enter, help: "play") { app.start_match() }
}

// The sidebar lists these keys, in the menu and between ends.
fn handle_rival_keys(edit app: App) {
  // They change nothing but the choice of rival.
  claim app == App { ..old app, chosen_rival: app.chosen_rival }

  if ui.is_pressed(:up) { app.change_rival(-1) }
  if ui.is_pressed(:down) { app.change_rival(1) }
}

fn run_at_rest(edit app: App) {
  match app.contest.end.thrower() {
    some(:you) => handle_planning_keys(edit app)
    some(:rival) => if is_due("rival", rival_pause, "hurry") { app.let_rival_throw() }
    none if app.is_between_ends() => handle_between_ends_keys(edit app)
    none => if is_due("result", pause_before_replay, "replay") { app.start_replay() }
  }
}

// A pause that Space cuts short.
fn is_due(timer: Str, delay: Duration, help: Str) -> Bool {
  ui.after(timer, delay) or ui.is_pressed(:char(' '), help: help)
}

// The sidebar lists these keys beside what they change.
fn handle_planning_keys(edit app: App) {
  if ui.is_pressed(:up) { app.setup.move_start(0, -1) }
  if ui.is_pressed(:down) { app.setup.move_start(0, 1) }
  if ui.is_pressed(:left) { app.setup.move_start(-1, 0) }
  if ui.is_pressed(:right) { app.setup.move_start(1, 0) }
  if ui.is_pressed(:char('d')) { app.setup.turn_direction() }
  if ui.is_pressed(:char('l')) { app.setup.switch_delivery() }
  if ui.is_pressed(:char('v')) { app.shows_outcome = not app.shows_outcome }
  for card in end.all_cards {
    if ui.is_pressed(:char(Char(u8('0' + card)))) { app.pick_card(card) }
  }

  if ui.is_pressed(:enter, help: "throw") { app.throw_as_planned() }
  if ui.is_pressed(:char('h'), help: "hint") { app.give_hint() }
}

fn handle_between_ends_keys(edit app: App) {
  handle_rival_keys(edit app)

  // This isn't Space, or a late attempt to skip the last throw would sweep its result away.
  if ui.is_pressed(:char('n'), help: "next end") { app.start_next_end() }
}

// The sidebar lists the arrows.
fn handle_look_back_keys(edit app: App) {
  proved require app.stage is :looking_back(_, _)

  // These keys change nothing but the look back, or close it.
  claim app == (old app).without_look_back()
    or app.without_look_back() == (old app).without_look_back()

  // While it's open, only an arrow goes to another throw, so h and Enter stay on this one.
  claim if App.close_look_back never called
      and old app.stage is :looking_back(was, _)
      and app.stage is :looking_back(look, _)
      and look.place != was.place {
    any ui.is_pressed(key) returned true { key is :left | :right | :up | :down }
  }

  if edit app.stage is :looking_back(look, _) {
    if ui.is_pressed(:left) { look.change_throw(app.contest, -1) }
    if ui.is_pressed(:right) { look.change_throw(app.contest, 1) }
    if ui.is_pressed(:up) { look.change_end(app.contest, -1) }
    if ui.is_pressed(:down) { look.change_end(app.contest, 1) }
    if look.is_yours(app.contest) {
      other = if look.shows_champion { "your throw" } else { "champion" }
      if ui.is_pressed(:char('h'), help: other) { look.switch_champion(app.contest) }
      if ui.is_pressed(:enter, help: "try again") { look.asks_to_take_back = true }
    }
  }

  if ui.is_pressed(:escape, help: "back") or ui.is_pressed(:char('b'), help: "back") {
    app.close_look_back()
  }
}

fn handle_take_back_keys(edit app: App) {
  proved require app.asks_to_take_back()

  // Without a y, nothing changes outside the look back, which stays on the same throw.
  claim if ui.is_pressed(:char('y')) never returned true {
    app.without_look_back() == (old app).without_look_back()
      and old app.stage is :looking_back(was, _)
      and app.stage is :looking_back(look, _)
      and look.place == was.place
      and look.shown == was.shown
  }

  if ui.is_pressed(:char('y'), help: "take back") { return app.take_back() }
  if ui.is_pressed(:char('n'), help: "cancel") or ui.is_pressed(:escape, help: "cancel") {
    if edit app.stage is :looking_back(look, _) { look.asks_to_take_back = false }
  }
}
