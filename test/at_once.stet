// Times the built program, to check that it keeps up with keys that are held down or pasted.
import ./game { Game }
import ./keys { ctrl_c, down, enter, left, right, skip_ball, skip_rival, space, up }

// A word that's only on the page of rules.
const rules = "Glancing"

// These keys start a match, roll the 4 and skip to the player's next turn.
const opening = "{enter}4{enter}{skip_ball}{skip_rival}"

const cards_in_hand = 6

// Up and Enter at each turn lose an end. The rival may answer a throw with all of its cards, and
// any Space that's left over does nothing at the player's turn.
const lost_turn = up + enter + skip_ball + skip_rival.repeat(cards_in_hand)
const lost_end = lost_turn.repeat(cards_in_hand)

// The rival takes the first end, so it opens the second, which wins it the match.
const lost_match = "{lost_end}n{skip_rival}{lost_end}"

// Space moves the replay on by one scene, and this is more than it has.
const skip_replay = space.repeat(40)

// How long "at once" may be. That has to leave room for the champion to plan once, so on a slow
// machine it goes by how long the first hint takes.
type Limit { time: Duration }

fn Limit.measure() -> Limit {
  var game = Game.start()
  game.press(enter, "Your throw")
  started = Clock.monotonic()
  game.press("h", "Hint:")
  Limit { time: max(500ms, (Clock.monotonic() - started) * 8) }
}

fn Limit.check<E>(self, what: Str, act: fn() fails E) {
  started = Clock.monotonic()
  act()
  taken = Clock.monotonic() - started
  if taken >= @time { panic("{what} took {taken}") }
}

fn ask_for_hints_and_quit(limit: Limit) {
  var game = Game.start()
  game.press(enter, "Your throw")
  limit.check("Ctrl-C after 200 hints", () => game.quit("h".repeat(200) + ctrl_c, exit_code: 130))
}

fn ask_for_hints_and_change_the_throw(limit: Limit) {
  var game = Game.start()
  game.press(enter, "Your throw")
  limit.check("? after 200 hints", () => game.press("h".repeat(200) + "?", rules))
  game.press("?", "Hint: roll the 4.")
  limit.check("? after 100 changed hints", () => game.press("{up}h".repeat(100) + "?", rules))
  game.press("?", "Hint: roll the 4.")
}

fn switch_to_the_champions_choice_and_back(limit: Limit) {
  var game = Game.start()
  game.press("{opening}b{left}", "End 1, throw 1 of 2.")
  limit.check("? after 200 switches", () => game.press("h".repeat(200) + "?", rules))
  game.press("?", "You rolled a 4.")
  game.press("h", "The champion would have rolled a 4.")
}

// A screen that waits for the player, the keys that reach it, and something that it shows.
data Screen { way_in: Text, shows: Text, asks_before_quitting: Bool = true }

const screens: List<Screen> = [
  Screen { way_in: "", shows: "enter play", asks_before_quitting: false },
  Screen { way_in: enter, shows: "You open this end." },
  Screen { way_in: opening, shows: "b look back" },
  Screen { way_in: "{opening}b", shows: "End 1, throw 2 of 2." },
  Screen { way_in: "{opening}b{left}", shows: "End 1, throw 1 of 2." },
  Screen { way_in: "{opening}b{left}{enter}", shows: "Take back 2 throws" },
  Screen { way_in: enter + lost_end, shows: "next end" },
  Screen {
    way_in: enter + lost_match + skip_replay,
    shows: "That throw decided it.",
    asks_before_quitting: false,
  },
]

// Each of the game's keys, and then the ways to leave a screen and come back to it.
fn Screen.moves(self) -> List<Text> {
  var moves: List<Text> =
    [up, down, right, left, enter, space] + "456789dlvhbnry?".char_list().map(key => "{key}")
  moves += ["??", "bb", "b{left}b", "{enter}n"]
  if @asks_before_quitting { moves.push("qn") }
  moves
}

// Each move is repeated by itself, and then with h between, since that's the key that plans.
fn repeat_each_move_on_each_screen(limit: Limit) {
  for screen in screens {
    for move in screen.moves() {
      var game = Game.start()
      game.press(screen.way_in, screen.shows)
      keys = move.repeat(50) + "{move}h".repeat(50) + ctrl_c
      limit.check("Ctrl-C after {move} at {screen.shows}", () => game.quit(keys, exit_code: 130))
    }
  }
}

fn main() {
  limit = Limit.measure()
  repeat_each_move_on_each_screen(limit)
  ask_for_hints_and_quit(limit)
  ask_for_hints_and_change_the_throw(limit)
  switch_to_the_champions_choice_and_back(limit)
}
