// Times the built program, to check that it keeps up with keys that are held down or pasted.
import ./game { Game }

const up = "\x1b[A"
const down = "\x1b[B"
const right = "\x1b[C"
const left = "\x1b[D"
const ctrl_c = "\x03"

// A word that's only on the page of rules.
const rules = "Glancing"

// How long "at once" may be. That has to leave room for the champion to plan once, so on a slow
// machine it goes by how long the first hint takes.
type Limit { time: Duration }

fn Limit.measure() -> Limit {
  var game = Game.start()
  game.press("\r", "Your throw")
  started = Clock.monotonic()
  game.press("h", "Hint:")
  Limit { time: max(500ms, (Clock.monotonic() - started) * 8) }
}

fn Limit.check<E>(self, what: Str, act: fn() fails E) {
  started = Clock.monotonic()
  act()
  taken = Clock.monotonic() - started
  if taken >= @time { panic("{what} took {taken}") }
}

fn ask_for_hints_and_quit(limit: Limit) {
  var game = Game.start()
  game.press("\r", "Your throw")
  limit.check("Ctrl-C after 200 hints", () => game.quit("h".repeat(200) + ctrl_c, exit_code: 130))
}

fn ask_for_hints_and_change_the_throw(limit: Limit) {
  var game = Game.start()
  game.press("\r", "Your throw")
  limit.check("? after 200 hints", () => game.press("h".repeat(200) + "?", rules))
  game.press("?", "Hint: roll the 4.")
  limit.check("? after 100 changed hints", () => game.press("{up}h".repeat(100) + "?", rules))
  game.press("?", "Hint: roll the 4.")
}

fn switch_to_the_champions_choice_and_back(limit: Limit) {
  var game = Game.start()
  game.press("\r4\r   b{left}", "End 1, throw 1 of 2.")
  limit.check("? after 200 switches", () => game.press("h".repeat(200) + "?", rules))
  game.press("?", "You rolled a 4.")
  game.press("h", "The champion would have rolled a 4.")
}

const opening = "\r4\r   "

// Up and Enter at each turn, with enough presses of Space to skip the rival's throws.
const lost_end = "{up}\r{" ".repeat(13)}".repeat(6)

// A screen that waits for the player, the keys that reach it, and something that it shows.
data Screen { way_in: Text, shows: Text, asks_before_quitting: Bool = true }

const screens: List<Screen> = [
  Screen { way_in: "", shows: "enter play", asks_before_quitting: false },
  Screen { way_in: "\r", shows: "You open this end." },
  Screen { way_in: opening, shows: "b look back" },
  Screen { way_in: "{opening}b", shows: "End 1, throw 2 of 2." },
  Screen { way_in: "{opening}b{left}", shows: "End 1, throw 1 of 2." },
  Screen { way_in: "{opening}b{left}\r", shows: "Take back 2 throws" },
  Screen { way_in: "\r{lost_end}", shows: "next end" },
  Screen {
    way_in: "\r{lost_end}n  {lost_end}{" ".repeat(40)}",
    shows: "That throw decided it.",
    asks_before_quitting: false,
  },
]

// Each of the game's keys, and then the ways to leave a screen and come back to it.
fn Screen.moves(self) -> List<Text> {
  var moves: List<Text> =
    [up, down, right, left] + "\r 456789dlvhbnry?".char_list().map(key => "{key}")
  moves += ["??", "bb", "b{left}b", "\rn"]
  if @asks_before_quitting { moves.push("qn") }
  moves
}

// Each move is repeated by itself, and then with h between, since that's the key that plans.
fn repeat_each_move_on_each_screen(limit: Limit) {
  for screen in screens {
    for move in screen.moves() {
      var game = Game.start()
      game.press(screen.way_in, screen.shows)
      keys = move.repeat(50) + "{move}h".repeat(50) + ctrl_c
      limit.check("Ctrl-C after {move} at {screen.shows}", () => game.quit(keys, exit_code: 130))
    }
  }
}

fn main() {
  limit = Limit.measure()
  repeat_each_move_on_each_screen(limit)
  ask_for_hints_and_quit(limit)
  ask_for_hints_and_change_the_throw(limit)
  switch_to_the_champions_choice_and_back(limit)
}
