// Times the built program, to check that it keeps up with keys that are held down or pasted.
import ./game { Game }

const up = "\x1b[A"
const left = "\x1b[D"
const ctrl_c = "\x03"

// A word that's only on the page of rules.
const rules = "Glancing"

// How long "at once" may be. That has to leave room for the champion to plan once, so on a slow
// machine it goes by how long the first hint takes.
type Limit { time: Duration }

fn Limit.measure() -> Limit {
  var game = Game.start()
  game.press("\r", "Your throw")
  started = Clock.monotonic()
  game.press("h", "Hint:")
  Limit { time: max(1s, (Clock.monotonic() - started) * 8) }
}

fn Limit.check<E>(self, what: Str, act: fn() fails E) {
  started = Clock.monotonic()
  act()
  taken = Clock.monotonic() - started
  if taken >= @time { panic("{what} took {taken}") }
}

fn ask_for_hints_and_quit(limit: Limit) {
  var game = Game.start()
  game.press("\r", "Your throw")
  limit.check("Ctrl-C after 200 hints", () => game.quit("h".repeat(200) + ctrl_c, exit_code: 130))
}

fn ask_for_hints_and_change_the_throw(limit: Limit) {
  var game = Game.start()
  game.press("\r", "Your throw")
  limit.check("? after 200 hints", () => game.press("h".repeat(200) + "?", rules))
  game.press("?", "Hint: roll the 4.")
  limit.check("? after 100 changed hints", () => game.press("{up}h".repeat(100) + "?", rules))
  game.press("?", "Hint: roll the 4.")
}

fn switch_to_the_champions_choice_and_back(limit: Limit) {
  var game = Game.start()
  game.press("\r4\r   b{left}", "End 1, throw 1 of 2.")
  limit.check("? after 200 switches", () => game.press("h".repeat(200) + "?", rules))
  game.press("?", "You rolled a 4.")
  game.press("h", "The champion would have rolled a 4.")
}

fn main() {
  limit = Limit.measure()
  ask_for_hints_and_quit(limit)
  ask_for_hints_and_change_the_throw(limit)
  switch_to_the_champions_choice_and_back(limit)
}
