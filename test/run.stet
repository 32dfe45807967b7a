// Types into the built program, and checks what it draws.
//
// This is one short tour: a throw, the look back, taking back, a hint and quitting. It shows that
// real keys and timers get through. The tests in src/play check whole screens.
import ./game { Game }
import ./keys { enter, left }

fn main() {
  var game = Game.start()
  game.press("{enter}4{enter}", "You rolled a 4.")
  game.wait_for("b look back")
  game.press("b{left}{enter}", "Take back 2 throws, and play on from there?")
  game.press("yh", "Hint: roll the 4.")
  game.press("q", "Quit this match? It will be lost.")
  game.quit("y", exit_code: 0)
}
