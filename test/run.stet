// Types into the built program, and checks what it draws.
//
// Keep this to starting, a key or two and quitting. Test whole screens with a ui.Session.
import ./game { Game }

fn main() {
  var game = Game.start()
  game.press("\r4\r", "You rolled a 4.")
  game.wait_for("b look back")
  game.press("b\x1b[D\r", "Take back 2 throws, and play on from there?")
  game.press("yh", "Hint: roll the 4.")
  game.press("q", "Quit this match? It will be lost.")
  game.quit("y", exit_code: 0)
}
