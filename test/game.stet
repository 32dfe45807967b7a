// Runs the built program, PROGRAM, on a terminal of its own, for the scripts beside this file.
import exec
import net
import settings
import tasks
import extra/tui

// `screen` is a terminal emulator, on which the program's output is played.
pub type Game { child: exec.Child, terminal: net.ConnId, screen: tui.Pane }

// Returns once the menu is showing.
pub fn Game.start() -> Game {
  program = settings.program("PROGRAM") else panic("PROGRAM isn't set")
  options = exec.Start {
    input: :terminal,
    output: :terminal,
    rows: 24,
    columns: 80,
    input_permit: exec.any_input(),
  }

  :started(child) = exec.start(program, options) else panic("it didn't start")
  terminal = Exec.stream(child, :input) else panic("it has no terminal")
  var game = Game { child, terminal, screen: tui.Pane.new(80, 24, 0) }
  game.wait_for("Boules on Squared Gravel")
  game
}

// Returns none once the program has exited. It's patient, so that a slow key can be timed.
fn Game.next_output(self) -> List<u8>? { tasks.limit_waits(60s, () => @terminal.next()) }

pub fn Game.wait_for(edit self, text: Str) {
  while not @screen.frame(0).text().contains(text) {
    output = @next_output() catch _ { none }
    _ = @screen.push(output else panic("it didn't show {text}, but {@screen.frame(0).text()}"))
  }
}

// Types these keys together, and waits for the screen to show the text.
pub fn Game.press(edit self, keys: Str, text: Str) {
  @terminal.add(keys.bytes)
  @wait_for(text)
}

// Types these keys together, and waits for the program to exit with this code.
pub fn Game.quit(self, keys: Str, exit_code: Int) {
  @terminal.add(keys.bytes)

  // Read to the end, since it can't end while the terminal's buffer is full.
  while @next_output() is not none {}
  if not (exec.wait_for_end(@child) is :exited(code) and code == exit_code) {
    panic("it didn't exit with {exit_code}")
  }
}
