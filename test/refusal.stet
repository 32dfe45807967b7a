// Runs the built program at a terminal, with its input or its output somewhere else.
import exec
import io
import settings
import tasks

const refusal =
  "boules: can't use the terminal: there's no terminal to read keys from or to draw on\r\n"

fn expect_refusal(what: Str, input: exec.Stdio, output: exec.Stdio) {
  program = settings.program("PROGRAM") else panic("PROGRAM isn't set")
  options = exec.Start { input, output, error: :terminal, input_permit: exec.any_input() }
  :started(child) = exec.start(program, options) else panic("it didn't start")

  // It may have exited already, and closed the pipe.
  if input is :pipe and Exec.stream(child, :input) is some(pipe) {
    pipe.add("q".bytes) catch _ {}
  }

  terminal = Exec.stream(child, if input is :terminal { :input } else { :output })
    else panic("it has no terminal")
  var shown = List<u8>()
  while tasks.limit_waits(10s, () => terminal.next()) is some(bytes) { shown.extend(bytes) }
  said = shown.utf8_lossy()
  if said != refusal { panic("with {what}, it said {said}") }
  if exec.wait_for_end(child) is not :exited(1) { panic("with {what}, it didn't exit with 1") }
}

fn main() {
  io.save("empty", "")
  expect_refusal("piped input", input: :pipe, output: :terminal)
  expect_refusal("input from a file", input: :file("empty", :read), output: :terminal)
  expect_refusal("input from /dev/null", input: :discard, output: :terminal)
  expect_refusal("piped output", input: :terminal, output: :pipe)
}
