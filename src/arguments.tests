// These run the real main on a simulated machine, since --help ends the program by itself.
import server/scenarios { CommandResult, run_command }
import ./main

test "the only argument that it takes is --help" with scenarios {
  scenarios.run(main.main, autostart: false, () => {
    refusal = "boules: it doesn't take any operands (see --help)\n"
    expect run_command("extra") == CommandResult { exit_code: 2, stderr: refusal }

    help = run_command("--help")
    expect help.exit_code == 0 and help.stdout.starts_with("usage: boules\n")
  })
}
