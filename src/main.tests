// The tests here and in commands/ run the real main on a simulated machine.
import server/scenarios { CommandResult, run_command, write_file }
import ./samples { wharf_file }

pub fn with_tool(scene: fn()) { scenarios.run(main, autostart: false, scene) }

// Saves the yard as y.yard, and runs a command on it. This has to be inside `with_tool`.
pub fn shunt(command: Str, yard_file: [u8], options: Str = "") -> CommandResult {
  write_file("y.yard", yard_file)
  run_command("{command} y.yard {options}")
}

pub fn printed(lines: Str) -> CommandResult { CommandResult { stdout: "{lines}\n" } }

pub fn refusal(exit_code: u8, message: Str) -> CommandResult {
  CommandResult { exit_code, stderr: "shunt: {message}\n" }
}

test "a file that's missing or has a mistake is refused by name" with scenarios {
  with_tool(() => {
    expect run_command("solve missing") == refusal(2, "missing: no such file or folder")
    expect shunt("solve", "track a 1\ngoal b:")
      == refusal(2, "y.yard:2: no earlier line has a track named b")
  })
}

test "only session has --open-end, and it takes no value" with scenarios {
  with_tool(() => {
    expect run_command("session --help").stdout.contains("--open-end")
    for (command, options) in [
      ("deal", "--par 4 --open-end"),
      ("solve", "--open-end"),
      ("survey", "--open-end"),
      ("session", "--par 4 --open-end=yes"),
    ] {
      refused = shunt(command, wharf_file, options)
      expect refused.exit_code == 2 and refused.stdout == "" and refused.stderr.contains("open-end")
    }
  })
}
