// Runs the real main on a simulated machine. The tests that do so are in command/, by subject.
import server/scenarios { CommandResult, run_command }

// Runs the scene on a machine where the two files are named `fleet` and `air`.
pub fn with_files(fleet: [u8], air: [u8], scene: fn()) {
  scenarios.run(main, autostart: false, files: [("fleet", fleet), ("air", air)], scene)
}

pub fn rate(fleet: [u8], air: [u8], options: Str) -> CommandResult {
  var result = CommandResult {}
  with_files(fleet, air, () => { result = run_command("fleet air {options}") })
  result
}

pub fn refusal(message: Str) -> CommandResult {
  CommandResult { exit_code: 2, stderr: "loadtables: {message}\n" }
}
