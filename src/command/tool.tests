// The tests in this folder run the real main on a simulated machine, with these helpers.
import json
import server/scenarios { CommandResult, run_command, write_file }
import ../main
import ../samples

// The machine starts with two designs, round.json and other.json.
pub fn with_tool(scene: fn()) {
  round = json.encode(samples.round)
  other = json.encode(samples.plausible(1))
  scenarios.run(
    main.main,
    autostart: false,
    files: [("round.json", round), ("other.json", other)],
    scene,
  )
}

pub fn run_design(source: Str, folder: Str = "out") -> CommandResult {
  write_file("design.json", source)
  run_command("design.json {folder}")
}

pub fn refusal(message: Str) -> CommandResult {
  CommandResult { exit_code: 2, stderr: "current-tables: {message}\n" }
}
