// These tests run the real main on a simulated machine.
import server/scenarios { CommandResult, run_command, write_file }

const commuter: Str = embed "../examples/commuter.json"

fn with_tool(scene: fn()) {
  scenarios.run(main, autostart: false, files: [("commuter.json", commuter)], scene)
}

fn refusal(message: Str) -> CommandResult {
  CommandResult { exit_code: 2, stderr: "current-tables: {message}\n" }
}

test "reads a design" with scenarios {
  with_tool(() => {
    expect run_command("commuter.json") == CommandResult { stdout: "61 speeds by 45 torques\n" }
    expect run_command("x.json") == refusal(`"x.json": no such file or folder`)
    expect run_command("--help").stdout.contains("usage")
  })
}

// Each mistake is one replacement in a good design.
table Mistake    | good: Str | bad: Str  | message: Str {
  no_poles       | `": 15,`  | `": 0,`   | `"motor.pole_pairs": must be 1 to 100`
  negative       | "42"      | "-42"     | `"battery.min_volts": must be 0.001 to 1000`
  too_precise    | "42"      | "42.0001" | `"battery.min_volts": must have at most 3 digits after the point`
  misspelled     | "eddy"    | "edy"     | `"motor": line 9: edy_watts isn't allowed here. Did you mean eddy_watts?`
  uneven_speeds  | "1500"    | "1510"    | `"axes": max_rpm must be 1 to 255 times step_rpm, exactly`
  many_speeds    | "1500"    | "6400"    | `"axes": max_rpm must be 1 to 255 times step_rpm, exactly`
  uneven_torques | "0.5"     | "0.3"     | `"axes": max_newton_meters must be 1 to 255 times step_newton_meters, exactly`
  fine_step      | "0.01"    | "0.001"   | "motor.max_amps must be 1 to 32,767 times axes.step_amps"
  coarse_step    | "0.01"    | "46"      | "motor.max_amps must be 1 to 32,767 times axes.step_amps"
}

test "says what's wrong with a design" with scenarios {
  mistake = each(Mistake.all)
  with_tool(() => {
    write_file("bad.json", commuter.replace(mistake.good, mistake.bad))
    expect run_command("bad.json") == refusal("the design is invalid: {mistake.message}")
  })
}
