// What a run leaves in its folder, above all when something gets in its way.
import file_details
import io
import json
import server/scenarios {
  CommandResult, check_concurrent, main_host, power_loss, read_file, read_file_bytes, run_command,
  set_disk_fault, write_file,
}
import sim
import ../design { Axes, Design }
import ../examples { commuter_design }
import ../samples
import ./tool { refusal, run_design, with_tool }

const small_commuter = Design {
  ..commuter_design,
  axes: Axes { ..commuter_design.axes, step_rpm: 250, step_newton_meters: 2, step_amps: 1 },
}

test "makes a missing folder, and those above it" with scenarios {
  with_tool(() => {
    expect run_design(json.encode(small_commuter), "a/b/out")
      == CommandResult { stdout: "7 speeds by 12 torques, with 38 marked unreachable\n" }
    expect files_in("a/b/out").all(file => file is not none)
  })
}

test "a file that has the folder's name is left alone" with scenarios {
  with_tool(() => {
    write_file("taken", "not a folder\n")
    result = run_design(json.encode(small_commuter), "taken")
    expect result.exit_code == 3 and result.stdout == "" and result.stderr.contains("folder")
    expect read_file("taken") == "not a folder\n"
  })
}

test "never overwrites the design" with scenarios {
  with_tool(() => {
    write_file("table.bin", json.encode(samples.round))
    expect run_command("table.bin .") == refusal("table.bin would overwrite the design")
    expect read_file("table.bin") == json.encode(samples.round)
  })
}

test "a design in the folder is left as it was, whichever output's name it has" with scenarios {
  name = each(file_names)
  with_tool(() => {
    write_file("out/{name}", json.encode(small_commuter))
    before = files_in("out")
    expect run_command("out/{name} out") == refusal("{name} would overwrite the design")
    expect files_in("out") == before
  })
}

test "two runs into one folder act as if one ran after the other" with scenarios {
  with_tool(() => check_concurrent("round.json out", "other.json out"))
}

const file_names: List<Text> = ["table.csv", "efficiency.csv", "top_speed.csv", "table.bin"]

fn files_in(folder: Str) -> List<List<u8>?> {
  file_names.map(name => read_file_bytes("{folder}/{name}"))
}

test "whatever fails, each file is whole, and table.bin is never newer than its reports"
    with scenarios {
  is_replacing = each(false, true)
  with_tool(() => {
    expect run_command("other.json expected").exit_code == 0
    if is_replacing { expect run_command("round.json out").exit_code == 0 }
    (before, after) = (files_in("out"), files_in("expected"))

    var exit_code = -1
    simulate(() => { exit_code = run_command("other.json out").exit_code })
    power_loss()

    found = files_in("out")
    for index, file in found { expect file == before[index] or file == after[index] }
    if exit_code == 0 or found[3] == after[3] { expect found == after }
  })
}

const max_file_operations = 90

// A disk may keep a later rename and lose an earlier one. `simulate` seldom chooses that, so this
// tries many choices of what's kept, at every moment.
test "whichever renames outlast a power cut, table.bin is never newer than its reports"
    with scenarios {
  operation = each(1..=max_file_operations)
  with_tool(() => {
    expect run_command("other.json expected").exit_code == 0
    expect run_command("round.json out").exit_code == 0
    (before, after) = (files_in("out"), files_in("expected"))

    (_, paused) = sim.pause_at_file_operation(
      operation,
      1m,
      () => run_command("other.json out"),
      _ => main_host().edit_disk((edit disk) => copy disk),
    )
    if operation == max_file_operations { expect paused is none }
    running = paused else return
    for seed in 0..32 {
      var disk = copy running
      disk.restart(seed)
      found = file_names.map(name => copy disk.files.get("out/{name}"))
      for index, file in found { expect file == before[index] or file == after[index] }
      if found[3] == after[3] { expect found == after }
    }
  })
}

// So whatever stops a run while it's making a file, be it a failure, a kill or a failed check, the
// old results are all still there.
test "no file is replaced until all four new ones are written" with scenarios {
  set_time_limit(120s)
  operation = each(1..=max_file_operations)
  with_tool(() => {
    expect run_command("round.json out").exit_code == 0
    before = files_in("out")

    (result, paused) = simulate(
      only: [],
      () => sim.pause_at_file_operation(
        operation,
        1m,
        () => run_command("other.json out"),
        _ => main_host().edit_disk((edit disk) => copy disk.files),
      ),
    )
    expect result.exit_code == 0
    files = paused else return
    if file_names.map(name => copy files.get("out/{name}")) == before { return }

    // Each may still have its temporary name.
    for new_file in files_in("out") { expect files.any((_, contents) => new_file == contents) }
  })
}

// As `mv out kept; mkdir out` does.
fn move_aside() {
  io.rename("out", "kept") catch e { panic("{e}") }
  io.make_folders("out") catch e { panic("{e}") }
}

test "whenever the folder is moved aside, a run's files stay together" with scenarios {
  operation = each(1..=max_file_operations)
  with_tool(() => {
    expect run_command("other.json expected").exit_code == 0
    expect run_command("round.json out").exit_code == 0
    (before, after, nothing) = (files_in("out"), files_in("expected"), files_in("nowhere"))

    (result, moved) = sim.pause_at_file_operation(
      operation,
      1m,
      () => run_command("other.json out"),
      _ => main_host().run_function(() => move_aside()),
    )
    if moved is none { return }
    found = (files_in("kept"), files_in("out"))
    expect result.exit_code == 0
    expect found == (after, nothing) or found == (before, after)
  })
}

test "a full disk leaves the old files" with scenarios {
  with_tool(() => {
    expect run_command("round.json out").exit_code == 0
    before = files_in("out")
    set_disk_fault(:full)
    expect run_command("other.json out").exit_code == 3
    set_disk_fault(:ok)
    expect files_in("out") == before
  })
}

// The cores may get to their files in any order.
fn expect_failure_to_keep_old_files(spoil: fn()) {
  with_tool(() => {
    expect run_command("round.json out").exit_code == 0
    before = files_in("out")
    spoil()
    simulate(only: [], () => { expect run_command("other.json out").exit_code == 3 })
    expect files_in("out") == before
  })
}

test "a disk with room for only some of the new files keeps all the old ones" with scenarios {
  free_bytes = each(200, 600, 2_400, 2_800)  // They take 2,810, and table.csv is 2,243 of that.
  expect_failure_to_keep_old_files(() => {
    main_host().edit_disk((edit disk) => { disk.free_bytes = free_bytes })
  })
}

fn make_read_only(name: Str) {
  file_details.chmod("out/{name}", 0o444) catch e { panic("{e}") }
}

test "if any file is read-only, none is replaced" with scenarios {
  name = each(file_names)
  expect_failure_to_keep_old_files(() => main_host().run_function(() => make_read_only(name)))
}
