import cli
import io
import system
import ./current_table { Table }
import ./design { Design }
import ./grid { Grid }
import ./reports
import ./table_file
import ./top_speed

// Finds a scooter motor's most efficient currents for every speed and torque.
data Options {
  design_file: cli.File,  // the motor, the battery and the table's axes, as JSON
  folder: cli.File,       // where to write the results
}

Options is cli.Cli { design_file as "DESIGN", folder as "FOLDER" }

// Each case holds the message for the user.
type Failure = bad_input(Text) | write_failed(Text)

fn read_design(path: Path) -> Design {
  source = io.read(path) catch e { fail Failure.bad_input("{e}") }
  design.parse(source) catch e { fail Failure.bad_input("the design is invalid: {e}") }
}

data Output { name: Text, contents: List<u8> }

fn collect(fill: fn(fn([u8]))) -> List<u8> {
  var bytes = List<u8>()
  fill(piece => bytes.extend(piece))
  bytes
}

fn save_outputs(folder: Path, outputs: [Output], design_file: Path) {
  io.make_folders(folder)

  // Two runs at once would otherwise leave some files from each.
  _lock = io.lock("{folder}/")
  for output in outputs {
    if io.is_same_file("{folder}/{output.name}", design_file) {
      fail Failure.bad_input("{output.name} would overwrite the design")
    }
  }

  for output in outputs { io.save("{folder}/{output.name}", output.contents) }
}

fn print_summary(table: Table) {
  axes = table.design.axes
  marked = table.rows.sum(row => axes.request_count() - row.reached.size)
  speeds = table.rows.size.with_noun("speed", "speeds")
  Console.print("{speeds} by {axes.request_count()} torques, with {marked} marked unreachable")
  if table.rows.size < axes.speed_count() {
    stop = table.rows.size * axes.step_rpm
    Console.print(
      "The table ends at {stop - axes.step_rpm} rpm: at {stop} rpm no currents are within the limits."
    )
  }
}

fn run(options: Options) {
  currents = Grid(read_design(options.design_file.path()))
  table = current_table.build(currents)
  curve = top_speed.curve(currents)

  // The controller's file is saved last, so a run that fails doesn't leave it without its reports.
  outputs = [
    Output { name: "table.csv", contents: collect(add => reports.entries(table, add)) },
    Output { name: "efficiency.csv", contents: collect(add => reports.efficiency_map(table, add)) },
    Output {
      name: "top_speed.csv",
      contents: reports.top_speeds(table.design.axes, curve).into_bytes(),
    },
    Output { name: "table.bin", contents: table_file.encode(table) },
  ]

  save_outputs(options.folder.path(), outputs, options.design_file.path()) catch io.Error(e) {
    fail Failure.write_failed("{e}")
  }

  print_summary(table)
}

fn report_error(exit_code: u8, message: Str) -> u8 {
  io.report(exit_code, "current-tables: {system.unquoted_line(message)}")
}

fn main() -> u8 {
  options = cli.read<Options>("current-tables") catch e { return cli.report(e) }
  run(options) catch failure {
    return match failure {
      :bad_input(message) => report_error(2, message)
      :write_failed(message) => report_error(3, "the results are incomplete: {message}")
    }
  }

  0
}
