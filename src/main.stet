import cli
import io
import system
import ./current_table { Table }
import ./design { Design }
import ./grid { Grid }
import ./output_folder
import ./overheating

// Finds a scooter motor's most efficient currents for every speed and torque.
data Options {
  design_file: cli.File,  // the motor, the battery and the table's axes, as JSON
  folder: cli.File,       // where to write the results
}

Options is cli.Cli { design_file as "DESIGN", folder as "FOLDER" }

// Each case holds the message for the user.
type Failure = bad_input(Text) | write_failed(Text)

fn read_design(path: Path) -> Design {
  source = io.read(path) catch e { fail Failure.bad_input("{e}") }
  design.parse(source) catch e { fail Failure.bad_input("the design is invalid: {e}") }
}

fn print_summary(table: Table) {
  axes = table.design.axes
  marked = table.rows.sum(row => axes.request_count() - row.reached.size)
  speeds = table.rows.size.with_noun("speed", "speeds")
  Console.print("{speeds} by {axes.request_count()} torques, with {marked} marked unreachable")
  if table.rows.size < axes.speed_count() {
    stop = table.rows.size * axes.step_rpm
    Console.print(
      "The table ends at {stop - axes.step_rpm} rpm: at {stop} rpm no currents are within the limits."
    )
  }

  if table.design.braking is not none {
    torques = table.design.braking_count().with_noun("torque", "torques")
    marked_braking = table.braking_rows.sum(row => row.count(entry => entry.is_unreachable))
    Console.print("Braking: {speeds} by {torques}, with {marked_braking} marked unreachable")
  }

  if overheating.find(table) is some(hot) {
    // `with_noun` would put commas in a large count, and the other lines have none.
    entries = if hot.entry_count == 1 { "1 entry" } else { "{hot.entry_count} entries" }
    Console.print(
      "Over the cap while coasting: {entries} from {hot.slowest_rpm} rpm, with up to {hot.max_watts} W"
    )
  }
}

fn build_and_save(currents: Grid, folder: Path, design_file: Path) -> Table {
  table = current_table.build(currents)
  io.make_folders(folder)
  output_folder.save(table, folder, design_file)
  table
}

fn run(options: Options) {
  currents = Grid(read_design(options.design_file.path()))
  table = build_and_save(currents, options.folder.path(), options.design_file.path()) catch e {
    fail match e {
      io.Error(reason) => Failure.write_failed("{reason}")
      output_folder.WouldOverwriteDesign(clash) =>
        Failure.bad_input("{clash.file_name} would overwrite the design")
    }
  }

  print_summary(table)
}

fn report_error(exit_code: u8, message: Str) -> u8 {
  io.report(exit_code, "current-tables: {system.unquoted_line(message)}")
}

fn main() -> u8 {
  options = cli.read<Options>("current-tables") catch e { return cli.report(e) }
  run(options) catch failure {
    return match failure {
      :bad_input(message) => report_error(2, message)
      :write_failed(message) => report_error(3, "the results are incomplete: {message}")
    }
  }

  0
}
