import cli
import io
import system
import ./design

// Finds a scooter motor's most efficient currents for every speed and torque.
data Options {
  design_file: cli.File,  // the motor, the battery and the table's axes, as JSON
}

Options is cli.Cli { design_file as "DESIGN" }

// Each case holds the message for the user.
type Failure = bad_input(Text)

fn read_design(path: Path) -> design.Design {
  source = io.read(path) catch e { fail Failure.bad_input("{e}") }
  design.parse(source) catch e { fail Failure.bad_input("the design is invalid: {e}") }
}

fn run(options: Options) {
  axes = read_design(options.design_file.path()).axes
  Console.print("{axes.speed_count()} speeds by {axes.request_count()} torques")
}

fn report_error(exit_code: u8, message: Str) -> u8 {
  io.report(exit_code, "current-tables: {system.unquoted_line(message)}")
}

fn main() -> u8 {
  options = cli.read<Options>("current-tables") catch e { return cli.report(e) }
  run(options) catch failure {
    return match failure {
      :bad_input(message) => report_error(2, message)
    }
  }

  0
}
