// loadtables TRANSFORMERS PROFILES
//
// Reads and checks both files, and then prints the tables one at a time.
import cli
import io
import system
import ./fleet
import ./options { Options }
import ./profiles
import ./rating { LoadRange }
import ./simulator { Simulator }
import ./tables { Study }

// The ways that a run can fail. Each one holds the message for the user.
type Failure = bad_input(Text) | write_failed(Text)

fn read_file(file: cli.File) -> Text {
  io.read_text(file.path()) catch e { fail Failure.bad_input("{e.unquoted()}") }
}

fn print_tables(study: Study, transformers: [fleet.Transformer], edit simulator: Simulator) {
  io.with_stdout(add => {
    add(study.title())
    for transformer in transformers { add("\n{study.table_for(transformer, edit simulator)}") }
  }) catch e {
    fail Failure.write_failed("the output is incomplete: {e.text()}")
  }
}

fn run(options: Options) {
  fleet_text = read_file(options.transformers)
  units = fleet.parse(fleet_text) catch e {
    fail Failure.bad_input("{options.transformers.text()}: {e}")
  }

  profiles_text = read_file(options.profiles)
  weather = profiles.parse(profiles_text, options.windows.longest()) catch e {
    fail Failure.bad_input("{options.profiles.text()}: {e}")
  }

  study = Study {
    profile_names: weather.map(profile => profile.name),
    windows: options.windows.hours,
    allowance: options.allowance,
    range: LoadRange { bottom: options.min_load, top: options.max_load },
  }

  var simulator =
    Simulator.new(units.designs, weather.map(profile => profile.ambient), options.memory.bytes)
  print_tables(study, units.transformers, edit simulator)
  if options.stats { io.print_error(simulator.summary()) }
}

// Prints the message on standard error, with any control characters escaped, and returns the code.
fn report_error(exit_code: u8, message: Str) -> u8 {
  io.report(exit_code, "loadtables: {system.unquoted_line(message)}")
}

fn main() -> u8 {
  options = cli.read<Options>("loadtables") catch e { return cli.report(e) }
  run(options) catch failure {
    return match failure {
      :bad_input(message) => report_error(2, message)
      :write_failed(message) => report_error(3, message)
    }
  }

  0
}
