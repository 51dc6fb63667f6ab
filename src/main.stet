// loadtables TRANSFORMERS PROFILES
//
// Reads and checks both files, and then prints the tables one at a time.
import cli
import io
import system
import ./fleet
import ./options { Options }
import ./profiles
import ./rating { LoadRange }
import ./simulator { Simulator }
import ./starts { Choice, air_for, is_air_for }
import ./study { Study }
import ./tables

// The ways that a run can fail. Each one holds the message for the user.
type Failure = bad_input(Text) | write_failed(Text)

// Nothing is printed but the tables, or the help that's shown in their place.
claim never uses Console except [print_tables, cli.read, cli.report]

// Nothing is logged but run's warning, or the reason why a run didn't finish.
claim never uses Log except [run, report_error, cli.report]

// The tables are worked out from the options and the files as they were read.
claim before print_tables(study, _, simulator) {
  any cli.read<Options>(_, _, _, _, _) returned options {
    study.windows == options.windows.hours
      and study.allowance == options.allowance
      and study.range.bottom == options.min_load
      and study.range.top == options.max_load
      and simulator.setup.budget == options.memory.bytes
  }
}

claim before print_tables(_, transformers, simulator) {
  any fleet.parse returned units {
    identical(transformers, units.transformers)
      and identical(simulator.setup.designs, units.designs)
  }
}

// Every table shows kVA with --kva, and none does without it.
claim before print_tables(_, transformers, _) {
  any cli.read<Options>(_, _, _, _, _) returned options {
    every transformer in transformers { (transformer.nameplate is not none) == options.kva }
  }
}

claim before print_tables(study, _, simulator) {
  any cli.read<Options>(_, _, _, _, _) returned options {
    any profiles.parse returned weather {
      (choice, longest) = (options.start else Choice.span(1, 1), options.windows.longest())
      study.profile_names.size == weather.size
        and simulator.setup.profiles.size == weather.size
        and simulator.setup.start_count == study.start_hours.size
        and study.is_start_chosen == (options.start is not none)
        and every i, profile in weather {
          study.profile_names[i] == profile.name
            and choice.fits(profile.ambient.size, longest)
            and choice.has_start_hours(profile.ambient.size, study.start_hours)
            and is_air_for(study.start_hours, profile.ambient, longest, simulator.setup.profiles[i])
        }
    }
  }
}

fn read_file(file: cli.File) -> Text {
  io.read_text(file.path()) catch e { fail Failure.bad_input("{e.unquoted()}") }
}

fn print_tables(study: Study, transformers: [fleet.Transformer], edit simulator: Simulator) {
  // The output is the title and then each table, and nothing else.
  claim if succeeds {
    tables.lay_out.calls.size == transformers.size
      and io.printed()
        == tables.title(study).bytes
          + tables.lay_out.calls.flat_map(call => "\n{call.result else ""}".bytes)
  }

  // Each transformer has its turn, in order, and its table shows its own ratings.
  claim before tables.lay_out(asked, transformer, ratings) {
    identical(asked, study)
      and identical(transformers.get(tables.lay_out.calls.size), some(transformer))
      and study.are_ratings(old simulator.setup, transformer, ratings)
  }

  // All are rated on the same terms, within the one budget.
  claim before Study.rate(_, _, used) { identical(used.setup, old simulator.setup) }

  io.with_stdout(add => {
    add(tables.title(study))
    for transformer in transformers {
      ratings = study.rate(transformer, edit simulator)
      add("\n{tables.lay_out(study, transformer, ratings)}")
    }
  }) catch e {
    fail Failure.write_failed("the output is incomplete: {e.text()}")
  }
}

fn run(options: Options) {
  claim print_tables.calls.size <= 1 and if succeeds { print_tables returned _ }
  claim Simulator.new.calls.size <= 1  // A second would have a budget of its own.
  claim never uses Console except [print_tables]

  // A finished run warns if, and only if, some prior load is from 1 to 199.
  claim if succeeds {
    any fleet.parse returned units {
      (Log.line called) == units.transformers.any(transformer => 1 <= transformer.prior_load <= 199)
    }
  }

  // It warns at most once, after the last table and before the report for --stats.
  claim Log.line.calls.size <= 1 and if fails { Log.line never called }
  claim before Log.line(_) { print_tables returned _ and io.print_error never called }

  fleet_text = read_file(options.transformers)
  units = fleet.parse(fleet_text, with_nameplates: options.kva) catch e {
    fail Failure.bad_input("{options.transformers.text()}: {e}")
  }

  profiles_text = read_file(options.profiles)
  weather = profiles.parse(profiles_text, options.windows.longest()) catch e {
    fail Failure.bad_input("{options.profiles.text()}: {e}")
  }

  choice = options.start else Choice.span(1, 1)
  start_hours = choice.start_hours_in(weather[0].ambient.size, options.windows.longest()) catch e {
    fail Failure.bad_input("--start: {e}")
  }

  study = Study {
    profile_names: weather.map(profile => profile.name),
    windows: options.windows.hours,
    allowance: options.allowance,
    range: LoadRange { bottom: options.min_load, top: options.max_load },
    start_hours,
    is_start_chosen: options.start is not none,
  }

  air = weather.map(profile => air_for(start_hours, profile.ambient, options.windows.longest()))
  var simulator = Simulator.new(units.designs, air, options.memory.bytes, start_hours.size)
  print_tables(study, units.transformers, edit simulator)
  if units.prior_load_warning() is some(warning) {
    Log.line("loadtables: warning: {system.unquoted_line(warning)}")
  }

  if options.stats { io.print_error(simulator.summary()) }
}

// Prints the message on standard error, with any control characters escaped, and returns the code.
fn report_error(exit_code: u8, message: Str) -> u8 {
  io.report(exit_code, "loadtables: {system.unquoted_line(message)}")
}

fn main() -> u8 {
  options = cli.read<Options>("loadtables", reject_repeats: true) catch e { return cli.report(e) }
  run(options) catch failure {
    return match failure {
      :bad_input(message) => report_error(2, message)
      :write_failed(message) => report_error(3, message)
    }
  }

  0
}
