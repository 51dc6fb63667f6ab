// The whole output, compared with the slow model on drawn runs.
import random
import server/scenarios { CommandResult }
import ../drawn { Run, draw_run, draw_run_with_start }
import ../main { rate }

fn rate_drawn(drawn: Run) -> CommandResult {
  rate(drawn.fleet_file(), drawn.air_file(), drawn.options())
}

fn expect_the_models_tables(drawn: Run) {
  result = rate_drawn(drawn)
  expect result.exit_code == 0 and result.stderr == drawn.expected_warning()
  expect result.stdout.lines().map(line => line.words().list().join(" ")) == drawn.expected_lines()
}

test "the whole output agrees with the model, on drawn files and options" (seed: u64)
    with scenarios {
  var rng = random.new(seed)
  expect_the_models_tables(draw_run(edit rng))
}

test "the whole output agrees with the model, from drawn starts" (seed: u64) with scenarios {
  set_time_limit(120s)
  var rng = random.new(seed)
  drawn = draw_run_with_start(edit rng)
  if drawn.is_refused() {
    result = rate_drawn(drawn)
    expect result.exit_code == 2 and result.stdout.is_empty()
    expect result.stderr.starts_with("loadtables: --start: ") and result.stderr.count("\n") == 1
  } else {
    expect_the_models_tables(drawn)
  }
}

test "the whole output agrees with the model, with drawn nameplates" (seed: u64) with scenarios {
  set_time_limit(120s)
  var rng = random.new(seed)
  var drawn = draw_run_with_start(edit rng)
  if drawn.is_refused() { drawn = draw_run(edit rng) }
  drawn.draw_nameplates(edit rng)
  expect_the_models_tables(drawn)
}

test "the whole output agrees with the model, near the limits on oil and air" (seed: u64)
    with scenarios {
  var rng = random.new(seed)
  var drawn = draw_run(edit rng)
  drawn.draw_near_limits(edit rng)
  if drawn.expected_refusal() is some(stderr) {
    expect rate_drawn(drawn) == CommandResult { exit_code: 2, stderr }
  } else {
    expect_the_models_tables(drawn)
  }
}
