// Checks the budget against the real allocator. A plain test only counts the bytes that are asked
// for, but a built program takes them in blocks, which matters most when the budget is small.
import runtime
import tasks
import /src/options { default_budget }
import /src/simulator { Outage, Simulator, reserved_bytes, trajectory_bytes }
import /src/thermal { AirCelsius, Constants, StartCount }
import /src/window { longest_outage_hours }

const pole = Constants {
  top_oil_rise: 55.0,
  hot_spot_rise: 25.0,
  loss_ratio: 4.0,
  oil_exponent: 0.8,
  winding_exponent: 0.8,
  oil_time_hours: 3.0,
  winding_time_minutes: 5.0,
}

// The most memory that's in use between calls, as a Simulator fills its cache and then replaces it.
fn peak_memory(budget: Size, hours: Size, start_count: StartCount = 1) -> Int {
  limit = 1 << 30
  tasks.isolated(limits: tasks.Limits { memory: limit }, () => {
    air: List<AirCelsius> = List.filled(start_count - 1 + hours, 30.0)
    var simulator = Simulator.new([pole], [air], budget, start_count), peak = 0
    for load in 0..3 * budget / trajectory_bytes + 3 {
      _ = simulator.trajectory(Outage { design: 0, profile: 0, prior_load: 1000 }, load)
      peak = max(peak, limit - (runtime.read(:memory_left) else panic("a limit is set")))
    }

    peak
  })
}

fn fits(budget: Size, hours: Size, start_count: StartCount = 1) -> Bool {
  added = peak_memory(budget, hours, start_count) - peak_memory(0, hours, start_count)
  if added > budget {
    Log.line(
      "a budget of {budget} took {added} bytes, for {hours} h outages and {start_count} starts"
    )
  }

  added <= budget
}

fn main() -> u8 {
  // This shows that the count sees the cache.
  if peak_memory(default_budget, longest_outage_hours) < default_budget / 4 { return 2 }

  var failures = 0
  for hours in 2..=longest_outage_hours {
    for kibibytes in 1..=140 {
      for start_count in [1, 5] {
        if not fits(kibibytes * 1024, hours, start_count) { failures += 1 }
      }
    }
  }

  // At the second of these, the cache's tables have just doubled.
  for budget in [default_budget, default_budget + reserved_bytes + trajectory_bytes] {
    if not fits(budget, longest_outage_hours) { failures += 1 }
  }

  if failures == 0 { 0 } else { 1 }
}
