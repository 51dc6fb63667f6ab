import ./samples { pole, steady_air }

fn is_near(actual: F64, expected: F64) -> Bool { (actual - expected).abs() < 0.001 }

test "at nameplate in air at 30 °C, a day costs a day of life" {
  hours = simulate_outage(pole, steady_air(30.0, 24), prior_load: 1000, load: 1000)
  expect hours.all(hour => is_near(hour.hot_spot, 110.0))
  expect is_near(hours[23].life_lost, 24.0)
}

test "the aging rate matches the guide's table" {
  expect aging_rate(80.0).to_fixed(4) == "0.0358"
  expect aging_rate(120.0).to_fixed(4) == "2.7089"
  expect aging_rate(140.0).to_fixed(1) == "17.2"
  expect aging_rate(180.0).to_fixed(1) == "424.9"
}

// The expected numbers were worked out apart from this program.
test "an overload heats the winding at once, and the oil over hours" {
  hours = simulate_outage(pole, [30.0, 35.0, 20.0], prior_load: 500, load: 1500)
  expect hours.map(hour => hour.hot_spot.to_fixed(2)) == ["123.91", "142.99", "138.08"]
  expect hours.map(hour => hour.life_lost.to_fixed(2)) == ["3.94", "26.28", "40.79"]
}

test "a transformer that cools is hottest as the hour begins" {
  hours = simulate_outage(pole, steady_air(30.0, 2), prior_load: 1000, load: 0)
  expect is_near(hours[0].hot_spot, 110.0)
  expect hours[1].hot_spot < 80.0
}

test "a load that overflows the arithmetic is under no limit" {
  extreme = Constants { ..pole, winding_exponent: 1e6, winding_time_minutes: each(5.0, 1e300) }
  hours = simulate_outage(extreme, steady_air(30.0, 3), prior_load: 1000, load: 2000)
  expect not hours.any(hour => hour.hot_spot < F64.max_value())
}

test "the worst of several starts takes each hour's numbers from whichever is highest" {
  air: List<Celsius> = [50.0, 10.0, 20.0, 10.0]
  (first, second) =
    (simulate_outage(pole, air[..3], 500, 1500), simulate_outage(pole, air[1..], 500, 1500))
  expect simulate_worst(pole, air, start_count: 2, prior_load: 500, load: 1500)
    == [first[0], Hour { hot_spot: second[1].hot_spot, life_lost: first[1].life_lost }, first[2]]
}

test "a load that overflows the arithmetic is under no limit from several starts either" {
  extreme = Constants { ..pole, winding_exponent: 1e6, winding_time_minutes: each(5.0, 1e300) }
  hours = simulate_worst(extreme, steady_air(30.0, 5), start_count: 3, prior_load: 1000, load: 2000)
  expect hours.size == 3 and not hours.any(hour => hour.hot_spot < F64.max_value())
}
