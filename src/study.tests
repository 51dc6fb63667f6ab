import ./samples { pole, steady_air }

pub const sample_study = Study {
  profile_names: ["furnace", "summer", "arctic"],
  windows: [2, 24],
  allowance: 180.0,
  range: LoadRange { bottom: 0, top: 2000 },
}

pub const t1 = Transformer {
  id: "T1",
  class: "pole",
  design: 0,
  hot_spot_limit: 140.0,
  prior_load: 700,
}

pub fn new_simulator() -> Simulator {
  Simulator.new(
    [pole],
    [steady_air(120.0, 24), steady_air(30.0, 24), steady_air(-40.0, 24)],
    1 << 20,
  )
}

test "a second transformer like the first needs no simulation" {
  var simulator = new_simulator()
  _ = sample_study.rate(t1, edit simulator)
  simulated = simulator.simulated
  _ = sample_study.rate(Transformer { ..t1, id: "T2" }, edit simulator)
  expect simulator.simulated == simulated
}
