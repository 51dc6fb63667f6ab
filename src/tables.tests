import ./samples { pole, steady_air }

const study = Study {
  profile_names: ["furnace", "summer", "arctic"],
  windows: [2, 24],
  allowance: 180.0,
  range: LoadRange { bottom: 0, top: 2000 },
}

const transformer = Transformer {
  id: "T1",
  class: "pole",
  design: 0,
  hot_spot_limit: 140.0,
  prior_load: 700,
}

fn new_simulator() -> Simulator {
  Simulator.new(
    [pole],
    [steady_air(120.0, 24), steady_air(30.0, 24), steady_air(-40.0, 24)],
    1 << 20,
  )
}

test "a table has a row for each profile and a column for each window" {
  var simulator = new_simulator()
  expect study.table_for(transformer, edit simulator) == """
    T1: class pole, hot-spot limit 140 °C, prior load 700
    profile   2 h  24 h
    furnace  none  none
    summer   1468  1197
    arctic   2000  1708

    """
}

test "a second transformer like the first needs no simulation" {
  var simulator = new_simulator()
  _ = study.table_for(transformer, edit simulator)
  simulated = simulator.simulated
  _ = study.table_for(Transformer { ..transformer, id: "T2" }, edit simulator)
  expect simulator.simulated == simulated
}

test "a name can't add lines to a table" {
  var simulator = new_simulator()
  text = Study { ..study, profile_names: ["a\nb"] }.table_for(
    Transformer { ..transformer, id: "T\n1", class: "\u{1b}[2J" },
    edit simulator,
  )
  expect text.count("\n") == 3 and not text.contains("\u{1b}")
}
