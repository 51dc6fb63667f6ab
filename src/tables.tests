import ./study { new_simulator, sample_study, t1 }

fn table_for(study: Study, transformer: Transformer) -> Text {
  var simulator = new_simulator()
  lay_out(study, transformer, study.rate(transformer, edit simulator))
}

test "a table has a row for each profile and a column for each window" {
  expect table_for(sample_study, t1) == """
    T1: class pole, hot-spot limit 140 °C, prior load 700
    profile   2 h  24 h
    furnace  none  none
    summer   1468  1197
    arctic   2000  1708

    """
}

test "a name can't add lines to a table" {
  text = table_for(
    Study { ..sample_study, profile_names: ["a\nb"] },
    Transformer { ..t1, id: "T\n1", class: "\u{1b}[2J" },
  )
  expect text.count("\n") == 3 and not text.contains("\u{1b}")
}
