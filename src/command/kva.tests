// The loads in kVA, with --kva.
import server/scenarios { CommandResult }
import ../main { rate, refusal }
import ../samples {
  air_of, fleet_header, fleet_of, from_peak, heat_wave, pole_row, t101, t101_heading, title,
  warning, with_nameplates,
}

test "--kva ends the heading in the nameplate, and puts the kVA under each load" with scenarios {
  expect rate(with_nameplates(["{t101},25"]), heat_wave, "--kva") == CommandResult {
    stdout: """
      {title}

      {t101_heading}, nameplate 25 kVA
      profile     2 h   4 h   8 h  12 h  24 h
      heat wave  1612  1419  1289  1248  1164
        kVA        40    35    32    31    29

      """,
  }
}

test "the worst start comes after the kVA" with scenarios {
  air = air_of("heat wave,ice", [from_peak, List.filled(24, -1)])
  options = "--kva --start any --windows 2,4,12"
  expect rate(with_nameplates(["{t101},25"]), air, options) == CommandResult {
    stdout: """
      {title}, starting at any hour from 1 to 24

      {t101_heading}, nameplate 25 kVA
      profile         2 h   4 h  12 h
      heat wave      1612  1415  1207
        kVA            40    35    30
        worst start     1    24    19
      ice            2018  1779  1527
        kVA            50    44    38
        worst start     1     1     1

      """,
  }
}

test "transformers of one class have their own kVA, which can widen a column" with scenarios {
  cells = "std,50,28,6.5,0.8,0.8,4.5,8,180,900"
  header = "{fleet_header},Nameplate_kVA"
  fleet = fleet_of(["A,{cells},37.5", "B,{cells},500", "C,{cells},10000"], header)
  air = air_of("still", [List.filled(8, 25)])
  expect rate(fleet, air, "--kva --windows 2,8") == CommandResult {
    stdout: """
      {title}

      A: class std, hot-spot limit 180 °C, prior load 900, nameplate 37.5 kVA
      profile   2 h   8 h
      still    1772  1422
        kVA      66    53

      B: class std, hot-spot limit 180 °C, prior load 900, nameplate 500 kVA
      profile   2 h   8 h
      still    1772  1422
        kVA     886   711

      C: class std, hot-spot limit 180 °C, prior load 900, nameplate 10000 kVA
      profile    2 h    8 h
      still     1772   1422
        kVA    17720  14220

      """,
  }
}

test "none has no kVA, and the range and the prior load stay in per mille" with scenarios {
  options = "--kva --windows 2,8,24 --min-load 1200 --max-load 1500"
  fleet = with_nameplates(["{pole_row("T-7", class: "pole-50", prior_load: "150")},50"])
  expect rate(fleet, heat_wave, options) == CommandResult {
    stdout: """
      {title.replace("0 to 3000", "1200 to 1500")}

      T-7: class pole-50, hot-spot limit 180 °C, prior load 150, nameplate 50 kVA
      profile     2 h   8 h  24 h
      heat wave  1500  1322  none
        kVA        75    66  none

      """,
    stderr: warning(1, 1, "T-7"),
  }
}

// 1561 per mille of 500 kVA is 780.5, and 781 kVA would be 1562.
test "the kVA aren't rounded up to a load that fails" with scenarios {
  fleet = with_nameplates(["{pole_row("T-102", limit: "160")},500"])
  expect rate(fleet, heat_wave, "--kva --windows 2").stdout
    .ends_with("heat wave  1561\n  kVA       780\n")
  expect rate(fleet, heat_wave, "--kva --windows 2 --min-load 1562").stdout
    .ends_with("heat wave  none\n  kVA      none\n")
}

test "the kVA aren't rounded up past --max-load" with scenarios {
  expect rate(with_nameplates(["{t101},25"]), heat_wave, "--kva --windows 2 --max-load 1500").stdout
    .ends_with("heat wave  1500\n  kVA        37\n")
}

test "without --kva, the nameplates are ignored" with scenarios {
  fleet = with_nameplates(["{t101},{each("unknown", "25")}", "{pole_row("T-102", limit: "160")},"])
  expect rate(fleet, heat_wave, "--windows 2,24") == CommandResult {
    stdout: """
      {title}

      {t101_heading}
      profile     2 h  24 h
      heat wave  1612  1164

      T-102: class pole-25, hot-spot limit 160 °C, prior load 700
      profile     2 h  24 h
      heat wave  1561  1164

      """,
  }
}

test "--kva refuses a missing, blank or bad nameplate" with scenarios {
  expect rate(fleet_of([t101]), heat_wave, "--kva")
    == refusal("fleet: nameplate_kva: there's no column with this name, and --kva needs one")
  one_blank = with_nameplates(["{t101},25", "{pole_row("T-102", limit: "160")},"])
  expect rate(one_blank, heat_wave, "--kva")
    == refusal("fleet: nameplate_kva: is empty, but must be a number, on line 3")
  expect rate(with_nameplates(["{t101},0"]), heat_wave, "--kva")
    == refusal("fleet: nameplate_kva: must be a number above 0 and at most 1000000, on line 2")
}
