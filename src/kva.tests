test "a fraction of a kVA is dropped, however large it is" {
  expect at_load(25.0, 1612) == 40  // 40.3
  expect at_load(25.0, 1500) == 37  // 37.5
  expect at_load(25.0, 1833) == 45  // 45.825
  expect at_load(0.5, 1999) == 0
}

test "a whole number of kVA is kept, where floats would fall just short of it" {
  expect at_load(65.6, 1875) == 123
  expect at_load(25.0, 1160) == 29
}

test "the largest and smallest nameplates and loads are exact" {
  expect at_load(1_000_000.0, Int.max_value()) == i128(Int.max_value()) * 1000
  expect at_load(999_999.9999999999, 3000) == 2_999_999
  expect at_load(1e-15, Int.max_value()) == 9
  expect at_load(5e-324, Int.max_value()) == 0
  expect at_load(1_000_000.0, 0) == 0
}

type VoltAmperes = Int where 1 <= it <= 1_000_000_000

test "a nameplate in whole volt-amperes agrees with whole-number arithmetic" (
  volt_amperes: VoltAmperes,
  load: Load,
) {
  expect at_load(F64(volt_amperes) / 1000.0, load) == i128(volt_amperes) * load / 1_000_000
}

test "any nameplate gives its own whole part at 1000 per mille" (nameplate: Nameplate) {
  expect nameplate.floor().to_int() is some(whole) and at_load(nameplate, 1000) == whole
}
