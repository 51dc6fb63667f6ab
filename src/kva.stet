// Turns a load in per mille into whole kVA.
import ./thermal { Load }

// A transformer's rating, in kVA.
pub type Nameplate = F64
  where 0.0 < it <= 1_000_000.0, "must be a number above 0 and at most 1000000"

// It rounds down, since nothing above `load` is known to be safe. It works from the digits that the
// nameplate prints as, because in floats 65.6 kVA at 1875 per mille comes out just under 123.
pub fn at_load(nameplate: Nameplate, load: Load) -> i128 {
  (digits, exponent) = nameplate.decimal_digits() else panic("a nameplate is finite")
  var volt_amperes = i128(digits) * load
  for _ in 0..exponent { volt_amperes *= 10 }
  for _ in exponent..0 { volt_amperes /= 10 }
  volt_amperes / 1000
}
