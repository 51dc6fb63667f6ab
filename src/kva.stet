// Turns a load in per mille into whole kVA.
import ./thermal { Load }

// A transformer's rating, in kVA.
pub type Nameplate = F64
  where 0.0 < it <= 1_000_000.0, "must be a number above 0 and at most 1000000"

// 10 to the power `n`, or 1 if `n` is negative.
spec fn ten_to(n: Int) -> Int {
  claim result >= 1

  if n <= 0 { 1 } else { 10 * ten_to(n - 1) }
}

// This many kVA are no more than `load` thousandths of the nameplate, as the nameplate is printed.
spec fn is_within(kva: Int, nameplate: Nameplate, load: Load) -> Bool {
  (digits, exponent) = nameplate.decimal_digits() else return false
  kva * 1000 * ten_to(-exponent) <= digits * ten_to(exponent) * load
}

// It rounds down, since nothing above `load` is known to be safe. It works from the digits that the
// nameplate prints as, because in floats 65.6 kVA at 1875 per mille comes out just under 123.
pub fn at_load(nameplate: Nameplate, load: Load) -> i128 {
  // An operator who loads a transformer to this figure never goes past the load that was rated.
  claim is_within(result, nameplate, load)

  // No whole kVA is held back.
  claim not is_within(result + 1, nameplate, load)

  (digits, exponent) = nameplate.decimal_digits() else panic("a nameplate is finite")
  var volt_amperes = i128(digits) * load
  for done in 0..max(exponent, 0) {
    invariant volt_amperes == digits * ten_to(done) * load

    volt_amperes *= 10
  }

  spec exact = digits * ten_to(exponent) * load
  for done in 0..max(-exponent, 0) {
    invariant volt_amperes * ten_to(done) <= exact < (volt_amperes + 1) * ten_to(done)

    volt_amperes = volt_amperes.floor_div(10)
  }

  volt_amperes.floor_div(1000)
}
