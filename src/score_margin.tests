import ./helpers { is_close, sample }
import ./significance

// Newcombe (1998), "Interval estimation for the difference between independent proportions", gives
// Mee's 95% interval for 56/70 less 48/80 as 0.0533 to 0.3377.
test "it matches a published interval" {
  (a, b) = (sample(56, 70), sample(48, 80))
  expect (0.2 - margin(a, b.opposite(), Cutoff.new(0.025))).to_fixed(4) == "0.0533"
  expect (0.2 + margin(a.opposite(), b, Cutoff.new(0.025))).to_fixed(4) == "0.3377"
}

test "at the z test's p, the interval just reaches zero" (extra: u8) {
  (control, variant) = (sample(200, 10_000), sample(101 + Int(extra), 5000))
  p = significance.compare_rates(control, variant).p
  expect is_close(
    margin(variant, control.opposite(), Cutoff.new(p / 2.0)),
    variant.rate() - control.rate(),
  )
}
