import ./helpers { sample }
import ./significance

fn is_within(value: F64, expected: F64, share: F64) -> Bool {
  (value - expected).abs() <= expected * share
}

test "with nothing from the other sample, it's the Clopper-Pearson limit" {
  // The 95% interval for 5 in 20 is 0.0865715 to 0.4910459.
  expect is_within(margin(sample(5, 20), sample(0, 9), 0.025), 0.25 - 0.0865715, 1e-5)
  expect is_within(margin(sample(15, 20), sample(0, 9), 0.025), 0.4910459 - 0.25, 1e-5)
}

test "no purchases among any number of visitors follows the rule of three" {
  visitors = each(1_000_000, 1_000_000_000_000, Int.max_value())
  limit = margin(sample(visitors, visitors), sample(0, 1), 0.05)
  expect is_within(limit * F64(visitors), F64(20).ln(), 1e-4)
}

expect margin(sample(0, 5), sample(0, 7), 0.025) == 0.0

test "at the exact test's p, the interval just reaches zero" {
  (control, variant) = each(
    (sample(0, 3), sample(3, 3)),
    (sample(4, 15), sample(7, 11)),
    (sample(1, 1000), sample(9, 1000)),
    (sample(30_000_000, 1_000_000_000), sample(4, 20)),
    (sample(2, 1_000_000_000), sample(150, 10_000_000_000)),
  )

  p = significance.compare_rates(control, variant).p
  effect = variant.rate() - control.rate()
  expect is_within(margin(variant, control.opposite(), p / 2.0), effect, 1e-4)
}

test "the integration's error is under a thousandth of the width, even far into the tails" {
  set_time_limit(120s)
  purchases = each(1, 2, 3, 10, 99)
  for visitors in [100, 10_000, 1_000_000_000_000] {
    for control in [sample(0, 3), sample(0, 1_000_000), sample(1, 500), sample(500, 1_000_000)] {
      variant = sample(purchases, visitors)
      (low, high) = if control.rate() < variant.rate() {
        (control, variant)
      } else {
        (variant, control)
      }

      // A lower limit of zero is the one value that's known exactly, when the tail is Fisher's.
      tail = significance.compare_rates(low, high).p / 2.0
      if not (1e-12 < tail < 0.25) { continue }  // No confidence asks for these.
      found = margin(high, low.opposite(), tail)
      width = found + margin(high.opposite(), low, tail)
      expect (found - (high.rate() - low.rate())).abs() < width / 1000.0
    }
  }
}
