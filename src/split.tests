import ./experiment { Count, Weight }
import ./helpers { is_close, sample, variant }

// Each pair is a variant's visitors and its weight.
fn check_of(traffic: [(Count, Weight)]) -> SplitCheck {
  check(Experiment.new(traffic.map(((visitors, weight)) => variant(sample(0, visitors), weight))))
}

expect check_of([(5164, 1), (4836, 1)]).has_passed()
expect not check_of([(5165, 1), (4835, 1)]).has_passed()
expect check_of([(9000, 9), (1000, 1)]).has_passed()
expect not check_of([(1000, 9), (9000, 1)]).has_passed()
expect check_of([(0, 1), (0, 1)]).has_passed()

// Ten heads in a row have a two-sided chance of 1 in 512, and eleven of 1 in 1,024.
expect check_of([(10, 1), (0, 1)]).has_passed()
expect not check_of([(11, 1), (0, 1)]).has_passed()

test "one starved variant fails the split, and is the one that's flagged" {
  split = check_of([(49_500, 99), (49_500, 99), (20, 2)])
  expect not split.has_passed()
  expect split.shares.map(share => share.plain.method) == [:approximate, :approximate, :exact]
  expect split.shares.map(share => share.adjusted_p < alarm_level) == [false, false, true]
}

test "three variants are corrected for three tests" {
  split = check_of([(0, 1), (5, 1), (5, 1)])
  expect is_close(split.shares[0].adjusted_p, 3.0 * 2.0 * (2.0 / 3.0).powi(10))
}

test "more variants are corrected for one test each" {
  count = each(4, 5, 6, 50, 1000)
  split = check_of(List.filled_by(count, at => (if at == 0 { 0 } else { 20 }, 1)))

  // The chance that every visitor misses the first variant, doubled for the other tail.
  plain = 2.0 * (1.0 - 1.0 / F64(count)).powi(20 * (count - 1))
  expect is_close(split.shares[0].plain.p, plain)
  expect is_close(split.shares[0].adjusted_p, F64(count) * plain)
}
