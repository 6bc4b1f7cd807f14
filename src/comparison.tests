import ./correction { Comparisons }
import ./helpers { binomial, sample }

fn check_comparison(control: Sample, variant: Sample, comparisons: Comparisons) {
  alone = Comparison.new(control, variant, Correction.new(0.05, 1))
  among_others = Comparison.new(control, variant, Correction.new(0.05, comparisons))
  expect among_others.p == alone.p and among_others.adjusted_p >= alone.adjusted_p

  // Each interval is inside the next, and only rounding can take one past what's possible.
  effect = observed_effect(control, variant) else 0.0
  expect -1.0 - 1e-15 <= among_others.interval.low <= alone.interval.low <= effect
  expect effect <= alone.interval.high <= among_others.interval.high <= 1.0 + 1e-15

  swapped = Comparison.new(variant, control, Correction.new(0.05, 1))
  width = alone.interval.high - alone.interval.low
  expect (swapped.interval.low + alone.interval.high).abs() <= width * 1e-6
}

test "for any counts, correcting only widens the interval" (a: Sample, b: Sample, more: u16) {
  set_time_limit(120s)
  if a.visitors.checked_add(b.visitors) is none { return }  // Experiment.new refuses these.
  check_comparison(a, b, Int(more) + 1)
}

test "the same holds where the largest counts meet the smallest" {
  half = Int.max_value() / 2
  samples = [sample(0, 1), sample(1, 1), sample(1, half), sample(100, half), sample(half / 3, half)]
  for a in samples {
    for b in samples {
      check_comparison(a, b, 1000)
      check_comparison(a.opposite(), b, 1000)
    }
  }
}

test "the interval leaves out zero just when the corrected test rejects" {
  (control, visitors) = each((sample(8, 40), 30), (sample(300, 1000), 500))
  for purchases in 0..=visitors by visitors / 30 {
    result = Comparison.new(control, sample(purchases, visitors), Correction.new(0.05, 3))
    expect (result.adjusted_p < 0.05) == (result.interval.low > 0.0 or result.interval.high < 0.0)
  }
}

test "with small counts, a 95% interval misses on each side at most 2.5% of the time" {
  intervals = List.filled_by(7 * 9, at => {
    Comparison.new(sample(at / 9, 6), sample(at % 9, 8), Correction.new(0.05, 1)).interval
  })

  for percents in 0..99 * 99 {
    (control, variant) = (F64(percents / 99 + 1) / 100.0, F64(percents % 99 + 1) / 100.0)
    var too_high = 0.0, too_low = 0.0
    for at, found in intervals {
      chance = binomial(at / 9, 6, control) * binomial(at % 9, 8, variant)
      if found.low > variant - control { too_high += chance }
      if found.high < variant - control { too_low += chance }
    }

    expect too_high <= 0.025 and too_low <= 0.025
  }
}

test "a page with no visitors could have any effect" {
  result = Comparison.new(sample(5, 10), sample(0, 0), Correction.new(0.05, 1))
  expect result.p == 1.0 and result.interval == Interval { low: -1.0, high: 1.0 }
}

test "an interval among eight is the one that it would be alone, with an eighth of the misses" {
  (control, variant) = each((sample(8, 40), sample(9, 30)), (sample(300, 1000), sample(200, 500)))
  among_eight = Comparison.new(control, variant, Correction.new(0.08, 8)).interval
  expect among_eight == Comparison.new(control, variant, Correction.new(0.01, 1)).interval

  alone = Comparison.new(control, variant, Correction.new(0.08, 1)).interval
  expect among_eight.low < alone.low and alone.high < among_eight.high
}

test "the effect reaches a whole rate either way, and no further" {
  most = each(1, 3, Int.max_value() / 2, Int.max_value() / 2 - 1)
  expect observed_effect(sample(0, most), sample(most + 1, most + 1)) == 1.0
  expect observed_effect(sample(most, most), sample(0, most + 1)) == -1.0
}

test "a look's factor counts as that many times the comparisons" {
  (control, variant) = each((sample(2, 40), sample(19, 30)), (sample(300, 1000), sample(200, 500)))
  factor = each(2, 26, 730)
  at_look = Comparison.new(control, variant, Correction.new(0.05, 3, factor))
  among_more = Comparison.new(control, variant, Correction.new(0.05, 3 * factor))
  expect at_look.adjusted_p == among_more.adjusted_p and at_look.interval == among_more.interval

  read_once = Comparison.new(control, variant, Correction.new(0.05, 3))
  expect at_look.p == read_once.p and at_look.adjusted_p > read_once.adjusted_p
  expect at_look.interval.low < read_once.interval.low
  expect at_look.interval.high > read_once.interval.high
}
