// The evidence about one variant against the control, corrected for the comparisons and the look.
part proofs/comparison

import ./correction { Correction, adjusted_p, is_adjusted, more_tests_raise_p }
import ./cutoff { Cutoff }
import ./exact_margin
import ./experiment { Sample }
import ./libm { Libm }
import ./probability { Probability }
import ./score_margin
import ./significance { Method, has_small_count }

// The effect is the variant's purchase rate less the control's, so it's from -1 to 1.
pub data Interval { low: F64, high: F64 }

pub type Comparison {
  pub readonly control: Sample,
  pub readonly variant: Sample,
  pub readonly correction: Correction,
  pub readonly method: Method,
  pub readonly p: Probability,
  pub readonly adjusted_p: Probability,
  pub readonly interval: Interval,
}
  // **Small counts get the exact test,** and **the correction never makes a result stronger.**
  claim (@method == :exact) == has_small_count(@control, @variant)
  claim @adjusted_p >= @p
  claim is_adjusted(@adjusted_p, @p, @correction.multiplier)
  // The interval is the widest one for these counts, and **never narrower** than the plain one.
  claim identical(
    @interval,
    held_to_test(
      widest_interval(@control, @variant, @method, @correction),
      @adjusted_p < @correction.error_rate,
    ),
  )
  claim covers(@interval, interval(@control, @variant, @method, @correction.plain))
  // **No look is stronger** than the same counts corrected for the comparisons alone.
  claim @adjusted_p >= adjusted_p(@p, @correction.comparisons)
  claim covers(
    @interval,
    held_to_test(
      join(
        interval(@control, @variant, @method, @correction.corrected),
        interval(@control, @variant, @method, @correction.plain),
      ),
      adjusted_p(@p, @correction.comparisons) < @correction.error_rate,
    ),
  )
  // An interval is only on one side of zero if the counts are.
  claim if @interval.low > 0.0 { outsells(@variant, @control) }
  claim if @interval.high < 0.0 { outsells(@control, @variant) }
  // Nor is it unless the corrected test rejects.
  claim if @adjusted_p >= @correction.error_rate { @interval.low <= 0.0 <= @interval.high }

pub spec fn outsells(a: Sample, b: Sample) -> Bool {
  a.purchases * b.visitors > b.purchases * a.visitors
}

spec fn covers(outer: Interval, inner: Interval) -> Bool {
  outer.low <= inner.low <= inner.high <= outer.high
}

pub fn Comparison.new(control: Sample, variant: Sample, correction: Correction) -> Comparison {
  require control.visitors <= Int.max_value() - variant.visitors
  claim result.control == control and result.variant == variant
  claim identical(result.correction, correction)

  // Its p is the one that the test of these two samples gave.
  claim any significance.compare_rates(a, b) returned outcome {
    a == control and b == variant and result.p == outcome.p
  }

  claim if has_small_count(control, variant) { Libm.erfc never called }

  outcome = significance.compare_rates(control, variant)
  adjusted = adjusted_p(outcome.p, correction.multiplier)
  proof more_tests_raise_p(outcome.p, correction.comparisons, correction.multiplier)
  widest = widest_interval(control, variant, outcome.method, correction)
  Comparison {
    control,
    variant,
    correction,
    method: outcome.method,
    p: outcome.p,
    adjusted_p: adjusted,
    interval: held_to_test(widest, adjusted < correction.error_rate),
  }
}

// On paper an interval leaves out zero just when its test rejects. But its ends are found
// numerically, and may stop just short of zero, so there the test decides.
fn held_to_test(found: Interval, does_test_reject: Bool) -> Interval {
  // It's never widened otherwise.
  claim if does_test_reject or found.low <= 0.0 <= found.high { identical(result, found) }

  if does_test_reject { return found }
  if found.low > 0.0 { return Interval { ..found, low: 0.0 } }
  if found.high < 0.0 { return Interval { ..found, high: 0.0 } }
  found
}

pub type Effect = F64 where -1.0 <= it <= 1.0

// There's none if either page had no visitors.
pub fn observed_effect(control: Sample, variant: Sample) -> Effect? {
  claim (result is none) == (control.visitors == 0 or variant.visitors == 0)
  claim if result is some(effect) and effect > 0.0 { outsells(variant, control) }
  claim if result is some(effect) and effect < 0.0 { outsells(control, variant) }

  if control.visitors == 0 or variant.visitors == 0 { return none }

  // This is subtracted in integers, so that its sign is right however close the rates are.
  lead = i128(variant.purchases) * control.visitors - i128(control.purchases) * variant.visitors
  if lead == 0 { return 0.0 }

  // The prover doesn't know that converting an i128 keeps its sign, so the sign is set here.
  size = (F64(lead) / F64(i128(control.visitors) * variant.visitors)).abs()
  if lead > 0 { size } else { -size }
}

// The interval at the correction's strictest cutoff, which also covers those at the looser ones.
fn widest_interval(
  control: Sample,
  variant: Sample,
  method: Method,
  correction: Correction,
) -> Interval {
  spec plain = interval(control, variant, method, correction.plain)
  spec corrected = interval(control, variant, method, correction.corrected)
  spec at_look = interval(control, variant, method, correction.at_look)
  spec has_factor = correction.multiplier != correction.comparisons
  claim covers(result, plain) and covers(result, corrected)
  claim if has_factor { covers(result, at_look) }

  // It's no wider than those make it.
  claim result.low == plain.low
    or result.low == corrected.low
    or (has_factor and result.low == at_look.low)
  claim result.high == plain.high
    or result.high == corrected.high
    or (has_factor and result.high == at_look.high)

  // An exact interval is slow, and it's proved to widen with its cutoff, so one is enough.
  if method is :exact {
    proof exact_interval_widens(control, variant, correction.plain, correction.corrected)
    proof exact_interval_widens(control, variant, correction.corrected, correction.at_look)
    proof if not has_factor {
      exact_interval_widens(control, variant, correction.at_look, correction.corrected)
    }

    return interval(control, variant, method, correction.at_look)
  }

  // On paper a stricter cutoff gives the wider interval here too, but that rests on the C library
  // and on rounding. A score interval is cheap, so each is worked out, and they're joined.
  read_once = join(
    interval(control, variant, method, correction.corrected),
    interval(control, variant, method, correction.plain),
  )

  if correction.multiplier == correction.comparisons { return read_once }
  join(interval(control, variant, method, correction.at_look), read_once)
}

fn join(a: Interval, b: Interval) -> Interval {
  Interval { low: min(a.low, b.low), high: max(a.high, b.high) }
}

fn interval(control: Sample, variant: Sample, method: Method, cutoff: Cutoff) -> Interval {
  claim if result.low > 0.0 { outsells(variant, control) }
  claim if result.high < 0.0 { outsells(control, variant) }
  claim result.low <= result.high

  // **Small counts get the exact interval,** which owes nothing to the normal curve.
  claim if method == :exact and observed_effect(control, variant) is some(seen) {
    identical(result.low, seen - exact_margin.margin(variant, control.opposite(), cutoff.tail))
      and identical(
        result.high,
        seen + exact_margin.margin(variant.opposite(), control, cutoff.tail),
      )
  }

  effect = observed_effect(control, variant) else return Interval { low: -1.0, high: 1.0 }

  // The effect is too high by as much as the variant's rate and the control's opposite are
  // together.
  Interval {
    low: effect - margin(method, variant, control.opposite(), cutoff),
    high: effect + margin(method, variant.opposite(), control, cutoff),
  }
}

type Margin = F64 where it >= 0.0

fn margin(method: Method, a: Sample, b: Sample, cutoff: Cutoff) -> Margin {
  match method {
    :exact => exact_margin.margin(a, b, cutoff.tail)
    :approximate => score_margin.margin(a, b, cutoff)
  }
}
