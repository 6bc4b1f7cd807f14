// Bonferroni's correction for making several comparisons. Holm's would find a little more, but has
// no intervals that agree with its p-values.
import ./cutoff { Cutoff }
import ./look { Factor }
import ./probability { Probability }

pub type Comparisons = Int where it >= 1

// The correction for a set of comparisons, whose intervals may miss with `error_rate` in all.
// `corrected` allows for the comparisons alone. `multiplier` and `at_look` also allow for there
// being other looks, if there are any.
pub type Correction {
  pub readonly error_rate: Probability,
  pub readonly comparisons: Comparisons,
  pub readonly multiplier: Comparisons,
  pub readonly plain: Cutoff,
  pub readonly corrected: Cutoff,
  pub readonly at_look: Cutoff,
}
  // The error rate is shared out between both ends of one interval, or of every interval.
  claim @plain.tail == @error_rate / 2.0
  claim @corrected.tail == @error_rate / F64(@comparisons) / 2.0
  claim @at_look.tail == @error_rate / F64(@multiplier) / 2.0
  claim @multiplier >= @comparisons
  claim @at_look.tail <= @corrected.tail <= @plain.tail

pub fn Correction.new(
  error_rate: Probability,
  comparisons: Comparisons,
  factor: Factor = 1,
) -> Correction {
  claim identical(result.error_rate, error_rate) and result.comparisons == comparisons
  claim result.multiplier == comparisons * factor

  multiplier = comparisons * factor
  plain = Cutoff.new(error_rate / 2.0)
  corrected = Cutoff.new(error_rate_each(error_rate, comparisons) / 2.0)
  proof more_tests_allow_less(error_rate, comparisons, multiplier)
  at_look = Cutoff.new(error_rate_each(error_rate, multiplier) / 2.0)
  Correction { error_rate, comparisons, multiplier, plain, corrected, at_look }
}

// Bonferroni's rule: the plain p times the number of tests, unless that's more than certain.
pub spec fn is_adjusted(adjusted: F64, plain: F64, tests: Comparisons) -> Bool {
  scaled = plain * F64(tests)
  adjusted == if scaled > 1.0 { 1.0 } else { scaled }
}

pub fn adjusted_p(p: Probability, comparisons: Comparisons) -> Probability {
  claim is_adjusted(result, p, comparisons)

  // **Never stronger.**
  claim result >= p
  claim if comparisons == 1 { result == p }

  min(p * F64(comparisons), 1.0)
}

// The chance that one interval may miss, so that any of them misses with at most `overall`.
fn error_rate_each(overall: Probability, comparisons: Comparisons) -> Probability {
  // **Never stronger.** An interval is never allowed more misses than it would have alone.
  claim result <= overall

  overall / F64(comparisons)
}

pub proof fn more_tests_raise_p(p: Probability, fewer: Comparisons, more: Comparisons) {
  require fewer <= more
  claim adjusted_p(p, fewer) <= adjusted_p(p, more)
}

proof fn more_tests_allow_less(overall: Probability, fewer: Comparisons, more: Comparisons) {
  require fewer <= more
  claim overall / F64(more) / 2.0 <= overall / F64(fewer) / 2.0

  prove 1.0 <= F64(fewer) <= F64(more)
  prove overall / F64(more) <= overall / F64(fewer)
}

expect error_rate_each(0.5, 4) == 0.125
expect adjusted_p(0.125, 3) == 0.375
expect adjusted_p(0.5, 3) == 1.0
