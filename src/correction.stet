// Bonferroni's correction for making several comparisons. Holm's would find a little more, but has
// no intervals that agree with its p-values.
import ./probability { Probability }

pub type Comparisons = Int where it >= 1

pub fn adjusted_p(p: Probability, comparisons: Comparisons) -> Probability {
  // **Never stronger.**
  claim result >= p
  claim if comparisons == 1 { result == p }

  min(p * F64(comparisons), 1.0)
}

expect adjusted_p(0.125, 3) == 0.375
expect adjusted_p(0.5, 3) == 1.0
