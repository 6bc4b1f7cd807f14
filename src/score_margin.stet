// The margin of Mee's score interval, which holds the effects that the z test wouldn't reject.
import ./bisect
import ./cutoff { Cutoff }
import ./experiment { Sample }

// How far the sum of two true rates may be below the sum of the observed ones, if the chance of
// being further is to be the cutoff's. Each sample needs someone who bought and someone who didn't.
//
// The likeliest rates with a given sum share a Lagrange multiplier, and the score statistic's
// square is that multiplier times the margin. So one search, for the multiplier, finds everything.
pub fn margin(a: Sample, b: Sample, cutoff: Cutoff) -> F64 {
  multiplier = bisect.least(1e30, tried => {
    (tried * (shortfall(a, tried) + shortfall(b, tried))).sqrt() >= cutoff.z
  })

  shortfall(a, multiplier) + shortfall(b, multiplier)
}

// Solves `visitors * s == multiplier * (p - s) * (q + s)` for s, by whichever form of the quadratic
// formula doesn't cancel.
fn shortfall(sample: Sample, multiplier: F64) -> F64 {
  (p, q) = (sample.rate(), sample.opposite().rate())
  linear = F64(sample.visitors) - multiplier * (p - q)
  root = linear.hypot(2.0 * multiplier * (p * q).sqrt())
  if linear > 0.0 {
    2.0 * multiplier * p * q / (linear + root)
  } else {
    (root - linear) / (2.0 * multiplier)
  }
}
