// How far out an interval ends. The C library is asked here, ahead of time, so that an interval is
// a pure function of its counts and its cutoff, which claims can call.
import ./bisect
import ./probability { Probability }

// `tail` is the chance that the truth lies beyond one end, and `z` is the number of standard
// deviations that leaves that much of the normal curve.
pub type Cutoff { pub readonly tail: Probability, pub readonly z: F64 }

// The normal curve's tail is too small for a float by here.
const furthest_z = 40.0

pub fn Cutoff.new(tail: Probability) -> Cutoff {
  claim identical(result.tail, tail)

  Cutoff { tail, z: bisect.least(furthest_z, z => probability.normal_tail(z) <= tail) }
}
