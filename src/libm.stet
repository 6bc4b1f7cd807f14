// The two functions of the GNU C library that probabilities are worked out from. libm.c answers
// the port, and each answer is tested against its type as it arrives.

pub type Finite = F64 where it.is_finite()
pub type Tail = F64 where 0.0 <= it <= 2.0

pub port Libm {
  lgamma(x: F64) readonly -> Finite
  erfc(x: F64) readonly -> Tail
}
