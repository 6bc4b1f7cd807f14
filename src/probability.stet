// The chances of counts. They stay accurate for any count that fits in an Int.
import math { tau }
import ./experiment { Count }
import ./libm { Libm }

pub type Probability = F64 where 0.0 <= it <= 1.0

// An observed count, where chance alone would give `part` in every `whole` of the `trials`.
pub data Cell { observed: Count, trials: Count, part: Count, whole: Count } where whole >= 1

pub fn Cell.expected(self) -> F64 { F64(@trials) * F64(@part) / F64(@whole) }

// Observed less expected. It's subtracted in integers, since floats would lose a small difference
// between large counts.
pub fn Cell.excess(self) -> F64 {
  F64(i128(@observed) * @whole - i128(@trials) * @part) / F64(@whole)
}

// The chance that a normal variable is at least this many standard deviations above its mean.
pub fn normal_tail(z: F64) -> Probability { Libm.erfc(z / F64(2).sqrt()) / 2.0 }

// The chance that a chi-square variable with these degrees of freedom is at least `statistic`. With
// one degree it's the square of a normal variable, and every two more add a term. The terms are
// worked out as logs, since their factors overflow when there are many degrees.
pub fn chi_square_tail(statistic: F64, degrees: Int) -> Probability {
  require statistic >= 0.0, degrees >= 1

  if statistic == 0.0 { return 1.0 }

  half = statistic / 2.0
  var tail = if degrees % 2 == 1 { 2.0 * normal_tail(statistic.sqrt()) } else { 0.0 }
  for degrees_so_far in degrees % 2..degrees by 2 {
    power = F64(degrees_so_far) / 2.0
    tail += (power * half.ln() - half - Libm.lgamma(power + 1.0)).exp()
  }

  min(tail, 1.0)  // Rounding can carry a sum that's nearly 1 just past it.
}

// The chance of exactly this division of the trials between two cells.
pub fn binomial_chance(cell: Cell, rest: Cell) -> F64 {
  (factorial_remainder(cell.trials) + log_poisson(cell) + log_poisson(rest)).exp()
}

// The chance of exactly this 2 by 2 table, given by rows, among all with the same margins.
pub fn hypergeometric_chance(cells: [Cell; 4]) -> F64 {
  (a, b, c, d) = (cells[0].observed, cells[1].observed, cells[2].observed, cells[3].observed)
  var log = -factorial_remainder(a + b + c + d)
  for margin in [a + b, c + d, a + c, b + d] { log += factorial_remainder(margin) }
  for cell in cells { log += log_poisson(cell) }
  log.exp()
}

// The log of a Poisson variable's chance of the observed count. Both chances above are products of
// these. Subtracting whole log factorials would be simpler, but at a trillion visitors it's
// already wrong by a percent. This is Loader's saddle point form, in which nothing large cancels.
fn log_poisson(cell: Cell) -> F64 {
  if cell.observed == 0 { return -cell.expected() }

  observed = F64(cell.observed)
  relative_excess = cell.excess() / cell.expected()
  log_ratio = if relative_excess.abs() < 0.5 {
    relative_excess.log1p()
  } else {
    (observed / cell.expected()).ln()
  }

  cell.excess() - observed * log_ratio - factorial_remainder(cell.observed)
}

// From here on, Stirling's series is closer than what's left of lgamma after the subtraction.
const stirling_from = 1000

// Returns ln(n!) - (n ln(n) - n).
fn factorial_remainder(count: Count) -> F64 {
  if count == 0 { return 0.0 }
  n = F64(count)
  if count < stirling_from { return Libm.lgamma(n + 1.0) - n * n.ln() + n }
  (tau * n).ln() / 2.0 + 1.0 / (12.0 * n) - 1.0 / (360.0 * n.powi(3))
}
