// Two-sided tests, each of which picks an exact or an approximate method to suit its counts.
import ./experiment { Count, Sample, Weight }
import ./libm { Libm }
import ./probability { Cell, Probability }

pub type Method = exact | approximate

pub data Significance { method: Method, p: Probability }

// The test of one variant's share of the visitors. It keeps the counts that it's about, and other
// modules can only get one from `compare_share`.
pub type ShareTest {
  pub readonly visitors: Count,
  pub readonly total: Count,
  pub readonly weight: Weight,
  pub readonly total_weight: Weight,
  pub readonly method: Method,
  pub readonly p: Probability,
}
  // **Small counts get the exact test.**
  claim (@method == :exact) == has_small_share(@visitors, @total, @weight, @total_weight)

// The approximation needs every cell to have this many, both observed and expected.
const large_count = 100

fn is_small(cell: Cell) -> Bool {
  cell.observed < large_count or i128(cell.trials) * cell.part < i128(large_count) * cell.whole
}

// The rule for two samples as README.md words it, apart from the cells that the code builds.
pub spec fn has_small_count(a: Sample, b: Sample) -> Bool {
  visitors = a.visitors + b.visitors
  purchases = a.purchases + b.purchases
  min(a.purchases, a.visitors - a.purchases) < 100
    or min(b.purchases, b.visitors - b.purchases) < 100
    or min(a.visitors, b.visitors) * min(purchases, visitors - purchases) < 100 * visitors
}

// The same for a variant's share of the visitors.
pub spec fn has_small_share(visitors: Int, total: Int, weight: Int, total_weight: Int) -> Bool {
  min(visitors, total - visitors) < 100
    or total * min(weight, total_weight - weight) < 100 * total_weight
}

// Whether any would be small if these were the only variants.
pub spec fn has_small_share_among(shares: [ShareTest]) -> Bool {
  total = shares.sum(share => share.visitors)
  total_weight = shares.sum(share => share.weight)
  any share in shares {
    has_small_share(share.visitors, total, share.weight, total_weight)
  }
}

// Tests whether two pages sell at different rates, by Fisher's exact test or the pooled z test.
pub fn compare_rates(control: Sample, variant: Sample) -> Significance {
  require control.visitors <= Int.max_value() - variant.visitors

  // **Small counts get the exact test,** and never touch the normal curve.
  claim (result.method == :exact) == has_small_count(control, variant)
  claim if has_small_count(control, variant) { Libm.erfc never called }

  whole = control.visitors + variant.visitors
  if whole == 0 { return Significance { method: :exact, p: 1.0 } }

  purchases = control.purchases + variant.purchases
  (a, b) = cells_of(control.purchases, control.visitors, purchases, whole)
  (c, d) = cells_of(variant.purchases, variant.visitors, purchases, whole)
  if is_small(a) or is_small(b) or is_small(c) or is_small(d) {
    tail = if a.excess() <= 0.0 { fisher_tail([a, b, c, d]) } else { fisher_tail([c, d, a, b]) }
    return Significance { method: :exact, p: both_tails(tail) }
  }

  Significance { method: :approximate, p: pearson([a, b, c, d], 1) }
}

// Tests whether a variant got its planned share of all the visitors, by the exact binomial test or
// the z test.
pub fn compare_share(
  visitors: Count,
  total: Count,
  weight: Weight,
  total_weight: Weight,
) -> ShareTest {
  require visitors <= total, weight < total_weight
  claim result.visitors == visitors and result.total == total
  claim result.weight == weight and result.total_weight == total_weight

  // **Small counts get the exact test** here too.
  spec is_few = has_small_share(visitors, total, weight, total_weight)
  claim (result.method == :exact) == is_few
  claim if is_few { Libm.erfc never called }

  (own, rest) = cells_of(visitors, total, weight, total_weight)
  if is_small(own) or is_small(rest) {
    tail = if own.excess() <= 0.0 { binomial_tail(own, rest) } else { binomial_tail(rest, own) }
    return ShareTest { visitors, total, weight, total_weight, method: :exact, p: both_tails(tail) }
  }

  p = pearson([own, rest], 1)
  ShareTest { visitors, total, weight, total_weight, method: :approximate, p }
}

// Tests these variants' visitors against their plan at once, by Pearson's chi-square, as if there
// were no other variants. There's no p if a count is small among them.
pub fn compare_split(shares: [ShareTest]) -> Probability? {
  require shares.size >= 2

  // **Small counts never get this test,** which is approximate.
  claim (result is none) == has_small_share_among(shares)
  claim if has_small_share_among(shares) { probability.chi_square_tail never called }

  total = shares.sum(share => share.visitors)
  total_weight = shares.sum(share => share.weight)
  var cells = List<Cell>()
  for share in shares {
    (own, rest) = cells_of(share.visitors, total, share.weight, total_weight)
    if is_small(own) or is_small(rest) { return none }
    cells.push(own)
  }

  // A sum of floats depends on their order, and which variant comes first mustn't change the p.
  cells.sort_by(cell => (cell.observed, cell.part))
  pearson(cells, cells.size - 1)
}

// The cell for an observed count, and the one for the rest of its trials.
fn cells_of(observed: Count, trials: Count, part: Count, whole: Weight) -> (Cell, Cell) {
  require observed <= trials, part <= whole

  (
    Cell { observed, trials, part, whole },
    Cell { observed: trials - observed, trials, part: whole - part, whole },
  )
}

// The chance that the first cell is this low or lower. It mustn't be above its expected count.
fn fisher_tail(cells: [Cell; 4]) -> F64 {
  [a, b, c, d] = cells
  falling_sum(probability.hypergeometric_chance(cells), min(a.observed, d.observed), step => {
    F64(a.observed - step) * F64(d.observed - step)
      / (F64(b.observed + step + 1) * F64(c.observed + step + 1))
  })
}

// The chance that `cell` is this low or lower. It mustn't be above its expected count.
fn binomial_tail(cell: Cell, rest: Cell) -> F64 {
  falling_sum(probability.binomial_chance(cell, rest), cell.observed, step => {
    F64(cell.observed - step) * F64(rest.part) / (F64(rest.observed + step + 1) * F64(cell.part))
  })
}

// Adds up `first` and `steps` more terms, each of which is the one before times its ratio. The
// ratios have to fall, so that it can stop once the terms are too small to change the sum.
fn falling_sum(first: F64, steps: Count, ratio: fn(Count) -> F64) -> F64 {
  var term = first, sum = first
  for step in 0..steps {
    term *= ratio(step)
    if sum + term == sum { break }
    sum += term
  }

  sum
}

// Doubling one tail, unlike adding up every outcome that's less likely, gives each direction half
// of the error rate, as the interval does.
fn both_tails(tail: F64) -> Probability { min(2.0 * tail, 1.0) }

fn pearson(cells: [Cell], degrees_of_freedom: Int) -> Probability {
  chi_square = cells.sum(cell => cell.excess().powi(2) / cell.expected())
  probability.chi_square_tail(chi_square, degrees_of_freedom)
}
