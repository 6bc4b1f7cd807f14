// The margin of the melded interval (Fay, Proschan and Brittain, 2015), which leaves out zero just
// when Fisher's exact test rejects. It joins the two samples' Clopper-Pearson limits.
part proofs/exact_margin

import ./experiment { Sample }
import ./probability { Probability }

// This many keep the integration's error under a thousandth of the interval's width.
const slices = 4096

// How far the sum of two true rates may be below the sum of the observed ones, if the chance of
// being further is to be `tail`. Each sample needs a visitor.
pub fn margin(a: Sample, b: Sample, tail: Probability) -> F64 {
  F64.from_bits(search(Shortfall.new(a), Shortfall.new(b), tail))
}

// **Correcting never narrows an exact interval,** since all that it does is make the tail smaller.
pub proof fn smaller_tail_is_wider(a: Sample, b: Sample, tail: Probability, smaller: Probability) {
  require a.visitors > 0, b.visitors > 0, smaller <= tail
  claim margin(a, b, tail) <= margin(a, b, smaller)

  smaller_tail_ends_higher(Shortfall.new(a), Shortfall.new(b), tail, smaller, 0, widest)
}

// Two rates add up to at most 2.
const widest = F64(2).bits()

// Returns the margin's bits. This is `bisect.least` written out, since a proof can't compare two
// searches that are each given a closure.
fn search(first: Shortfall, second: Shortfall, tail: Probability) -> u64 {
  claim result == search_end(first, second, tail, 0, widest)

  var low = u64(0), high = widest
  while low < high {
    middle = low + (high - low) / 2
    if chance_beyond(first, second, F64.from_bits(middle)) <= tail {
      high = middle
    } else {
      low = middle + 1
    }
  }

  high
}

fn chance_beyond(first: Shortfall, second: Shortfall, limit: F64) -> F64 {
  // Going through the finer slices keeps the other distribution smooth across each one.
  if first.step <= second.step {
    first.chance_sum_above(second, limit)
  } else {
    second.chance_sum_above(first, limit)
  }
}

// The distribution of the observed rate less a Beta(purchases, others + 1) variable, whose
// quantiles are the Clopper-Pearson lower limits. It's cut into slices of width `step`, and
// `above[i]` is the chance of being above `start + i * step`.
type Shortfall { start: F64, step: F64, above: List<F64> } where above.size >= 2

fn Shortfall.new(sample: Sample) -> Shortfall {
  // A rate of zero can't be too high.
  if sample.purchases == 0 {
    return Shortfall { start: 0.0, step: 0.0, above: [1.0, 0.0] }
  }

  (p, q) = (sample.rate(), sample.opposite().rate())
  visitors = F64(sample.visitors)
  others = sample.opposite().purchases

  // Less than 1e-17 of the distribution is further out than this, even where it's skewed.
  reach = 10.0 * (p * q / visitors).sqrt() + 40.0 / visitors
  start = -min(q, reach)
  step = (min(p, reach) - start) / F64(slices)

  var above = List.filled(slices + 1, 0.0)
  for i in reverse 0..slices {
    middle = start + (F64(i) + 0.5) * step
    var log_density = F64(sample.purchases - 1) * (-middle / p).log1p()
    if others > 0 { log_density += F64(others) * (middle / q).log1p() }
    above[i] = above[i + 1] + log_density.exp()
  }

  Shortfall { start, step, above: above.map(area => area / above[0]) }
}

fn Shortfall.chance_above(self, limit: F64) -> F64 {
  if limit < @start { return 1.0 }
  if @step == 0.0 { return 0.0 }

  position = (limit - @start) / @step
  i = position.floor().to_int(0, @above.size - 2) else return 0.0
  @above[i] + (position - F64(i)) * (@above[i + 1] - @above[i])
}

fn Shortfall.chance_sum_above(self, other: Shortfall, limit: F64) -> F64 {
  var chance = 0.0
  for i in 0..@above.size - 1 {
    middle = @start + (F64(i) + 0.5) * @step
    chance += (@above[i] - @above[i + 1]) * other.chance_above(limit - middle)
  }

  chance
}
