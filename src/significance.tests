import ./helpers { binomial, choose, is_close, sample }

// Counts every way to deal the purchases out between the two pages.
fn plain_fisher(a: Sample, b: Sample) -> F64 {
  purchases = a.purchases + b.purchases
  var lower = 0.0, upper = 0.0
  for k in 0..=purchases {
    ways = choose(a.visitors, k) * choose(b.visitors, purchases - k)
    if k <= a.purchases { lower += ways }
    if k >= a.purchases { upper += ways }
  }

  min(1.0, 2.0 * min(lower, upper) / choose(a.visitors + b.visitors, purchases))
}

test "every table of up to 12 visitors a page matches a plain Fisher's test" {
  for n in 0..=12 {
    for m in 0..=12 {
      for x in 0..=n {
        for y in 0..=m {
          result = compare_rates(sample(x, n), sample(y, m))
          expect result.method == :exact
          expect is_close(result.p, plain_fisher(sample(x, n), sample(y, m)))
        }
      }
    }
  }
}

test "larger tables match it too" (x: u8, n: u8, y: u8, m: u8) {
  a = sample(x % 100, Int(x % 100) + n)
  b = sample(y, Int(y) + m)
  expect is_close(compare_rates(a, b).p, plain_fisher(a, b))
}

test "large counts get the z test" {
  result = compare_rates(sample(200, 10_000), sample(250, 10_000))
  expect result.method == :approximate and is_close(result.p, 0.017125828872195)
}

expect compare_rates(sample(100, 200), sample(100, 200)).method == :approximate
expect compare_rates(sample(99, 200), sample(101, 200)).method == :exact
expect compare_rates(sample(500, 1000), sample(901, 1000)).method == :exact

// Every cell has 100, but the first page was expected to sell about 2.
expect compare_rates(sample(100, 200), sample(10_000, 1_000_000)).method == :exact

test "a few purchases among the most visitors fall like coin tosses" {
  half = Int.max_value() / 2
  expect is_close(compare_rates(sample(3, half), sample(40, half)).p, 3.02134139928967e-9)
}

test "for any counts, it doesn't matter which page is the control" (a: Sample, b: Sample) {
  if a.visitors.checked_add(b.visitors) is none { return }  // Experiment.new refuses these.
  expect is_close(compare_rates(a, b).p, compare_rates(b, a).p)
}

test "every share of up to 20 visitors matches a plain binomial test" {
  weight = each(1, 5, 9)
  planned = F64(weight) / 10.0
  for total in 0..=20 {
    chances = List.filled_by(total + 1, k => binomial(k, total, planned))
    for visitors in 0..=total {
      tail = min(chances[..visitors + 1].sum(), chances[visitors..].sum())
      result = compare_share(visitors, total, weight, 10)
      expect result.method == :exact and is_close(result.p, min(1.0, 2.0 * tail))
    }
  }
}

test "a large share two deviations from its plan gets the z test" {
  result = compare_share(5100, 10_000, 1, 2)
  expect result.method == :approximate and is_close(result.p, 0.04550026389635842)
}

expect compare_share(100, 200, 1, 2).method == :approximate
expect compare_share(99, 200, 1, 2).method == :exact
expect compare_share(100, 9999, 1, 100).method == :exact

test "for any counts, a share's test is that of the rest" (traffic: Sample, plan: Sample) {
  if not (0 < plan.purchases < plan.visitors) { return }  // Every variant has some weight.
  (total, whole) = (traffic.visitors, plan.visitors)
  own = compare_share(traffic.purchases, total, plan.purchases, whole)
  rest = compare_share(total - traffic.purchases, total, whole - plan.purchases, whole)
  expect own.method == rest.method and is_close(own.p, rest.p)
}
