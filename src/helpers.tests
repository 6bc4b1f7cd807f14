import time { Date }
import ./experiment { Count, Sample, Variant, Weight }

pub fn sample(purchases: Count, visitors: Count) -> Sample { Sample { visitors, purchases } }

pub fn variant(counts: Sample, weight: Weight = 1) -> Variant {
  Variant { name: "page", sample: counts, weight }
}

pub fn march(day: Int) -> Date { Date.of(2027, 3, day) else panic("March has 31 days") }

pub fn is_close(value: F64, expected: F64) -> Bool { (value - expected).abs() <= expected * 1e-10 }

pub fn choose(n: Int, k: Int) -> F64 {
  if k < 0 or k > n { return 0.0 }
  var ways = 1.0
  for i in 0..k { ways *= F64(n - i) / F64(i + 1) }
  ways
}

pub fn binomial(k: Int, n: Int, rate: F64) -> F64 {
  choose(n, k) * rate.powi(k) * (1.0 - rate).powi(n - k)
}
