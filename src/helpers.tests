import ./experiment { Count, Sample, Variant, Weight }

pub fn sample(purchases: Count, visitors: Count) -> Sample { Sample { visitors, purchases } }

pub fn variant(counts: Sample, weight: Weight = 1) -> Variant {
  Variant { name: "page", sample: counts, weight }
}

pub fn is_close(value: F64, expected: F64) -> Bool { (value - expected).abs() <= expected * 1e-10 }
