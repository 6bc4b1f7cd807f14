import ./experiment { Count, Sample }

pub fn sample(purchases: Count, visitors: Count) -> Sample { Sample { visitors, purchases } }

pub fn is_close(value: F64, expected: F64) -> Bool { (value - expected).abs() <= expected * 1e-10 }
