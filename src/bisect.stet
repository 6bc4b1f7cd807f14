// Returns the least float from 0 to `most` that's enough. `most` has to be, and so does everything
// above the answer. Halving the range of bits finds a tiny answer as precisely as a large one.
pub fn least(most: F64, is_enough: fn(F64) -> Bool) -> F64 {
  var low = u64(0), high = most.bits()
  while low < high {
    middle = low + (high - low) / 2
    if is_enough(F64.from_bits(middle)) { high = middle } else { low = middle + 1 }
  }

  F64.from_bits(high)
}

expect least(2.0, x => x >= 1e-200) == 1e-200
expect least(2.0, x => x >= 2.0) == 2.0
expect least(2.0, _ => true) == 0.0
