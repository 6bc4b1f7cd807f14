// Why a smaller tail never gives a smaller margin.
part of exact_margin

// Where the search ends, once it's down to this range.
spec fn search_end(
  first: Shortfall,
  second: Shortfall,
  tail: Probability,
  low: u64,
  high: u64,
) -> u64 {
  claim min(low, high) <= result <= high
  decreases high - low

  if low >= high { return high }
  middle = low + (high - low) / 2
  if chance_beyond(first, second, F64.from_bits(middle)) <= tail {
    search_end(first, second, tail, low, middle)
  } else {
    search_end(first, second, tail, middle + 1, high)
  }
}

// The two searches take the same steps until they first disagree, and the one with the smaller tail
// then goes up. So this holds however the chances are rounded.
proof fn smaller_tail_ends_higher(
  first: Shortfall,
  second: Shortfall,
  tail: Probability,
  smaller: Probability,
  low: u64,
  high: u64,
) {
  require smaller <= tail
  claim search_end(first, second, tail, low, high) <= search_end(first, second, smaller, low, high)
}
