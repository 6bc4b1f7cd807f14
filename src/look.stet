// One of the planned readings of a running experiment, and its share of the allowed error.
import time { Date }

pub type Looks = Int where 1 <= it <= 366

// `failed_date` is the earliest date so far whose own visitors failed the split's checks.
pub data Look { date: Date, number: Looks, planned: Looks, failed_date: Date? }
  where number <= planned

// A look gets one part in this many of the allowed error.
pub type Factor = Int where it >= 1

// Half of the error is saved for the last look, and the earlier ones share the rest.
pub fn factor(number: Looks, planned: Looks) -> Factor {
  if planned == 1 { 1 } else if number == planned { 2 } else { 2 * (planned - 1) }
}

// **The looks' shares add up to no more than the allowed error.** It's counted in `parts` that
// every factor divides, so that nothing is rounded.
pub proof fn shares_add_up(planned: Looks) {
  spec parts = max(2 * (planned - 1), 1)
  claim every number in 1..=planned { parts % factor(number, planned) == 0 }
  claim parts_spent(planned, planned, parts) == parts

  early_looks_spend_one_each(planned - 1, planned)
}

spec fn parts_spent(looks: Int, planned: Looks, parts: Int) -> Int {
  if looks < 1 or looks > planned { return 0 }
  parts_spent(looks - 1, planned, parts) + parts / factor(looks, planned)
}

proof fn early_looks_spend_one_each(looks: Int, planned: Looks) {
  require 0 <= looks < planned
  claim parts_spent(looks, planned, 2 * (planned - 1)) == looks
}

test factor {
  1, 1     => 1
  1, 2     => 2
  2, 2     => 2
  1, 14    => 26
  13, 14   => 26
  14, 14   => 2
  365, 366 => 730
}

test "the looks' shares add up to exactly the allowed error, however many are planned" {
  for planned in 1..=366 {
    // Counting in parts that every factor divides keeps the sum exact.
    parts = factor(1, planned)
    factors = List.filled_by(planned, at => factor(at + 1, planned))
    expect factors.all(each_factor => parts % each_factor == 0)
    expect factors.sum(each_factor => parts / each_factor) == parts
  }
}
