import random
import ./experiment { Count, Weight }
import ./helpers { is_close, unsold, variant }

// Each pair is a variant's visitors and its weight.
fn check_of(traffic: [(Count, Weight)]) -> SplitCheck {
  check(Experiment.new(traffic.map(((visitors, weight)) => variant(unsold(visitors), weight))))
}

expect check_of([(5164, 1), (4836, 1)]).failure() is none
expect check_of([(5165, 1), (4835, 1)]).failure() is some(:share)
expect check_of([(9000, 9), (1000, 1)]).failure() is none
expect check_of([(1000, 9), (9000, 1)]).failure() is some(:share)
expect check_of([(0, 1), (0, 1)]).failure() is none

// Ten heads in a row have a two-sided chance of 1 in 512, and eleven of 1 in 1,024.
expect check_of([(10, 1), (0, 1)]).failure() is none
expect check_of([(11, 1), (0, 1)]).failure() is some(:share)

test "one starved variant fails the split, and is the one that's flagged" {
  split = check_of([(49_500, 99), (49_500, 99), (20, 2)])
  expect split.failure() is some(:share)
  expect split.shares.map(share => share.plain.method) == [:approximate, :approximate, :exact]
  expect split.shares.map(share => share.adjusted_p < alarm_level) == [false, false, true]
}

test "three variants are corrected for three tests" {
  split = check_of([(0, 1), (5, 1), (5, 1)])
  expect is_close(split.shares[0].adjusted_p, 3.0 * 2.0 * (2.0 / 3.0).powi(10))
}

test "more variants are corrected for one test each" {
  count = each(4, 5, 6, 50, 1000)
  split = check_of(List.filled_by(count, at => (if at == 0 { 0 } else { 20 }, 1)))

  // The chance that every visitor misses the first variant, doubled for the other tail.
  plain = 2.0 * (1.0 - 1.0 / F64(count)).powi(20 * (count - 1))
  expect is_close(split.shares[0].plain.p, plain)
  expect is_close(split.shares[0].adjusted_p, F64(count) * plain)
}

// From tables: chi-square is above these with a chance of 0.001, at 2 to 7 degrees of freedom.
const critical_values = [
  13.81551056, 16.2662362, 18.46682695, 20.51500565, 22.45774448, 24.32188635,
]

// A plan for 3 to 8 variants, each of which misses its large count by up to 3% or so.
fn uneven_traffic(edit rng: random.Rng) -> List<(Count, Weight)> {
  List.filled_by(3 + rng.below(6), _ => {
    weight = 1 + rng.below(3)
    (10_000 * weight + rng.below(701) - 350, weight)
  })
}

test "a split passes just when each share and the whole are near enough to the plan" (seed: u32) {
  var rng = random.new(seed)
  for _ in 0..20 {
    traffic = uneven_traffic(edit rng)
    per_weight = F64(traffic.sum(pair => pair.0)) / F64(traffic.sum(pair => pair.1))
    chi_square = traffic.sum(((visitors, weight)) => {
      planned = per_weight * F64(weight)
      (F64(visitors) - planned).powi(2) / planned
    })

    split = check_of(traffic)
    is_each_near = split.shares.all(share => share.adjusted_p >= 0.001)
    expect (split.failure() is none)
      == (is_each_near and chi_square <= critical_values[traffic.size - 3])
  }
}

test "the variants' order doesn't change the whole split's p by a single bit" (seed: u32) {
  var rng = random.new(seed)
  var traffic = uneven_traffic(edit rng)
  whole = check_of(traffic).whole
  rng.shuffle(edit traffic)
  expect check_of(traffic).whole == whole
}

test "variants with small counts never change the whole split's p" (seed: u32) {
  var rng = random.new(seed)
  var traffic = uneven_traffic(edit rng)
  for edit pair in traffic { pair.1 *= 10_000 }  // Now a weight of 1 is about one visitor.

  whole = check_of(traffic).whole
  for _ in 0..3 {
    // Either its visitors are few, or its plan is for few.
    (few, any_count) = (rng.below(90), rng.below(200))
    tiny = if rng.below(2) == 0 { (few, 1 + any_count) } else { (any_count, 1 + few) }
    traffic.insert(rng.below(traffic.size + 1), tiny)
    expect check_of(traffic).whole == whole
  }
}

test "a share that fails isn't excused by a whole split that passes" {
  split = check_of(List.filled_by(10, at => (if at == 0 { 10_405 } else { 9955 }, 1)))
  expect split.whole is :chi_square(p) and p > 0.03
  expect split.failure() is some(:share)
}

// A count is small from 99 down, whether it's observed or expected.
expect check_of([(100, 1), (100, 1), (100, 1)]).whole == :chi_square(1.0)
expect check_of([(99, 1), (101, 1), (100, 1)]).whole == :small_counts
expect check_of([(100, 99), (100, 101), (100, 100)]).whole == :small_counts
expect check_of([(0, 1), (0, 1), (0, 1)]).whole == :small_counts

// It takes three variants that are left, whichever they are.
expect check_of([(5, 1), (100, 20), (100, 20), (100, 20)]).whole == :chi_square(1.0)
expect check_of([(5, 1), (100, 20), (100, 20), (5, 1)]).whole == :small_counts

test "a count that's only small among those that are left stops the test, and isn't set aside" {
  // The first variant's plan is for 101 of all the visitors, and for 99.5 of the four pages'.
  split = check_of([(100, 10), (1280, 130), (1280, 130), (1320, 130), (70, 1)])
  expect split.left_out_count() == 1 and split.whole == :small_counts
}
