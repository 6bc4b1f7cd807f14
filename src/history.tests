import random
import ./experiment { Count }
import ./helpers {
  any_gain, days_of, days_on_plan, history_of, march, sample, unsold, unsold_days, variant,
}

fn passes(history: History) -> List<Bool> { history.looks.map(look => look.has_split_passed()) }

test "a date fails alone just when its p is below 0.001 over the planned looks" {
  // Fourteen heads in a row have a two-sided chance of 1 in 8,192.
  traffic = unsold_days([[5000, 5000], [14, 0], [5000, 5000]])
  expect passes(history_of(traffic, 8)) == [true, false, false]
  expect passes(history_of(traffic, 9)) == [true, true, true]
}

test "that goes for its whole split too" {
  // Chi-square is 19.36, so p is 0.00023, and each share passes.
  traffic = unsold_days([List.filled(4, 100_000), [10_220, 9780, 10_220, 9780]])
  expect passes(history_of(traffic, 4)) == [true, false]
  expect passes(history_of(traffic, 5)) == [true, true]
}

test "a tiny variant hides it neither on a date nor in the counts so far" {
  // The same four pages, with one whose plan is for about 50 visitors on the second date.
  traffic =
    unsold_days([[100_000, 100_000, 100_000, 100_000, 500], [10_220, 9780, 10_220, 9780, 50]])
  plan = [200, 200, 200, 200, 1].map(weight => variant(unsold(0), weight))
  days = days_on_plan(traffic, plan)
  expect passes(History.new(days, 4, any_gain)) == [true, false]
  expect passes(History.new(days, 5, any_gain)) == [true, true]

  alone = days_on_plan(traffic[1..], plan)
  latest = History.new(alone, 5, any_gain).latest()
  expect not latest.has_split_passed() and latest.look?.failed_date is none
}

test "counts so far that fail can recover, if no date fails alone" {
  expect passes(history_of(unsold_days([[5180, 4820], [9990, 10_010]]), 10)) == [false, true]
}

test "dates that each pass can add up to counts that fail" {
  expect passes(history_of(unsold_days([[5130, 4870], [0, 0], [5130, 4870]]), 3))
    == [true, true, false]
}

test "two dates that cancel out still fail, and the earlier is named" {
  history = history_of(unsold_days([[500, 500], [900, 100], [100, 900]]), 3)
  expect history.latest().split.failure() is none
  expect history.looks.map(results => results.look?.failed_date) == [none, march(2), march(2)]
}

test "no look is stronger than the same counts read once" (seed: u32) {
  set_time_limit(120s)
  var rng = random.new(seed)
  (size, variants) = ([20, 1000, 100_000][rng.below(3)], 2 + rng.below(2))
  days = days_of(List.filled_by(2, _ => List.filled_by(variants, _ => {
    sample(size / 4 + rng.below(size / 8), size + rng.below(size.isqrt() * 6))
  })))

  for results in History.new(days, [2, 3, 366][rng.below(3)], any_gain).looks {
    once = Readout.new(results.experiment, any_gain)
    expect once.has_split_passed() or not results.has_split_passed()
    for at, page in results.challengers {
      (evidence, plain) = (page.comparison, once.challengers[at].comparison)
      expect evidence.p == plain.p and evidence.adjusted_p >= plain.adjusted_p
      expect evidence.interval.low < plain.interval.low
      expect evidence.interval.high > plain.interval.high
      expect page.finding.verdict is :undecided or page.finding == once.challengers[at].finding
    }
  }
}

test "each page's first verdict is found, whatever later looks say" {
  // After the control come pages that fade, reverse, win only at the end, and never differ.
  sales: List<List<Count>> = [
    [500, 500, 300, 500, 500],
    [500, 800, 700, 500, 500],
    [500, 200, 900, 900, 500],
  ]

  history = history_of(sales.map(day => day.map(purchases => sample(purchases, 10_000))), 3)
  expect history.latest().challengers.map(page => page.finding.verdict)
    == [:undecided, :better, :better, :undecided]
  expect List.filled_by(4, position => history.find_first_verdict(position)) == [1, 0, 2, none]
}
