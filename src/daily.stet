// Adds up a running experiment's daily counts.
import time { Date }
import ./experiment { Experiment, Problem, Sample, Variant }

// One variant's new counts on one date. `variant` is its position in the experiment.
pub data Entry { date: Date, variant: Size, sample: Sample }

// A date's own counts, and the counts so far, up to and including it.
pub data Day { date: Date, alone: Experiment, so_far: Experiment }

// The distinct dates, oldest first.
pub fn dates_of(entries: [Entry]) -> List<Date> {
  claim every entry in entries { result.has(entry.date) }
  claim every date in result {
    any entry in entries { entry.date == date }
  }

  claim every at in 1..result.size { result[at - 1] < result[at] }

  Set.of(entries.map(entry => entry.date)).keys().sorted()
}

// The earliest of the dates at the end that have no visitors on any page.
pub fn start_of_empty_end(entries: [Entry]) -> Date? {
  claim if result is some(start) {
    every entry in entries { entry.date < start or entry.sample.visitors == 0 }
  }

  claim if result is none and entries.size > 0 {
    any visit in entries {
      visit.sample.visitors > 0 and every entry in entries { entry.date <= visit.date }
    }
  }

  dates = entries.map(entry => entry.date)
  latest_visit = entries.filter(entry => entry.sample.visitors > 0).map(entry => entry.date).max()
    else return dates.min()
  dates.filter(date => date > latest_visit).min()
}

// Only the names and weights of the `plan` are used.
pub fn Day.new(date: Date, plan: [Variant], entries: [Entry]) -> Day {
  claim if succeeds { result.date == date and is_day_of(result, plan, entries) }
  claim if succeeds {
    every entry in entries {
      if entry.date == date { entry.sample.visitors <= result.alone.total.visitors }
    }
  }

  Day {
    date,
    alone: tally(plan, entries.filter(entry => entry.date == date)),
    so_far: tally(plan, entries.filter(entry => entry.date <= date)),
  }
}

// **Later dates have no part in a day's counts.**
pub spec fn is_day_of(day: Day, plan: [Variant], entries: [Entry]) -> Bool {
  is_tally(day.alone, plan, entries.filter(entry => entry.date == day.date))
    and is_tally(day.so_far, plan, entries.filter(entry => entry.date <= day.date))
}

// **Every entry is counted exactly once,** for its own variant.
spec fn is_tally(experiment: Experiment, plan: [Variant], entries: [Entry]) -> Bool {
  experiment.variants.size == plan.size and every at, variant in experiment.variants {
    variant.name == plan[at].name
      and variant.weight == plan[at].weight
      and is_sum_for(at, variant.sample, entries)
  }
}

pub spec fn is_sum_for(variant: Int, sum: Sample, entries: [Entry]) -> Bool {
  own = entries.filter(entry => entry.variant == variant)
  sum.visitors == own.sum(entry => entry.sample.visitors)
    and sum.purchases == own.sum(entry => entry.sample.purchases)
}

fn tally(plan: [Variant], entries: [Entry]) -> Experiment {
  claim if succeeds { is_tally(result, plan, entries) }
  claim if succeeds {
    every entry in entries { entry.sample.visitors <= result.total.visitors }
  }

  sums = add_up(entries, plan.size)
  Experiment.new(List.filled_by(plan.size, at => Variant { ..plan[at], sample: sums[at] }))
}

// Returns each variant's counts, which are zero if it has no entry.
pub fn add_up(entries: [Entry], variant_count: Size) -> List<Sample> {
  claim if succeeds {
    result.size == variant_count and every at, sum in result { is_sum_for(at, sum, entries) }
  }

  claim if succeeds {
    every entry in entries {
      entry.variant < variant_count and entry.sample.visitors <= result[entry.variant].visitors
    }
  }

  var sums = List.filled(variant_count, Sample { visitors: 0, purchases: 0 })
  for done, entry in entries {
    invariant sums.size == variant_count
    invariant every at, sum in sums { is_sum_for(at, sum, entries[..done]) }

    sum = sums[entry.variant]
    visitors = sum.visitors.checked_add(entry.sample.visitors) else fail Problem.too_many_visitors
    sums[entry.variant] = Sample { visitors, purchases: sum.purchases + entry.sample.purchases }
  }

  sums
}

// Whether the user seems to have given the counts so far as each date's own. It's only a
// guess, since traffic that keeps growing looks the same.
pub fn resemble_running_totals(days: [Day]) -> Bool {
  if days.size < 3 { return false }

  for at in 1..days.size {
    if has_any_count_fallen(days[at - 1].alone, days[at].alone) { return false }
  }

  i128(days[days.size - 1].alone.total.visitors) >= 2 * i128(days[0].alone.total.visitors)
}

fn has_any_count_fallen(before: Experiment, after: Experiment) -> Bool {
  for at, variant in before.variants {
    (was, now) = (variant.sample, after.variants[at].sample)
    if now.visitors < was.visitors or now.purchases < was.purchases { return true }
  }

  false
}
