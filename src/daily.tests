import ./experiment { Count }
import ./helpers { days_of, march, sample, unsold_days, variant }

fn entry(day: Int, position: Size, counts: Sample) -> Entry {
  Entry { date: march(day), variant: position, sample: counts }
}

fn samples(experiment: Experiment) -> List<Sample> { experiment.variants.map(page => page.sample) }

fn two_pages() -> List<Variant> { [variant(sample(7, 7), 3), variant(sample(7, 7), 1)] }

test "a day has its own counts and those so far, and a missing entry is zero" {
  entries = [
    entry(4, 1, sample(100, 1000)),
    entry(1, 1, sample(2, 20)),
    entry(2, 0, sample(4, 40)),
    entry(1, 0, sample(1, 10)),
  ]

  expect dates_of(entries) == [march(1), march(2), march(4)]
  day = Day.new(march(2), two_pages(), entries)
  expect samples(day.alone) == [sample(4, 40), sample(0, 0)]
  expect samples(day.so_far) == [sample(5, 50), sample(2, 20)]
  expect day.alone.variants.map(page => page.weight) == [3, 1]
}

test "visitors add up to the largest Int and no further, in one variant or across two" {
  (most, position) = (Int.max_value(), each(0, 1))
  entries = [
    entry(1, 0, sample(most - 1, most - 1)),
    entry(2, position, sample(1, 1)),
    entry(3, position, sample(1, 1)),
  ]

  expect Day.new(march(2), two_pages(), entries).so_far.total == sample(most, most)
  expect Day.new(march(3), two_pages(), entries) fails :too_many_visitors
}

fn is_warned_of(traffic: [List<Count>]) -> Bool {
  resemble_running_totals(days_of(unsold_days(traffic)))
}

// It takes three dates, and twice the visitors on all pages together. A count may stay level.
expect not is_warned_of([[10, 10], [90, 90]])
expect is_warned_of([[10, 10], [10, 10], [20, 20]])
expect is_warned_of([[10, 10], [10, 10], [10, 30]])
expect not is_warned_of([[10, 10], [10, 10], [10, 29]])
expect is_warned_of([[0, 0], [0, 0], [1, 0]])

// A missing row is zero.
expect not is_warned_of([[10, 10], [30], [40, 40]])
expect is_warned_of([[10, 0], [30], [40, 40]])

test "one count that falls, on any date and page, rules running totals out" {
  var counts = List.filled_by(4, at => List.filled(3, sample(10 * (at + 1), 100 * (at + 1))))
  expect resemble_running_totals(days_of(counts))

  (at, page) = (each(1..4), each(0..3))
  counts[at][page] = each(sample(10 * at - 1, 100 * at), sample(10 * at, 100 * at - 1))
  expect not resemble_running_totals(days_of(counts))
}
