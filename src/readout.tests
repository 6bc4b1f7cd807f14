import ./experiment { Sample }
import ./helpers { any_gain, march, sample, variant }

fn findings(samples: [Sample], min_gain: Points, confidence: Confidence = 95.0) -> List<Finding> {
  experiment = Experiment.new(samples.map(counts => variant(counts)))
  Readout.new(experiment, Criteria { min_gain, confidence }).challengers.map(page => page.finding)
}

test "the smallest gain decides what an interval of 0.49 to 1.51 points is worth" {
  samples = [sample(300, 10_000), sample(400, 10_000)]
  expect findings(samples, 0.0) == [:worthwhile_gain]
  expect findings(samples, 0.48) == [:worthwhile_gain]
  expect findings(samples, 0.5) == [:uncertain_gain]
  expect findings(samples, 1.5) == [:uncertain_gain]
  expect findings(samples, 1.52) == [:too_little_gain]
}

test "a sure loss is worse, however small beside the gain that was wanted" {
  expect findings([sample(400, 10_000), sample(300, 10_000)], each(0.0, 50.0)) == [:loss]
}

expect findings([sample(300, 10_000), sample(300, 10_000)], 0.0) == [:inconclusive]
expect findings([sample(0, 0), sample(0, 0)], 0.0) == [:inconclusive]

test "three of three against none of three would fool the z test" {
  expect findings([sample(0, 3), sample(3, 3)], 0.0) == [:inconclusive]
  expect findings([sample(0, 4), sample(4, 4)], 0.0) == [:worthwhile_gain]
}

test "a narrow win alone isn't one among several, or at a higher confidence" {
  (control, narrow) = (sample(300, 10_000), sample(352, 10_000))
  expect findings([control, narrow], 0.0) == [:worthwhile_gain]
  expect findings([control, narrow, control], 0.0) == [:inconclusive, :inconclusive]
  expect findings([control, narrow], 0.0, 99.0) == [:inconclusive]
}

test "a failed split silences the clearest win and the clearest loss" {
  samples = [sample(300, 10_000), sample(5000, 10_000), sample(0, 9000)]
  expect findings(samples, 0.0) == [:split_failed, :split_failed]
}

test "a narrow win is lost at just the number of comparisons that its p can't bear" {
  // Its p is 0.00666, so it takes 7 comparisons at 95%, and not 8.
  (control, narrow) = (sample(300, 10_000), sample(369, 10_000))
  comparisons = each(1..12)
  found = findings([control] + List.filled(comparisons, narrow), 0.0)
  expect found.size == comparisons
  expect found.all(
    finding => finding == if comparisons <= 7 { :worthwhile_gain } else { :inconclusive }
  )
}

test "there's no winner where the exact test's p is just too high" {
  // Fisher's p is 2 * 100 / 19,960, which is 0.01002.
  (many, few) = (variant(sample(0, 19_860), 199), variant(sample(1, 100)))
  experiment = Experiment.new(if each(true, false) { [many, few] } else { [few, many] })
  [page] = Readout.new(experiment, Criteria { min_gain: 0.0, confidence: 99.0 }).challengers
    else panic("there are two variants")
  expect page.comparison.adjusted_p > 0.01 and page.finding == :inconclusive
}

test "a narrow win is lost at just the early looks that its p can't bear, and kept at the last" {
  // Its p is 0.00666, so it takes the factor of 6 that 4 looks have, and not the 8 of 5.
  experiment = Experiment.new([variant(sample(300, 10_000)), variant(sample(369, 10_000))])
  planned = each(1, 2, 4, 5, 366)
  number = each(1, planned)
  look = Look { date: march(1), number, planned, failed_date: none }
  results = Readout.new(experiment, any_gain, look)
  expect results.challengers[0].finding
    == if planned <= 4 or number == planned { :worthwhile_gain } else { :inconclusive }
}
