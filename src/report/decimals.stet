// Chooses how many decimals a readout's rates and effects are printed with.
import ../readout { Readout }
import ./numbers { Places, points }

// Enough to show two digits of the narrowest interval's width, so that rare purchases don't read
// as zero, and enough that the printed intervals give the same findings as the real ones.
pub fn decimal_places(results: Readout) -> Places {
  var places: Places = 2
  for row in results.rows {
    width = 100.0 * (row.comparison.interval.high - row.comparison.interval.low)
    while places < 13 and width * F64(10).powi(places) < 10.0 { places += 1 }
  }

  while places < 13 and not shows_findings(results, places) { places += 1 }

  places
}

// It judges as a reader would, by the printed ends and the gain, which are all in percentage
// points.
fn shows_findings(results: Readout, places: Places) -> Bool {
  results.rows.all(row => {
    low = printed_points(row.comparison.interval.low, places)
    high = printed_points(row.comparison.interval.high, places)
    readout.judge(results.has_split_passed(), low, high, results.criteria.min_gain) == row.finding
  })
}

fn printed_points(effect: F64, places: Places) -> F64 {
  points(effect, places).to_float() else panic("an interval's ends are finite")
}
