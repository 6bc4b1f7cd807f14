// Chooses how many decimals a readout's rates and effects are printed with.
import ../readout { Readout }
import ./numbers { Places, points }

// Enough to show two digits of the narrowest interval's width, so that rare purchases don't read
// as zero, and enough that the printed intervals give the same findings as the real ones.
pub fn decimal_places(results: Readout) -> Places {
  var places: Places = 2
  for page in results.challengers {
    width = 100.0 * (page.comparison.interval.high - page.comparison.interval.low)
    while places < 13 and width * F64(10).powi(places) < 10.0 { places += 1 }
  }

  while places < 13 and not shows_findings(results, places) { places += 1 }

  places
}

// It judges as a reader would, by the printed ends and the gain, which are all in percentage
// points.
fn shows_findings(results: Readout, places: Places) -> Bool {
  results.challengers.all(page => {
    low = printed_points(page.comparison.interval.low, places)
    high = printed_points(page.comparison.interval.high, places)
    readout.judge(results.has_split_passed(), low, high, results.criteria.min_gain) == page.finding
  })
}

fn printed_points(effect: F64, places: Places) -> F64 {
  points(effect, places).to_float() else panic("an interval's ends are finite")
}
