// Chooses how many decimals a readout's rates and effects are printed with.
import ../comparison { Interval }
import ../readout { Readout }
import ./numbers { Places, points }

// Enough to show two digits of the narrowest interval's width, so that rare purchases don't read
// as zero, and enough that the printed intervals give the same findings as the real ones.
pub fn decimal_places(results: Readout) -> Places {
  var places: Places = 2
  for row in results.rows {
    width = 100.0 * (row.comparison.interval.high - row.comparison.interval.low)
    while places < 13 and width * F64(10).powi(places) < 10.0 { places += 1 }
  }

  while places < 13 and not shows_findings(results, places) { places += 1 }

  places
}

fn shows_findings(results: Readout, places: Places) -> Bool {
  is_split_sound = results.has_split_passed()
  results.rows.all(row => {
    real = row.comparison.interval
    shown = Interval { low: as_printed(real.low, places), high: as_printed(real.high, places) }
    readout.judge(is_split_sound, shown, results.criteria.min_gain) == row.finding
  })
}

fn as_printed(effect: F64, places: Places) -> F64 {
  points(effect, places).to_float() else panic("an interval's ends are finite")
}
