import time { Date }
import ./daily { Day, Entry }
import ./experiment { Count, Sample, Variant, Weight }
import ./history { History }
import ./look { Looks }
import ./readout { Criteria }

pub const any_gain = Criteria { min_gain: 0.0, confidence: 95.0 }

pub fn sample(purchases: Count, visitors: Count) -> Sample { Sample { visitors, purchases } }

// For tests that are only about the traffic.
pub fn unsold(visitors: Count) -> Sample { sample(0, visitors) }

// Each list has one date's visitors.
pub fn unsold_days(traffic: [List<Count>]) -> List<List<Sample>> {
  traffic.map(day => day.map(visitors => unsold(visitors)))
}

pub fn variant(counts: Sample, weight: Weight = 1) -> Variant {
  Variant { name: "page", sample: counts, weight }
}

pub fn march(day: Int) -> Date { Date.of(2027, 3, day) else panic("March has 31 days") }

// Each list has one date's counts, from 1 March on, for variants with equal splits.
pub fn days_of(counts: [List<Sample>]) -> List<Day> {
  days_on_plan(counts, counts[0].map(own => variant(own)))
}

pub fn days_on_plan(counts: [List<Sample>], plan: [Variant]) -> List<Day> {
  var entries = List<Entry>()
  for at, day in counts {
    for position, own in day {
      entries.push(Entry { date: march(at + 1), variant: position, sample: own })
    }
  }

  daily.dates_of(entries).map(date => Day.new(date, plan, entries))
}

pub fn history_of(counts: [List<Sample>], planned: Looks) -> History {
  History.new(days_of(counts), planned, any_gain)
}

pub fn is_close(value: F64, expected: F64) -> Bool { (value - expected).abs() <= expected * 1e-10 }

pub fn choose(n: Int, k: Int) -> F64 {
  if k < 0 or k > n { return 0.0 }
  var ways = 1.0
  for i in 0..k { ways *= F64(n - i) / F64(i + 1) }
  ways
}

pub fn binomial(k: Int, n: Int, rate: F64) -> F64 {
  choose(n, k) * rate.powi(k) * (1.0 - rate).powi(n - k)
}
