// Takes one look at a running experiment for each of its dates.
import time { Date }
import ./daily { Day }
import ./look { Look, Looks }
import ./readout { Criteria, Readout }
import ./split { SplitCheck, has_failed_at, is_check_of }

// The three lists have an item for each date. `date_checks` are of each date's visitors alone.
pub type History {
  pub readonly planned: Looks,
  pub readonly days: List<Day>,
  pub readonly date_checks: List<SplitCheck>,
  pub readonly looks: List<Readout>,
}
  claim 1 <= @days.size <= @planned
  // **Empty dates at the end never bring a verdict.** The last look is corrected less than the
  // others, so it could give one with no new visitor.
  claim @days[@days.size - 1].alone.total.visitors > 0
  claim @date_checks.size == @days.size and @looks.size == @days.size
  claim every at, day in @days { is_check_of(@date_checks[at], day.alone) }
  // **Each date is one look at the counts so far,** and takes its own share of the error.
  claim every at, results in @looks {
    results.experiment == @days[at].so_far
      and results.look is some(look)
      and look.date == @days[at].date
      and look.number == at + 1
      and look.planned == @planned
  }
  // **A date that fails alone fails its look and every later one,** and no earlier one.
  claim every at, results in @looks {
    results.look?.failed_date == first_failure(@days, @date_checks[..at + 1], @planned)
  }

// The rule as README.md words it.
spec fn first_failure(days: [Day], checks: [SplitCheck], planned: Looks) -> Date? {
  at = try checks.find_where(check => has_failed_at(check, 0.001 / F64(planned)))
  days.get(at)?.date
}

pub fn History.new(take days: List<Day>, planned: Looks, criteria: Criteria) -> History {
  require 1 <= days.size <= planned
  proved require days.last() is some(latest) and latest.alone.total.visitors > 0
  claim result.days == old days and result.planned == planned
  claim every results in result.looks { identical(results.criteria, criteria) }

  date_checks = days.map(day => split.check(day.alone))
  date_alarm_level = split.alarm_level / F64(planned)
  var looks = List<Readout>(), failed_date: Date? = none
  for at, day in days {
    invariant looks.size == at
    invariant failed_date == first_failure(days, date_checks[..at], planned)

    if failed_date is none and date_checks[at].failure(date_alarm_level) is not none {
      failed_date = day.date
    }

    look = Look { date: day.date, number: at + 1, planned, failed_date }
    looks.push(Readout.new(day.so_far, criteria, look))
  }

  History { planned, days, date_checks, looks }
}

pub fn History.latest(self) -> read Readout { @looks[@looks.size - 1] }

// The index of the earliest look that called the challenger at `position` better or worse.
pub fn History.find_first_verdict(self, position: Size) -> Size? {
  @looks.find_where(results => results.challengers[position].finding.verdict != :undecided)
}
