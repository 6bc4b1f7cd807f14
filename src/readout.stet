// Decides each variant's verdict. A Readout can only be made here, and the claims hold for all.
import time { Date }
import ./comparison { Comparison, Interval, outsells }
import ./correction { Correction }
import ./experiment { Experiment }
import ./look { Factor, Look, factor }
import ./split { SplitCheck, has_failed, has_failed_share, is_check_of }

// Both are in percent, as the user gives them.
pub type Points = F64 where 0.0 <= it <= 100.0
pub type Confidence = F64 where 50.0 <= it <= 99.9999

pub data Criteria { min_gain: Points, confidence: Confidence }

pub type Verdict = better | worse | undecided

pub table Finding | verdict: Verdict {
  worthwhile_gain | :better
  loss            | :worse
  uncertain_gain  | :undecided
  too_little_gain | :undecided
  inconclusive    | :undecided
  split_failed    | :undecided
}

// A variant other than the control, and what was found about it.
pub data Challenger { name: Text, comparison: Comparison, finding: Finding }

// Why a readout's split failed. A date that failed alone is only named if the counts so far pass.
pub type SplitFailure = so_far(split.Failure) | date(Date)

// The challengers are in the experiment's order. An experiment that's read once has no look.
pub type Readout {
  pub readonly experiment: Experiment,
  pub readonly criteria: Criteria,
  pub readonly look: Look?,
  pub readonly split: SplitCheck,
  pub readonly split_failure: SplitFailure?,
  pub readonly challengers: List<Challenger>,
}
  // **No winner when the split fails,** and the split that was checked is this experiment's.
  claim is_check_of(@split, @experiment)
  claim if is_failed_split(@split, @look) {
    every page in @challengers { page.finding.verdict == :undecided }
  }
  // The split's failure is the first that applies of a share, the whole split and a date.
  claim (@split_failure is not none) == is_failed_split(@split, @look)
  claim (@split_failure is some(:so_far(_))) == has_failed(@split)
  claim (@split_failure is some(:so_far(:share))) == has_failed_share(@split, 0.001)
  // **Exact counts.** Each challenger has its own counts and the control's.
  claim @challengers.size == @experiment.variants.size - 1
  claim every at, page in @challengers {
    page.name == @experiment.variants[at + 1].name
      and page.comparison.variant == @experiment.variants[at + 1].sample
      and page.comparison.control == @experiment.variants[0].sample
  }
  // **Every challenger is corrected for the real number of comparisons** and for its look, at the
  // confidence asked for.
  claim every page in @challengers {
    page.comparison.correction.comparisons == @experiment.variants.size - 1
      and page.comparison.correction.multiplier == @challengers.size * factor_of(@look)
      and page.comparison.correction.error_rate == (100.0 - @criteria.confidence) / 100.0
  }
  claim every page in @challengers {
    is_supported(page.finding.verdict, page.comparison, @criteria)
  }
  // **No winner that its own test doesn't support.**
  claim every page in @challengers {
    if page.finding.verdict != :undecided {
      page.comparison.adjusted_p < (100.0 - @criteria.confidence) / 100.0
    }
  }
  // When the split passes, no verdict that an interval supports is held back.
  claim if not is_failed_split(@split, @look) {
    every page in @challengers {
      if page.finding.verdict == :undecided {
        not is_supported(:better, page.comparison, @criteria)
          and not is_supported(:worse, page.comparison, @criteria)
      }
    }
  }
  claim every page in @challengers {
    is_true_finding(
      page.finding,
      is_failed_split(@split, @look),
      page.comparison.interval,
      @criteria,
    )
  }

// The counts so far fail their checks, or one of their dates has failed alone.
pub spec fn is_failed_split(check: SplitCheck, look: Look?) -> Bool {
  has_failed(check) or (look is some(taken) and taken.failed_date is not none)
}

pub fn Readout.has_split_passed(self) -> Bool {
  claim result == not is_failed_split(@split, @look)

  @split_failure is none
}

fn find_split_failure(check: SplitCheck, look: Look?) -> SplitFailure? {
  if check.failure() is some(failure) { return :so_far(failure) }
  :date(try look?.failed_date)
}

fn factor_of(look: Look?) -> Factor {
  claim result == match look {
    some(taken) if taken.number < taken.planned => 2 * (taken.planned - 1)
    some(taken) if taken.planned > 1 => 2
    else => 1
  }

  if look is some(taken) { factor(taken.number, taken.planned) } else { 1 }
}

// What each finding means. Just one of them is true of any interval.
spec fn is_true_finding(
  finding: Finding,
  is_split_failed: Bool,
  interval: Interval,
  criteria: Criteria,
) -> Bool {
  gain = criteria.min_gain / 100.0
  match finding {
    :split_failed => is_split_failed
    _ if is_split_failed => false
    :worthwhile_gain => interval.low > gain
    :loss => interval.high < 0.0
    :uncertain_gain => 0.0 < interval.low <= gain <= interval.high
    :too_little_gain => 0.0 <= interval.high < gain
    :inconclusive => interval.low <= 0.0 and interval.high >= gain
  }
}

// **A verdict says no more than its interval,** and **never goes against the counts.**
spec fn is_supported(verdict: Verdict, evidence: Comparison, criteria: Criteria) -> Bool {
  match verdict {
    :better => evidence.interval.low > criteria.min_gain / 100.0
      and outsells(evidence.variant, evidence.control)
    :worse => evidence.interval.high < 0.0 and outsells(evidence.control, evidence.variant)
    :undecided => true
  }
}

pub fn Readout.new(experiment: Experiment, criteria: Criteria, look: Look? = none) -> Readout {
  claim result.experiment == experiment and identical(result.criteria, criteria)
  claim result.look == look

  check = split.check(experiment)
  split_failure = find_split_failure(check, look)
  has_split_passed = split_failure is none
  control = experiment.variants[0]
  others = experiment.variants[1..]
  correction = Correction.new((100.0 - criteria.confidence) / 100.0, others.size, factor_of(look))
  min_gain = criteria.min_gain / 100.0
  var challengers = List<Challenger>()
  for variant in others {
    invariant every page in challengers { identical(page.comparison.correction, correction) }

    evidence = Comparison.new(control.sample, variant.sample, correction)
    finding = judge(has_split_passed, evidence.interval.low, evidence.interval.high, min_gain)
    challengers.push(Challenger { name: variant.name, comparison: evidence, finding })
  }

  Readout { experiment, criteria, look, split: check, split_failure, challengers }
}

// `low` and `high` are an interval's ends. They can be in any unit, if `min_gain` is in it too.
pub fn judge(has_split_passed: Bool, low: F64, high: F64, min_gain: F64) -> Finding {
  if not has_split_passed { return :split_failed }

  if low > min_gain { return :worthwhile_gain }
  if high < 0.0 { return :loss }
  if high < min_gain { return :too_little_gain }
  if low > 0.0 { :uncertain_gain } else { :inconclusive }
}
