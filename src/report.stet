// Lays out a readout for people to read.
import ./comparison { Comparison, outsells }
import ./daily { look_like_running_totals }
import ./experiment { Experiment }
import ./history { History }
import ./look { Look, factor }
import ./readout { Finding, Readout, is_failed_split }
import ./report/decimals { decimal_places }
import ./report/layout { Table, left, right }
import ./report/numbers { Figures, p_text, percent, points, rate_text, split_p_text }
import ./split { SplitCheck, has_failed, has_failed_share, is_check_of }

const running_totals_warning =
  "Warning: these look like running totals. Give only each date's new visitors."

// The five sections about an experiment that's read once.
pub fn render(results: Readout) -> Text {
  // The report is its sections and nothing else, so their claims are about what's printed.
  claim result == split_summary(results.split, results.look) + "\n" + second_to_fifth(results)

  split_summary(results.split, results.look) + "\n" + second_to_fifth(results)
}

pub fn render_history(history: History) -> Text {
  // It's the latest look's own report, with any warning, and a sixth section.
  claim history.looks.last() is some(latest)
    and result
      == daily_opening(history)
        + "\n"
        + second_to_fifth(latest)
        + "\n"
        + history_table(history).text()

  sixth = history_table(history).text()
  daily_opening(history) + "\n" + second_to_fifth(history.latest()) + "\n" + sixth
}

pub fn render_with_first_verdicts(history: History) -> Text {
  // **The first six sections don't change.**
  claim result == render_history(history) + "\n" + first_verdict_table(history).text()

  seventh = first_verdict_table(history).text()
  render_history(history) + "\n" + seventh
}

fn daily_opening(history: History) -> Text {
  // The warning only adds a line to the end of the latest look's own opening.
  spec newest = history.looks[history.looks.size - 1]
  spec own = split_summary(newest.split, newest.look)
  claim result == own or result == own + running_totals_warning + "\n"

  latest = history.latest()
  summary = split_summary(latest.split, latest.look)
  if not look_like_running_totals(history.days) { return summary }
  summary + running_totals_warning + "\n"
}

fn second_to_fifth(results: Readout) -> Text {
  claim result
    == traffic_table(results.experiment, results.split).text()
      + "\n"
      + criteria_summary(results)
      + "\n"
      + effect_table(results).text()
      + "\n"
      + verdict_table(results).text()

  sections: List<Text> = [
    traffic_table(results.experiment, results.split).text(),
    criteria_summary(results),
    effect_table(results).text(),
    verdict_table(results).text(),
  ]

  sections.join("\n")
}

fn split_summary(check: SplitCheck, look: Look?) -> Text {
  claim result.starts_with(
    if has_failed_share(check, 0.001) {
      "Traffic split: FAILED, with an adjusted p"
    } else if has_failed(check) {
      "Traffic split: FAILED, with a whole-split p"
    } else if is_failed_split(check, look) {
      "Traffic split: FAILED, on "
    } else {
      "Traffic split: passed\n"
    }
  )

  whole = whole_split_line(check)
  cause = if not check.have_shares_passed() {
    "with an adjusted p below {split.alarm_level}"
  } else if not check.has_passed() {
    "with a whole-split p below {split.alarm_level}"
  } else if look?.failed_date is some(date) {
    "on {date}"
  } else {
    return "Traffic split: passed\n{whole}"
  }

  """
    Traffic split: FAILED, {cause}.
    Visitors weren't divided as planned, so don't rely on the effects below.
    {whole}
    """
}

fn whole_split_line(check: SplitCheck) -> Text {
  match check.whole {
    :chi_square(p) => "Whole split: chi-square p {split_p_text(p)}{left_out_clause(check)}\n"
    :small_counts => "Whole split: not tested, since some counts are small\n"
    :two_variants => ""
  }
}

fn left_out_clause(check: SplitCheck) -> Text {
  count = check.left_out_count()
  if count == 0 { return "" }
  ", leaving out {count.with_noun("variant", "variants")} with small counts"
}

fn traffic_table(experiment: Experiment, check: SplitCheck) -> Table {
  proved require is_check_of(check, experiment)
  claim result.rows.first() is some(header)
    and header
      == ["Variant", "Visitors", "Purchases", "Planned", "Actual", "Split test", "Adjusted p"]

  // **Exact totals.** The Visitors column has each variant's count, and then their sum.
  claim result.rows.size == experiment.variants.size + 2
  claim every at, variant in experiment.variants {
    result.rows[at + 1].size > 1
      and result.rows[at + 1][0] == variant.name
      and result.rows[at + 1][1] == "{variant.sample.visitors}"
  }

  claim result.rows.last() is some(total)
    and total.size > 1
    and total[1] == "{experiment.total.visitors}"

  // Each row names the test that its share got, and shows the corrected p.
  claim every at, share in check.shares {
    result.rows[at + 1] is [_, _, _, _, _, method, adjusted_p]
      and method == share.plain.method.name
      and adjusted_p == split_p_text(share.adjusted_p)
  }

  var section = Table.new([
    left("Variant"),
    right("Visitors"),
    right("Purchases"),
    right("Planned"),
    right("Actual"),
    left("Split test"),
    right("Adjusted p"),
  ])

  for at, variant in experiment.variants {
    section.rows.push([
      variant.name,
      "{variant.sample.visitors}",
      "{variant.sample.purchases}",
      percent(variant.weight, experiment.total_weight, 2),
      percent(variant.sample.visitors, experiment.total.visitors, 2),
      check.shares[at].plain.method.name,
      split_p_text(check.shares[at].adjusted_p),
    ])
  }

  section.rows.push(["Total", "{experiment.total.visitors}", "{experiment.total.purchases}"])
  section
}

fn criteria_summary(results: Readout) -> Text {
  // **It names the criteria that were used,** as the Readout's claims tie every row to these.
  spec used = results.criteria
  spec others = results.experiment.variants.size - 1
  claim result
    == "Effects are in percentage points, against the first row.\n"
      + "Intervals: {used.confidence.without_exponent()}% confidence, "
      + "corrected for {others.with_noun("comparison", "comparisons")}.\n"
      + look_line(results.look)
      + "Smallest gain worth having: {used.min_gain.without_exponent()}.\n"

  confidence = results.criteria.confidence.without_exponent()
  comparisons = results.rows.size.with_noun("comparison", "comparisons")
  """
    Effects are in percentage points, against the first row.
    Intervals: {confidence}% confidence, corrected for {comparisons}.
    {look_line(results.look)}Smallest gain worth having: {results.criteria.min_gain.without_exponent()}.

    """
}

fn look_line(look: Look?) -> Text {
  Look { number, planned, .. } = look else return ""
  "Look {number} of {planned}: corrected by a further factor of {factor(number, planned)}.\n"
}

fn effect_table(results: Readout) -> Table {
  claim result.rows.size == results.rows.size + 2
  claim result.rows[0] == ["Variant", "Rate", "Effect", "Low", "High", "Test", "p", "Adjusted p"]
  claim result.rows[1].size > 0 and result.rows[1][0] == results.experiment.variants[0].name

  // **The interval shown is the one that decided the verdict,** and each p is in its own column.
  spec shown = decimal_places(results)
  claim every at, row in results.rows {
    result.rows[at + 2] is [name, _, _, low, high, method, p, adjusted_p]
      and name == row.name
      and low == points(row.comparison.interval.low, shown)
      and high == points(row.comparison.interval.high, shown)
      and method == row.comparison.method.name
      and p == p_text(row.comparison.p)
      and adjusted_p == p_text(row.comparison.adjusted_p)
  }

  places = decimal_places(results)
  control = results.experiment.variants[0]
  var section = Table.new([
    left("Variant"),
    right("Rate"),
    right("Effect"),
    right("Low"),
    right("High"),
    left("Test"),
    right("p"),
    right("Adjusted p"),
  ])

  section.rows.push([control.name, rate_text(control.sample, places)])
  for row in results.rows {
    evidence = row.comparison
    figures = Figures.new(evidence, places)
    section.rows.push([
      row.name,
      rate_text(evidence.variant, places),
      figures.effect,
      figures.low,
      figures.high,
      evidence.method.name,
      p_text(evidence.p),
      figures.adjusted_p,
    ])
  }

  section
}

fn verdict_table(results: Readout) -> Table {
  claim result.rows.size == results.experiment.variants.size
  claim result.rows[0] == ["Variant", "Verdict", "Why"]

  // **No winner is named when the split fails.**
  claim if is_failed_split(results.split, results.look) {
    every cells in result.rows[1..] { cells.size == 3 and cells[1] == "undecided" }
  }

  // **The words beside each name are true** of that variant.
  claim every at, row in results.rows {
    result.rows[at + 1] is [name, verdict, why]
      and name == results.experiment.variants[at + 1].name
      and is_true_wording(verdict, why, row.comparison, results)
  }

  var section = Table.new([left("Variant"), left("Verdict"), left("Why")])
  for row in results.rows {
    section.rows.push([row.name, row.finding.verdict.name, reason(row.finding)])
  }

  section
}

fn history_table(history: History) -> Table {
  // **If the latest split fails, no winner is named at any look.**
  spec latest = history.looks[history.looks.size - 1]
  spec is_failed = is_failed_split(latest.split, latest.look)
  claim result.rows.size >= 1
  claim if is_failed {
    every cells in result.rows[1..] { cells.size == 9 and cells[8] == "undecided" }
  }

  // Each look's rows follow the header, oldest first.
  claim result.rows[1..] == history.looks.flat_map(results => look_rows(results, is_failed))

  var section = Table.new([
    left("Date"),
    right("Visitors"),
    left("Split"),
    left("Variant"),
    right("Effect"),
    right("Low"),
    right("High"),
    right("Adjusted p"),
    left("Verdict"),
  ])

  is_withheld = not history.latest().has_split_passed()
  section.rows.append(history.looks.flat_map(results => look_rows(results, is_withheld)))
  section
}

fn look_rows(results: Readout, is_withheld: Bool) -> List<List<Text>> {
  // **Each row shows what that look's own report would.** Later dates can only withhold a verdict.
  spec shown = decimal_places(results)
  claim result.size == results.rows.size
  claim every at, row in results.rows {
    result[at] is [_, visitors, outcome, name, _, low, high, adjusted_p, verdict]
      and visitors == "{results.experiment.total.visitors}"
      and outcome
        == (if is_failed_split(results.split, results.look) { "FAILED" } else { "passed" })
      and name == row.name
      and low == points(row.comparison.interval.low, shown)
      and high == points(row.comparison.interval.high, shown)
      and adjusted_p == p_text(row.comparison.adjusted_p)
      and verdict == if is_withheld { "undecided" } else { row.finding.verdict.name }
  }

  look = results.look else panic("each of a history's readouts has a look")
  places = decimal_places(results)
  split_text = if results.has_split_passed() { "passed" } else { "FAILED" }
  var rows = List<List<Text>>()
  for row in results.rows {
    figures = Figures.new(row.comparison, places)
    rows.push([
      "{look.date}",
      "{results.experiment.total.visitors}",
      split_text,
      row.name,
      figures.effect,
      figures.low,
      figures.high,
      figures.adjusted_p,
      if is_withheld { "undecided" } else { row.finding.verdict.name },
    ])
  }

  rows
}

fn first_verdict_table(history: History) -> Table {
  spec newest = history.looks[history.looks.size - 1]
  spec is_failed = is_failed_split(newest.split, newest.look)
  claim result.rows.size == newest.rows.size + 1
  claim result.rows[0] == ["Variant", "First verdict", "Date", "Look", "Visitors"]

  // **If the latest split fails, every row is withheld,** whether or not it had a verdict.
  claim if is_failed {
    every position, row in newest.rows { result.rows[position + 1] == [row.name, "withheld"] }
  }

  // **Otherwise it's the earliest that a look's own report gave,** and none is held back.
  claim if not is_failed {
    every position, row in newest.rows {
      is_true_first_verdict(result.rows[position + 1], row.name, position, history)
    }
  }

  // **A row only says none if no look gave that page a verdict,** whatever became of the split.
  claim every position in 0..newest.rows.size {
    if result.rows[position + 1].get(1) == "none" { has_no_verdict(history.looks, position) }
  }

  latest = history.latest()
  is_withheld = not latest.has_split_passed()
  var section = Table.new([
    left("Variant"),
    left("First verdict"),
    left("Date"),
    right("Look"),
    right("Visitors"),
  ])
  for position, row in latest.rows {
    if is_withheld {
      section.rows.push([row.name, "withheld"])
    } else if history.find_first_verdict(position) is some(at) {
      first = history.looks[at]
      section.rows.push([
        row.name,
        first.rows[position].finding.verdict.name,
        "{history.days[at].date}",
        "{at + 1}",
        "{first.experiment.total.visitors}",
      ])
    } else {
      section.rows.push([row.name, "none"])
    }
  }

  section
}

// What a reader takes a row of the seventh section to mean.
spec fn is_true_first_verdict(cells: [Text], name: Str, position: Int, history: History) -> Bool {
  match cells {
    [shown, verdict] =>
      shown == name and verdict == "none" and has_no_verdict(history.looks, position)
    [shown, verdict, date, number, visitors] => shown == name and any at, own in history.looks {
      own.rows.get(position) is some(row)
        and row.finding.verdict != :undecided
        and verdict == row.finding.verdict.name
        and date == "{history.days[at].date}"
        and number == "{at + 1}"
        and visitors == "{own.experiment.total.visitors}"
        and has_no_verdict(history.looks[..at], position)
    }
    else => false
  }
}

spec fn has_no_verdict(looks: [Readout], position: Int) -> Bool {
  every own in looks {
    own.rows.get(position) is some(row) and row.finding.verdict == :undecided
  }
}

// What a reader takes each verdict and reason to mean. It goes by the printed words, and not by the
// Finding, so that a mix-up between the two is caught.
spec fn is_true_wording(verdict: Str, why: Str, evidence: Comparison, results: Readout) -> Bool {
  (low, high) = (evidence.interval.low, evidence.interval.high)
  gain = results.criteria.min_gain / 100.0
  sold_more = outsells(evidence.variant, evidence.control)
  sold_less = outsells(evidence.control, evidence.variant)
  is_split_failed = is_failed_split(results.split, results.look)
  match why {
    "the traffic split failed its check" => verdict == "undecided" and is_split_failed
    _ if is_split_failed => false
    "it sells more, by enough to be worth having" =>
      verdict == "better" and sold_more and low > gain
    "it sells less" => verdict == "worse" and sold_less and high < 0.0
    "it sells more, but perhaps not by enough" =>
      verdict == "undecided" and sold_more and 0.0 < low <= gain <= high
    "any gain is too small to be worth having" => verdict == "undecided" and 0.0 <= high < gain
    "the counts allow both a loss and a worthwhile gain" =>
      verdict == "undecided" and low <= 0.0 and gain <= high
    else => false
  }
}

table reason(finding: Finding) -> Str {
  :worthwhile_gain => "it sells more, by enough to be worth having"
  :loss            => "it sells less"
  :uncertain_gain  => "it sells more, but perhaps not by enough"
  :too_little_gain => "any gain is too small to be worth having"
  :inconclusive    => "the counts allow both a loss and a worthwhile gain"
  :split_failed    => "the traffic split failed its check"
}
