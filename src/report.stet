// Lays out a readout for people to read.
import ./daily { look_like_running_totals }
import ./history { History }
import ./readout { Readout, is_failed_split }
import ./report/decimals { decimal_places }
import ./report/effects { criteria_summary, effect_table }
import ./report/layout { Table, left, right }
import ./report/numbers { Figures, p_text, points }
import ./report/traffic { split_summary, traffic_table }
import ./report/verdicts { verdict_table }

const running_totals_warning =
  "Warning: these look like running totals. Give only each date's new visitors."

// The five sections about an experiment that's read once.
pub fn render(results: Readout) -> Text {
  // The report is its sections and nothing else, so their claims are about what's printed.
  claim result == split_summary(results.split, results.look) + "\n" + second_to_fifth(results)

  split_summary(results.split, results.look) + "\n" + second_to_fifth(results)
}

pub fn render_history(history: History) -> Text {
  // It's the latest look's own report, with any warning, and a sixth section.
  claim history.looks.last() is some(latest)
    and result
      == daily_opening(history)
        + "\n"
        + second_to_fifth(latest)
        + "\n"
        + history_table(history).text()

  sixth = history_table(history).text()
  daily_opening(history) + "\n" + second_to_fifth(history.latest()) + "\n" + sixth
}

pub fn render_with_first_verdicts(history: History) -> Text {
  // **The first six sections don't change.**
  claim result == render_history(history) + "\n" + first_verdict_table(history).text()

  seventh = first_verdict_table(history).text()
  render_history(history) + "\n" + seventh
}

fn daily_opening(history: History) -> Text {
  // The warning only adds a line to the end of the latest look's own opening.
  spec newest = history.looks[history.looks.size - 1]
  spec own = split_summary(newest.split, newest.look)
  claim result == own or result == own + running_totals_warning + "\n"

  latest = history.latest()
  summary = split_summary(latest.split, latest.look)
  if not look_like_running_totals(history.days) { return summary }
  summary + running_totals_warning + "\n"
}

fn second_to_fifth(results: Readout) -> Text {
  claim result
    == traffic_table(results.experiment, results.split).text()
      + "\n"
      + criteria_summary(results)
      + "\n"
      + effect_table(results).text()
      + "\n"
      + verdict_table(results).text()

  sections: List<Text> = [
    traffic_table(results.experiment, results.split).text(),
    criteria_summary(results),
    effect_table(results).text(),
    verdict_table(results).text(),
  ]

  sections.join("\n")
}

fn history_table(history: History) -> Table {
  // **If the latest split fails, no winner is named at any look.**
  spec latest = history.looks[history.looks.size - 1]
  spec is_failed = is_failed_split(latest.split, latest.look)
  claim result.rows.size >= 1
  claim if is_failed {
    every cells in result.rows[1..] { cells.size == 9 and cells[8] == "undecided" }
  }

  // Each look's rows follow the header, oldest first.
  claim result.rows[1..] == history.looks.flat_map(results => look_rows(results, is_failed))

  var section = Table.new([
    left("Date"),
    right("Visitors"),
    left("Split"),
    left("Variant"),
    right("Effect"),
    right("Low"),
    right("High"),
    right("Adjusted p"),
    left("Verdict"),
  ])

  is_withheld = not history.latest().has_split_passed()
  section.rows.append(history.looks.flat_map(results => look_rows(results, is_withheld)))
  section
}

fn look_rows(results: Readout, is_withheld: Bool) -> List<List<Text>> {
  // **Each row shows what that look's own report would.** Later dates can only withhold a verdict.
  spec shown = decimal_places(results)
  claim result.size == results.rows.size
  claim every at, row in results.rows {
    result[at] is [_, visitors, outcome, name, _, low, high, adjusted_p, verdict]
      and visitors == "{results.experiment.total.visitors}"
      and outcome
        == (if is_failed_split(results.split, results.look) { "FAILED" } else { "passed" })
      and name == row.name
      and low == points(row.comparison.interval.low, shown)
      and high == points(row.comparison.interval.high, shown)
      and adjusted_p == p_text(row.comparison.adjusted_p)
      and verdict == if is_withheld { "undecided" } else { row.finding.verdict.name }
  }

  look = results.look else panic("each of a history's readouts has a look")
  places = decimal_places(results)
  split_text = if results.has_split_passed() { "passed" } else { "FAILED" }
  var rows = List<List<Text>>()
  for row in results.rows {
    figures = Figures.new(row.comparison, places)
    rows.push([
      "{look.date}",
      "{results.experiment.total.visitors}",
      split_text,
      row.name,
      figures.effect,
      figures.low,
      figures.high,
      figures.adjusted_p,
      if is_withheld { "undecided" } else { row.finding.verdict.name },
    ])
  }

  rows
}

fn first_verdict_table(history: History) -> Table {
  spec newest = history.looks[history.looks.size - 1]
  spec is_failed = is_failed_split(newest.split, newest.look)
  claim result.rows.size == newest.rows.size + 1
  claim result.rows[0] == ["Variant", "First verdict", "Date", "Look", "Visitors"]

  // **If the latest split fails, every row is withheld,** whether or not it had a verdict.
  claim if is_failed {
    every position, row in newest.rows { result.rows[position + 1] == [row.name, "withheld"] }
  }

  // **Otherwise it's the earliest that a look's own report gave,** and none is held back.
  claim if not is_failed {
    every position, row in newest.rows {
      is_true_first_verdict(result.rows[position + 1], row.name, position, history)
    }
  }

  // **A row only says none if no look gave that page a verdict,** whatever became of the split.
  claim every position in 0..newest.rows.size {
    if result.rows[position + 1].get(1) == "none" { has_no_verdict(history.looks, position) }
  }

  latest = history.latest()
  is_withheld = not latest.has_split_passed()
  var section = Table.new([
    left("Variant"),
    left("First verdict"),
    left("Date"),
    right("Look"),
    right("Visitors"),
  ])
  for position, row in latest.rows {
    if is_withheld {
      section.rows.push([row.name, "withheld"])
    } else if history.find_first_verdict(position) is some(at) {
      first = history.looks[at]
      section.rows.push([
        row.name,
        first.rows[position].finding.verdict.name,
        "{history.days[at].date}",
        "{at + 1}",
        "{first.experiment.total.visitors}",
      ])
    } else {
      section.rows.push([row.name, "none"])
    }
  }

  section
}

// What a reader takes a row of the seventh section to mean.
spec fn is_true_first_verdict(cells: [Text], name: Str, position: Int, history: History) -> Bool {
  match cells {
    [shown, verdict] =>
      shown == name and verdict == "none" and has_no_verdict(history.looks, position)
    [shown, verdict, date, number, visitors] => shown == name and any at, own in history.looks {
      own.rows.get(position) is some(row)
        and row.finding.verdict != :undecided
        and verdict == row.finding.verdict.name
        and date == "{history.days[at].date}"
        and number == "{at + 1}"
        and visitors == "{own.experiment.total.visitors}"
        and has_no_verdict(history.looks[..at], position)
    }
    else => false
  }
}

spec fn has_no_verdict(looks: [Readout], position: Int) -> Bool {
  every own in looks {
    own.rows.get(position) is some(row) and row.finding.verdict == :undecided
  }
}
