// The sixth section, which shows every look so far.
import ../history { History }
import ../readout { Readout, is_failed_split }
import ./decimals { decimal_places }
import ./layout { Table, left, right }
import ./numbers { Figures, p_text, points }

pub fn history_table(history: History) -> Table {
  // **If the latest split fails, no winner is named at any look.**
  spec latest = history.looks[history.looks.size - 1]
  spec is_failed = is_failed_split(latest.split, latest.look)
  claim result.rows.size >= 1
  claim if is_failed {
    every cells in result.rows[1..] { cells.size == 9 and cells[8] == "undecided" }
  }

  // Each look's rows follow the header, oldest first.
  claim result.rows[1..] == history.looks.flat_map(results => look_rows(results, is_failed))

  var section = Table.new([
    left("Date"),
    right("Visitors"),
    left("Split"),
    left("Variant"),
    right("Effect"),
    right("Low"),
    right("High"),
    right("Adjusted p"),
    left("Verdict"),
  ])

  is_withheld = not history.latest().has_split_passed()
  section.rows.append(history.looks.flat_map(results => look_rows(results, is_withheld)))
  section
}

fn look_rows(results: Readout, is_withheld: Bool) -> List<List<Text>> {
  // **Each row shows what that look's own report would.** Later dates can only withhold a verdict.
  spec shown = decimal_places(results)
  claim result.size == results.challengers.size
  claim every at, page in results.challengers {
    result[at] is [_, visitors, outcome, name, _, low, high, adjusted_p, verdict]
      and visitors == "{results.experiment.total.visitors}"
      and outcome
        == (if is_failed_split(results.split, results.look) { "FAILED" } else { "passed" })
      and name == page.name
      and low == points(page.comparison.interval.low, shown)
      and high == points(page.comparison.interval.high, shown)
      and adjusted_p == p_text(page.comparison.adjusted_p)
      and verdict == if is_withheld { "undecided" } else { page.finding.verdict.name }
  }

  look = results.look else panic("each of a history's readouts has a look")
  places = decimal_places(results)
  split_text = if results.has_split_passed() { "passed" } else { "FAILED" }
  var rows = List<List<Text>>()
  for page in results.challengers {
    figures = Figures.new(page.comparison, places)
    rows.push([
      "{look.date}",
      "{results.experiment.total.visitors}",
      split_text,
      page.name,
      figures.effect,
      figures.low,
      figures.high,
      figures.adjusted_p,
      if is_withheld { "undecided" } else { page.finding.verdict.name },
    ])
  }

  rows
}
