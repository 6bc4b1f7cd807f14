// Puts the sections in report/ together, with a blank line between them.
import ./daily { resemble_running_totals }
import ./history { History }
import ./readout { Readout }
import ./report/effects { criteria_summary, effect_table }
import ./report/first_verdicts { first_verdict_table }
import ./report/looks { history_table }
import ./report/traffic { split_summary, traffic_table }
import ./report/verdicts { verdict_table }

const running_totals_warning =
  "Warning: these look like running totals. Give only each date's new visitors."

// The five sections about an experiment that's read once.
pub fn render(results: Readout) -> Text {
  // The report is its sections and nothing else, so their claims are about what's printed.
  claim result == split_summary(results) + "\n" + second_to_fifth(results)

  split_summary(results) + "\n" + second_to_fifth(results)
}

pub fn render_history(history: History) -> Text {
  // It's the latest look's own report, with any warning, and a sixth section.
  claim history.looks.last() is some(latest)
    and result
      == daily_opening(history)
        + "\n"
        + second_to_fifth(latest)
        + "\n"
        + history_table(history).text()

  sixth = history_table(history).text()
  daily_opening(history) + "\n" + second_to_fifth(history.latest()) + "\n" + sixth
}

pub fn render_with_first_verdicts(history: History) -> Text {
  // **The first six sections don't change.**
  claim result == render_history(history) + "\n" + first_verdict_table(history).text()

  seventh = first_verdict_table(history).text()
  render_history(history) + "\n" + seventh
}

fn daily_opening(history: History) -> Text {
  // The warning only adds a line to the end of the latest look's own opening.
  spec own = split_summary(history.looks[history.looks.size - 1])
  claim result == own or result == own + running_totals_warning + "\n"

  summary = split_summary(history.latest())
  if not resemble_running_totals(history.days) { return summary }
  summary + running_totals_warning + "\n"
}

fn second_to_fifth(results: Readout) -> Text {
  claim result
    == traffic_table(results.experiment, results.split).text()
      + "\n"
      + criteria_summary(results)
      + "\n"
      + effect_table(results).text()
      + "\n"
      + verdict_table(results).text()

  sections: List<Text> = [
    traffic_table(results.experiment, results.split).text(),
    criteria_summary(results),
    effect_table(results).text(),
    verdict_table(results).text(),
  ]

  sections.join("\n")
}
