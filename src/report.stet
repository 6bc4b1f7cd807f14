// Lays out the results for people to read.
import unicode
import ./experiment { Experiment }
import ./probability { Probability }
import ./split { SplitCheck }

pub fn render(experiment: Experiment, check: SplitCheck) -> Text {
  traffic = unicode.format_table(traffic_rows(experiment, check), [
    :left,
    :right,
    :right,
    :right,
    :right,
    :left,
    :right,
  ])

  "{split_summary(check)}\n\n{traffic}"
}

fn split_summary(check: SplitCheck) -> Text {
  if check.has_passed() { return "Traffic split: passed" }
  "Traffic split: FAILED (adjusted p below {split.alarm_level}). Visitors weren't divided as planned."
}

fn traffic_rows(experiment: Experiment, check: SplitCheck) -> List<List<Text>> {
  var rows: List<List<Text>> = [
    ["Variant", "Visitors", "Purchases", "Planned", "Actual", "Split test", "Adjusted p"],
  ]

  for at, variant in experiment.variants {
    rows.push([
      variant.name,
      "{variant.sample.visitors}",
      "{variant.sample.purchases}",
      percent(variant.weight, experiment.total_weight),
      percent(variant.sample.visitors, experiment.total.visitors),
      check.shares[at].method.name,
      p_text(check.shares[at].p),
    ])
  }

  rows.push(["Total", "{experiment.total.visitors}", "{experiment.total.purchases}"])
  rows
}

fn p_text(p: Probability) -> Text {
  if p < 0.0001 { "<0.0001" } else { p.to_fixed(4) }
}

fn percent(part: Int, whole: Int) -> Text {
  if whole == 0 { "-" } else { "{(100.0 * F64(part) / F64(whole)).to_fixed(2)}%" }
}
