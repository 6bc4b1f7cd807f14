// Lays out the results for people to read.
import unicode
import ./experiment { Experiment }

pub fn render(experiment: Experiment) -> Text {
  unicode.format_table(traffic_rows(experiment), [:left, :right, :right, :right, :right])
}

fn traffic_rows(experiment: Experiment) -> List<List<Text>> {
  var rows: List<List<Text>> = [["Variant", "Visitors", "Purchases", "Planned", "Actual"]]
  for variant in experiment.variants {
    rows.push([
      variant.name,
      "{variant.sample.visitors}",
      "{variant.sample.purchases}",
      percent(variant.weight, experiment.total_weight),
      percent(variant.sample.visitors, experiment.total.visitors),
    ])
  }

  rows.push(["Total", "{experiment.total.visitors}", "{experiment.total.purchases}"])
  rows
}

fn percent(part: Int, whole: Int) -> Text {
  if whole == 0 { "-" } else { "{(100.0 * F64(part) / F64(whole)).to_fixed(2)}%" }
}
