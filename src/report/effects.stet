// The third and fourth sections, which give the criteria and each variant's effect.
import ../look { Look, factor }
import ../readout { Readout }
import ./decimals { decimal_places }
import ./layout { Table, left, right }
import ./numbers { Figures, p_text, points, rate_text }

pub fn criteria_summary(results: Readout) -> Text {
  // **It names the criteria that were used,** as the Readout's claims tie every result to these.
  spec used = results.criteria
  spec others = results.experiment.variants.size - 1
  claim result
    == "Effects are in percentage points, against the first row.\n"
      + "Intervals: {used.confidence.without_exponent()}% confidence, "
      + "corrected for {others.with_noun("comparison", "comparisons")}.\n"
      + look_line(results.look)
      + "Smallest gain worth having: {used.min_gain.without_exponent()}.\n"

  confidence = results.criteria.confidence.without_exponent()
  comparisons = results.challengers.size.with_noun("comparison", "comparisons")
  """
    Effects are in percentage points, against the first row.
    Intervals: {confidence}% confidence, corrected for {comparisons}.
    {look_line(results.look)}Smallest gain worth having: {results.criteria.min_gain.without_exponent()}.

    """
}

fn look_line(look: Look?) -> Text {
  Look { number, planned, .. } = look else return ""
  "Look {number} of {planned}: corrected by a further factor of {factor(number, planned)}.\n"
}

pub fn effect_table(results: Readout) -> Table {
  claim result.rows.size == results.challengers.size + 2
  claim result.rows[0] == ["Variant", "Rate", "Effect", "Low", "High", "Test", "p", "Adjusted p"]
  claim result.rows[1].size > 0 and result.rows[1][0] == results.experiment.variants[0].name

  // **The interval shown is the one that decided the verdict,** and each p is in its own column.
  spec shown = decimal_places(results)
  claim every at, page in results.challengers {
    result.rows[at + 2] is [name, _, _, low, high, method, p, adjusted_p]
      and name == page.name
      and low == points(page.comparison.interval.low, shown)
      and high == points(page.comparison.interval.high, shown)
      and method == page.comparison.method.name
      and p == p_text(page.comparison.p)
      and adjusted_p == p_text(page.comparison.adjusted_p)
  }

  places = decimal_places(results)
  control = results.experiment.variants[0]
  var section = Table.new([
    left("Variant"),
    right("Rate"),
    right("Effect"),
    right("Low"),
    right("High"),
    left("Test"),
    right("p"),
    right("Adjusted p"),
  ])

  section.rows.push([control.name, rate_text(control.sample, places)])
  for page in results.challengers {
    evidence = page.comparison
    figures = Figures.new(evidence, places)
    section.rows.push([
      page.name,
      rate_text(evidence.variant, places),
      figures.effect,
      figures.low,
      figures.high,
      evidence.method.name,
      p_text(evidence.p),
      figures.adjusted_p,
    ])
  }

  section
}
