// The fifth section, which gives each variant's verdict and the reason for it.
import ../comparison { Comparison, outsells }
import ../readout { Finding, Readout, is_failed_split }
import ./layout { Table, left }

pub fn verdict_table(results: Readout) -> Table {
  claim result.rows.size == results.experiment.variants.size
  claim result.rows[0] == ["Variant", "Verdict", "Why"]

  // **No winner is named when the split fails.**
  claim if is_failed_split(results.split, results.look) {
    every cells in result.rows[1..] { cells.size == 3 and cells[1] == "undecided" }
  }

  // **The words beside each name are true** of that variant.
  claim every at, page in results.challengers {
    result.rows[at + 1] is [name, verdict, why]
      and name == results.experiment.variants[at + 1].name
      and is_true_wording(verdict, why, page.comparison, results)
  }

  var section = Table.new([left("Variant"), left("Verdict"), left("Why")])
  for page in results.challengers {
    section.rows.push([page.name, page.finding.verdict.name, reason(page.finding)])
  }

  section
}

table reason(finding: Finding) -> Str {
  :worthwhile_gain => "it sells more, by enough to be worth having"
  :loss            => "it sells less"
  :uncertain_gain  => "it sells more, but perhaps not by enough"
  :too_little_gain => "any gain is too small to be worth having"
  :inconclusive    => "the counts allow both a loss and a worthwhile gain"
  :split_failed    => "the traffic split failed its check"
}

// What a reader takes each verdict and reason to mean. It goes by the printed words, and not by the
// Finding, so that a mix-up between the two is caught.
spec fn is_true_wording(verdict: Str, why: Str, evidence: Comparison, results: Readout) -> Bool {
  (low, high) = (evidence.interval.low, evidence.interval.high)
  gain = results.criteria.min_gain / 100.0
  sold_more = outsells(evidence.variant, evidence.control)
  sold_less = outsells(evidence.control, evidence.variant)
  is_split_failed = is_failed_split(results.split, results.look)
  match why {
    "the traffic split failed its check" => verdict == "undecided" and is_split_failed
    _ if is_split_failed => false
    "it sells more, by enough to be worth having" =>
      verdict == "better" and sold_more and low > gain
    "it sells less" => verdict == "worse" and sold_less and high < 0.0
    "it sells more, but perhaps not by enough" =>
      verdict == "undecided" and sold_more and 0.0 < low <= gain <= high
    "any gain is too small to be worth having" => verdict == "undecided" and 0.0 <= high < gain
    "the counts allow both a loss and a worthwhile gain" =>
      verdict == "undecided" and low <= 0.0 and gain <= high
    else => false
  }
}
