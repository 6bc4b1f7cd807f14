// The first two sections, which say whether visitors were divided as planned.
import ../experiment { Experiment }
import ../readout { Readout, is_failed_split }
import ../split { SplitCheck, has_failed, has_failed_share, is_check_of }
import ./layout { Table, left, right }
import ./numbers { percent, split_p_text }

pub fn split_summary(results: Readout) -> Text {
  claim result.starts_with(
    if has_failed_share(results.split, 0.001) {
      "Traffic split: FAILED, with an adjusted p"
    } else if has_failed(results.split) {
      "Traffic split: FAILED, with a whole-split p"
    } else if is_failed_split(results.split, results.look) {
      "Traffic split: FAILED, on "
    } else {
      "Traffic split: passed\n"
    }
  )

  whole = whole_split_line(results.split)
  failure = results.split_failure else return "Traffic split: passed\n{whole}"
  cause = match failure {
    :so_far(:share) => "with an adjusted p below {split.alarm_level}"
    :so_far(:whole) => "with a whole-split p below {split.alarm_level}"
    :date(date) => "on {date}"
  }

  """
    Traffic split: FAILED, {cause}.
    Visitors weren't divided as planned, so don't rely on the effects below.
    {whole}
    """
}

fn whole_split_line(check: SplitCheck) -> Text {
  match check.whole {
    :chi_square(p) => "Whole split: chi-square p {split_p_text(p)}{left_out_clause(check)}\n"
    :small_counts => "Whole split: not tested, since some counts are small\n"
    :two_variants => ""
  }
}

fn left_out_clause(check: SplitCheck) -> Text {
  count = check.left_out_count()
  if count == 0 { return "" }
  ", leaving out {count.with_noun("variant", "variants")} with small counts"
}

pub fn traffic_table(experiment: Experiment, check: SplitCheck) -> Table {
  proved require is_check_of(check, experiment)
  claim result.rows.first() is some(header)
    and header
      == ["Variant", "Visitors", "Purchases", "Planned", "Actual", "Split test", "Adjusted p"]

  // **Exact totals.** The Visitors column has each variant's count, and then their sum.
  claim result.rows.size == experiment.variants.size + 2
  claim every at, variant in experiment.variants {
    result.rows[at + 1].size > 1
      and result.rows[at + 1][0] == variant.name
      and result.rows[at + 1][1] == "{variant.sample.visitors}"
  }

  claim result.rows.last() is some(total)
    and total.size > 1
    and total[1] == "{experiment.total.visitors}"

  // Each row names the test that its share got, and shows the corrected p.
  claim every at, share in check.shares {
    result.rows[at + 1] is [_, _, _, _, _, method, adjusted_p]
      and method == share.plain.method.name
      and adjusted_p == split_p_text(share.adjusted_p)
  }

  var section = Table.new([
    left("Variant"),
    right("Visitors"),
    right("Purchases"),
    right("Planned"),
    right("Actual"),
    left("Split test"),
    right("Adjusted p"),
  ])

  for at, variant in experiment.variants {
    section.rows.push([
      variant.name,
      "{variant.sample.visitors}",
      "{variant.sample.purchases}",
      percent(variant.weight, experiment.total_weight, 2),
      percent(variant.sample.visitors, experiment.total.visitors, 2),
      check.shares[at].plain.method.name,
      split_p_text(check.shares[at].adjusted_p),
    ])
  }

  section.rows.push(["Total", "{experiment.total.visitors}", "{experiment.total.purchases}"])
  section
}
