// Reads an experiment from CSV, with one row for each variant, or for each variant and date.
import ./daily { Day }
import ./experiment { Experiment, Problem, name_key }
import ./input/dated { to_days }
import ./input/lineup {
  is_total, refuse_bad_split, refuse_total_row, to_variants, with_control_first,
}
import ./input/sheet { Invalid, read_dated_rows, read_rows }
import ./look { Looks }

// `chosen` is the name of the control, if the user gave one.
pub fn parse(text: Str, chosen: Text? = none) -> Experiment {
  // **Exact totals.** There's a variant for each row, in the order that puts the control first.
  claim if succeeds {
    last read_rows(text) returned rows
      and last with_control_first(rows, chosen) returned ordered
      and (last to_variants(ordered) returned variants and result.variants == variants)
      and result.total.visitors == rows.sum(row => row.sample.visitors)
  }

  // **No total row is read as a page.**
  claim if succeeds {
    last read_rows(text) returned rows and every row in rows { not is_total(row, rows, chosen) }
  }

  // **The control is the one that was asked for.**
  claim if succeeds and chosen is some(name) { name_key(result.variants[0].name) == name_key(name) }

  // Each step can refuse the file, so their order decides which fault is reported.
  rows = read_rows(text)
  ordered = with_control_first(rows, chosen)
  refuse_total_row(rows, chosen)
  refuse_bad_split(rows)  // to_variants would too, but would name the control before an upper row.
  variants = to_variants(ordered)
  prove variants.sum(variant => variant.sample.visitors) == ordered.sum(row => row.sample.visitors)
  Experiment.new(variants) catch e { fail Invalid { message: e.message } }
}

// Reads a running experiment, and returns its days, oldest first.
pub fn parse_daily(text: Str, planned: Looks, chosen: Text? = none) -> List<Day> {
  claim if succeeds {
    last read_dated_rows(text) returned rows
      and (last to_days(rows, planned, chosen) returned days and result == days)
  }

  rows = read_dated_rows(text)
  to_days(rows, planned, chosen) catch Problem(e) { fail Invalid { message: e.message } }
}
