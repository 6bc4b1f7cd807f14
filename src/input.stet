// Reads an experiment from CSV, with one row for each variant, or for each variant and date.
import ./daily { Day }
import ./experiment { Experiment, Problem, name_key }
import ./input/dated { to_days }
import ./input/lineup { find_control, is_total, move_to_front, refuse_total, to_variants }
import ./input/sheet { Invalid, read_dated_rows, read_rows }
import ./look { Looks }

// `chosen` is the name of the control, if the user gave one.
pub fn parse(text: Str, chosen: Text? = none) -> Experiment {
  // **Exact totals.** Moving the control loses no row and repeats none.
  claim if succeeds {
    last read_rows(text) returned rows
      and (last to_variants(rows) returned listed and is_permutation(result.variants, listed))
      and result.total.visitors == rows.sum(row => row.sample.visitors)
  }

  // **No total is read as a page.**
  claim if succeeds {
    last read_rows(text) returned rows and every row in rows { not is_total(row, rows, chosen) }
  }

  // **The control is the one that was asked for,** and the rest keep their order.
  claim if succeeds and chosen is some(name) { name_key(result.variants[0].name) == name_key(name) }
  claim if succeeds {
    last to_variants returned listed
      and (last find_control returned at
        and result.variants == [listed[at]] + listed[..at] + listed[at + 1..])
  }

  rows = read_rows(text)
  control_at = find_control(rows, chosen)
  refuse_total(rows, chosen)
  var variants = to_variants(rows)
  move_to_front(edit variants, control_at)
  Experiment.new(variants) catch e { fail Invalid { message: e.message } }
}

// Reads a running experiment, and returns its days, oldest first.
pub fn parse_daily(text: Str, planned: Looks, chosen: Text? = none) -> List<Day> {
  claim if succeeds {
    last read_dated_rows(text) returned rows
      and (last to_days(rows, planned, chosen) returned days and result == days)
  }

  rows = read_dated_rows(text)
  to_days(rows, planned, chosen) catch Problem(e) { fail Invalid { message: e.message } }
}
