// Assembles the rows of a daily export into days.
import time { Date }
import ../daily { Day, Entry, is_day_of }
import ../experiment { Problem, Variant, name_key }
import ../look { Looks }
import ./lineup { is_total, refuse_total_row, to_variants, weight_of, with_control_first }
import ./sheet { DatedRow, Invalid, Row, invalid_row }

pub fn to_days(rows: [DatedRow], planned: Looks, chosen: Text?) -> List<Day> {
  claim if succeeds { result.size <= planned }
  claim if succeeds {
    result.last() is some(latest) and latest.alone.total.visitors > 0
  }

  // **There's a day for each date,** with the counts of just these rows.
  claim if succeeds {
    last to_entries(rows, firsts) returned counted
      and last to_variants(firsts) returned variants
      and result.map(day => day.date) == daily.dates_of(counted)
      and every day in result { is_day_of(day, variants, counted) }
  }

  // **No total row is read as a page,** going by the whole file.
  claim if succeeds {
    last to_entries(rows, firsts) returned counted
      and last with_whole_file_counts(firsts, counted) returned summed
      and every row in summed { not is_total(row, summed, chosen) }
  }

  // **The control is the one that was asked for.**
  claim if succeeds and chosen is some(name) {
    every day in result { name_key(day.so_far.variants[0].name) == name_key(name) }
  }

  // Each step can refuse the file, so their order decides which fault is reported. An empty end
  // comes before the splits and the number of dates, since a prepared sheet may have all three.
  first_rows = with_control_first(earliest_rows(rows), chosen)
  entries = to_entries(rows, first_rows)
  refuse_total_row(with_whole_file_counts(first_rows, entries), chosen)
  refuse_empty_end(entries)
  plan = to_variants(first_rows)
  for at, dated in rows { refuse_changed_split(dated.row, plan[entries[at].variant]) }
  dates = daily.dates_of(entries)
  refuse_unplanned_dates(dates, planned)
  dates.map(date => Day.new(date, plan, entries))
}

fn earliest_rows(rows: [DatedRow]) -> List<Row> {
  earliest = rows.map(dated => dated.date).min() else fail Problem.too_few_variants
  rows.filter(dated => dated.date == earliest).map(dated => dated.row)
}

fn to_entries(rows: [DatedRow], first_rows: [Row]) -> List<Entry> {
  // **Every row counts,** on its own date and for the variant that it names.
  claim if succeeds {
    result.size == rows.size and every at, entry in result {
      rows[at].date == entry.date
        and rows[at].row.sample == entry.sample
        and entry.variant < first_rows.size
        and name_key(rows[at].row.name) == name_key(first_rows[entry.variant].name)
    }
  }

  var positions = Map<Text, Size>()
  for at, row in first_rows {
    invariant every key, position in positions {
      position < first_rows.size and key == name_key(first_rows[position].name)
    }

    positions[name_key(row.name)] = at
  }

  rows.map(dated => {
    row = dated.row
    variant = positions.get(name_key(row.name))
      else fail invalid_row(row.line, "{row.name} has no row on the earliest date")
    Entry { date: dated.date, variant, sample: row.sample }
  })
}

// Gives each variant's first row its counts over the whole file.
fn with_whole_file_counts(first_rows: [Row], entries: [Entry]) -> List<Row> {
  claim if succeeds {
    result.size == first_rows.size and every at, row in result {
      row.name == first_rows[at].name and daily.is_sum_for(at, row.sample, entries)
    }
  }

  sums = daily.add_up(entries, first_rows.size)
  List.filled_by(first_rows.size, at => Row { ..first_rows[at], sample: sums[at] })
}

fn refuse_empty_end(entries: [Entry]) {
  if daily.start_of_empty_end(entries) is some(date) {
    fail Invalid { message: "there are no visitors from {date} on, so leave those dates out" }
  }
}

fn refuse_changed_split(row: Row, planned: Variant) {
  if weight_of(row) != planned.weight {
    fail invalid_row(
      row.line,
      "the split of {row.name} has changed since the earliest date, and pooling would mislead",
    )
  }
}

fn refuse_unplanned_dates(dates: [Date], planned: Looks) {
  if dates.size > planned {
    fail Invalid { message: "there are {dates.size} dates, but --looks planned only {planned}" }
  }
}
