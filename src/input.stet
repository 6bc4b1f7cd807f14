// Reads an experiment from CSV, with one row for each variant, or for each variant and date.
import csv
import time { Date }
import unicode
import ./daily { Day, Entry, is_day_of }
import ./experiment { Count, Experiment, Name, Problem, Sample, Variant, Weight, name_key }
import ./look { Looks }

pub data Invalid { message: Text }

const columns: List<Text> = ["variant", "visitors", "purchases", "split"]

type Split = Decimal(9)

// A split that can't be read is none. It's only refused once the row is known not to be a total,
// whose split is often blank. Dates are only read with --looks.
data Row { line: Int, date: Date?, name: Name, sample: Sample, weight: Weight? }

// `chosen` is the name of the control, if the user gave one.
pub fn parse(text: Str, chosen: Text? = none) -> Experiment {
  // **Exact totals.** Moving the control loses no row and repeats none.
  claim if succeeds {
    last read_table(text, _) returned rows
      and (last to_variants(rows) returned listed and is_permutation(result.variants, listed))
      and result.total.visitors == rows.sum(row => row.sample.visitors)
  }

  // **No total is read as a page.**
  claim if succeeds {
    last read_table(text, _) returned rows and every row in rows { not is_total(row, rows, chosen) }
  }

  // **The control is the one that was asked for,** and the rest keep their order.
  claim if succeeds and chosen is some(name) { name_key(result.variants[0].name) == name_key(name) }
  claim if succeeds {
    last to_variants returned listed
      and (last find_control returned at
        and result.variants == [listed[at]] + listed[..at] + listed[at + 1..])
  }

  rows = read_table(text, is_daily: false) catch csv.ParseError(e) {
    fail Invalid { message: "{e}" }
  }

  control_at = find_control(rows, chosen)
  refuse_total(rows, chosen)
  var variants = to_variants(rows)
  move_to_front(edit variants, control_at)
  Experiment.new(variants) catch e { fail Invalid { message: e.message } }
}

// Reads a running experiment, and returns its days, oldest first.
pub fn parse_daily(text: Str, planned: Looks, chosen: Text? = none) -> List<Day> {
  claim if succeeds {
    last read_table(text, true) returned rows
      and (last to_days(rows, planned, chosen) returned days and result == days)
  }

  rows = read_table(text, is_daily: true) catch csv.ParseError(e) {
    fail Invalid { message: "{e}" }
  }

  to_days(rows, planned, chosen) catch Problem(e) { fail Invalid { message: e.message } }
}

fn to_days(rows: [Row], planned: Looks, chosen: Text?) -> List<Day> {
  claim if succeeds { result.size <= planned }
  claim if succeeds {
    result.last() is some(latest) and latest.alone.total.visitors > 0
  }

  // **There's a day for each date,** with the counts of just these rows.
  claim if succeeds {
    last to_entries(rows, firsts) returned counted
      and last to_variants(firsts) returned variants
      and result.map(day => day.date) == daily.dates_of(counted)
      and every day in result { is_day_of(day, variants, counted) }
  }

  // **No total is read as a page,** going by the whole file.
  claim if succeeds {
    last to_entries(rows, firsts) returned counted
      and last with_totals(firsts, counted) returned totals
      and every row in totals { not is_total(row, totals, chosen) }
  }

  // **The control is the one that was asked for.**
  claim if succeeds and chosen is some(name) {
    every day in result { name_key(day.so_far.variants[0].name) == name_key(name) }
  }

  earliest = rows.filter_map(row => row.date).min() else fail Problem.too_few_variants
  var first_rows = rows.filter(row => row.date == earliest)
  move_to_front(edit first_rows, find_control(first_rows, chosen))
  entries = to_entries(rows, first_rows)
  refuse_total(with_totals(first_rows, entries), chosen)

  // This comes first, since a prepared sheet may also have blank splits or too many dates.
  if daily.start_of_empty_end(entries) is some(date) {
    fail Invalid { message: "there are no visitors from {date} on, so leave those dates out" }
  }

  plan = to_variants(first_rows)
  for at, row in rows { refuse_changed_split(row, plan[entries[at].variant]) }

  dates = daily.dates_of(entries)
  if dates.size > planned {
    fail Invalid { message: "there are {dates.size} dates, but --looks planned only {planned}" }
  }

  dates.map(date => Day.new(date, plan, entries))
}

fn to_entries(rows: [Row], first_rows: [Row]) -> List<Entry> {
  // **Every row counts,** on its own date and for the variant that it names.
  claim if succeeds {
    result.size == rows.size and every at, entry in result {
      rows[at].date == entry.date
        and rows[at].sample == entry.sample
        and entry.variant < first_rows.size
        and name_key(rows[at].name) == name_key(first_rows[entry.variant].name)
    }
  }

  var positions = Map<Text, Size>()
  for at, row in first_rows {
    invariant every key, position in positions {
      position < first_rows.size and key == name_key(first_rows[position].name)
    }

    positions[name_key(row.name)] = at
  }

  rows.map(row => {
    variant = positions.get(name_key(row.name))
      else fail invalid_row(row.line, "{row.name} has no row on the earliest date")
    Entry { date: row.date else panic("daily rows have dates"), variant, sample: row.sample }
  })
}

// Gives each variant's first row its totals over the whole file.
fn with_totals(first_rows: [Row], entries: [Entry]) -> List<Row> {
  claim if succeeds {
    result.size == first_rows.size and every at, row in result {
      row.name == first_rows[at].name and daily.is_sum_for(at, row.sample, entries)
    }
  }

  totals = daily.add_up(entries, first_rows.size)
  List.filled_by(first_rows.size, at => Row { ..first_rows[at], sample: totals[at] })
}

fn refuse_changed_split(row: Row, planned: Variant) {
  if weight_of(row) != planned.weight {
    fail invalid_row(
      row.line,
      "the split of {row.name} has changed since the earliest date, and pooling would mislead",
    )
  }
}

fn move_to_front<T>(edit items: List<T>, at: Size) {
  if at > 0 {
    item = items.remove(at)
    items.insert(0, item)
  }
}

// Exports are often sorted by name, and comparing with the wrong row would reverse the verdicts.
fn find_control(rows: [Row], chosen: Text?) -> Size {
  name = chosen else return find_named(rows, "control") else 0
  find_named(rows, name)
    else fail Invalid { message: "--control is \"{name}\", but no variant has that name" }
}

fn find_named(rows: [Row], name: Str) -> Size? {
  key = name_key(name)
  rows.find_where(row => name_key(row.name) == key)
}

// The rule as README.md words it. The others' counts are everyone's less this row's.
spec fn is_total(row: Row, rows: [Row], chosen: Text?) -> Bool {
  own = row.sample
  own.visitors == rows.sum(each => each.sample.visitors) - own.visitors
    and own.purchases == rows.sum(each => each.sample.purchases) - own.purchases
    and rows.count(each => each.sample.visitors > 0) - min(own.visitors, 1) >= 2
    and name_key(row.name) != "control"
    and not (chosen is some(name) and name_key(row.name) == name_key(name))
}

fn refuse_total(rows: [Row], chosen: Text?) {
  claim fails == any row in rows { is_total(row, rows, chosen) }

  // It takes a total and two pages, since two pages alone may just have tied.
  if rows.count(row => row.sample.visitors > 0) < 3 { return }

  visitors = rows.sum(row => i128(row.sample.visitors))
  purchases = rows.sum(row => i128(row.sample.purchases))
  for row in rows {
    is_sum =
      2 * i128(row.sample.visitors) == visitors and 2 * i128(row.sample.purchases) == purchases
    if is_sum and not is_named_as_control(row, chosen) {
      fail invalid_row(row.line, "{row.name} is the sum of the others, so leave that row out")
    }
  }
}

fn is_named_as_control(row: Row, chosen: Text?) -> Bool {
  key = name_key(row.name)
  key == "control" or (chosen is some(name) and key == name_key(name))
}

fn to_variants(rows: [Row]) -> List<Variant> {
  claim if succeeds {
    result.size == rows.size and every at, row in rows {
      result[at].name == row.name and result[at].sample == row.sample
    }
  }

  rows.map(row => Variant { name: row.name, sample: row.sample, weight: weight_of(row) })
}

fn weight_of(row: Row) -> Weight {
  row.weight else fail invalid_row(
    row.line,
    "split must be a number from 0.000000001 to 9223372036, with at most 9 decimals",
  )
}

fn read_table(text: Str, is_daily: Bool) -> List<Row> {
  claim if succeeds { last read_rows returned rows and result == rows }

  // Any other fault in the CSV is met again below, in its turn among the rows' faults.
  refuse_swallowed_row(text) catch csv.ParseError(_) {}

  var reader = csv.named_reader(text, ',')
  reader.rename_columns(name => name.trim().lower_ascii())
  for column in columns { check_has_column(reader, column) }
  if is_daily { check_has_column(reader, "date") }

  read_rows(edit reader, is_daily)
}

// To CSV, two stray quotes and all the rows between them are one cell. This has its own reader, to
// see the headings untrimmed, and rows that the quotes have left with the wrong number of cells.
fn refuse_swallowed_row(text: Str) {
  if not text.has('"') { return }

  var reader = csv.reader(text, ',')
  while reader.next() {
    if reader.row.any(content => could_hold_row(content)) {
      fail invalid_row(
        reader.line,
        "a cell has a line break and three or more commas, so look for a stray quote",
      )
    }
  }
}

// The shortest row has four cells, and so three commas.
fn could_hold_row(content: Str) -> Bool {
  (content.has('\n') or content.has('\r')) and content.count(",") >= 3
}

fn check_has_column(reader: csv.Reader, column: Str) {
  if not reader.names.has(column) {
    fail Invalid { message: "the header has no column named {column}" }
  }
}

fn read_rows(edit reader: csv.Reader, is_daily: Bool) -> List<Row> {
  // **Every row counts.** It reads to the end, and keeps each row, in order.
  claim if succeeds {
    (last csv.Reader.next returned false)
      and csv.Reader.next.calls.size == result.size + 1
      and read_row.calls.map(call => call.result) == result.map(row => some(row))
  }

  var rows = List<Row>(), seen = Set<(Date?, Text)>()
  while reader.next() {
    // The prover can find these by itself, but only by a long search.
    invariant csv.Reader.next.calls.size == rows.size
    invariant read_row.calls.map(call => call.result) == rows.map(row => some(row))

    row = read_row(reader, is_daily)
    if not seen.add((row.date, name_key(row.name))) {
      fail repeated_row(row, has_dates: reader.names.has("date"))
    }

    rows.push(row)
  }

  rows
}

fn repeated_row(row: Row, has_dates: Bool) -> Invalid {
  detail: Text = match row.date {
    some(date) => " on {date}"
    none if has_dates => "; to read one row for each date, use --looks"
    none => ""
  }

  invalid_row(row.line, "{row.name} is listed twice{detail}")
}

fn read_row(row: csv.Reader, is_daily: Bool) -> Row {
  // **The name and each count are the ones in their own columns.**
  claim if succeeds {
    cell(row, "variant") == result.name
      and cell(row, "visitors").to_int() == result.sample.visitors
      and cell(row, "purchases").to_int() == result.sample.purchases
  }

  claim if succeeds and is_daily { result.date == Date.parse(cell(row, "date")) }

  name = read_name(row)
  date = if is_daily { some(read_date(row)) } else { none }
  visitors = read_count(row, "visitors")
  purchases = read_count(row, "purchases")
  if purchases > visitors {
    fail invalid_row(row.line, "there are more purchases than visitors")
  }

  weight = parse_weight(cell(row, "split"))
  Row { line: row.line, date, name, sample: Sample { visitors, purchases }, weight }
}

fn read_name(row: csv.Reader) -> Name {
  name = cell(row, "variant")
  if name_key(name).is_empty() { fail invalid_row(row.line, "the variant has no name") }

  Name.of(name) else fail invalid_row(row.line, "{name} is a name for a sum, so leave that row out")
}

fn read_date(row: csv.Reader) -> Date {
  Date.parse(cell(row, "date"))
    else fail invalid_row(row.line, "date must be a real date, written as YYYY-MM-DD")
}

fn read_count(row: csv.Reader, column: Str) -> Count {
  if cell(row, column).to_int() is some(count) and count >= 0 { return count }
  fail invalid_row(row.line, "{column} must be a whole number from 0 to {Int.max_value()}")
}

fn parse_weight(text: Str) -> Weight? {
  split = try Split.read(text)
  Weight.of(split.units)
}

fn cell(row: csv.Reader, column: Str) -> Str {
  unicode.trim(row.get(column) else panic("the header was checked for each column"))
}

fn invalid_row(line: Int, reason: Str) -> Invalid { Invalid { message: "line {line}: {reason}" } }
