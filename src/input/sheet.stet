// Reads the cells of a CSV file into rows, and refuses any row that can't be used by itself.
import csv
import time { Date }
import unicode
import ../experiment { Count, Name, Sample, Weight, name_key }

pub data Invalid { message: Text }

const columns: List<Text> = ["variant", "visitors", "purchases", "split"]

type Split = Decimal(9)

// A split that can't be read is none. It's only refused once the row is known not to be a total,
// whose split is often blank. Dates are only read with --looks.
pub data Row { line: Int, date: Date?, name: Name, sample: Sample, weight: Weight? }

pub fn read_table(text: Str, is_daily: Bool) -> List<Row> {
  claim if succeeds { last read_rows returned rows and result == rows }

  // Any other fault in the CSV is met again below, in its turn among the rows' faults.
  refuse_swallowed_row(text) catch csv.ParseError(_) {}

  var reader = csv.named_reader(text, ',')
  reader.rename_columns(name => name.trim().lower_ascii())
  for column in columns { check_has_column(reader, column) }
  if is_daily { check_has_column(reader, "date") }

  read_rows(edit reader, is_daily)
}

// To CSV, two stray quotes and all the rows between them are one cell. This has its own reader, to
// see the headings untrimmed, and rows that the quotes have left with the wrong number of cells.
fn refuse_swallowed_row(text: Str) {
  if not text.has('"') { return }

  var reader = csv.reader(text, ',')
  while reader.next() {
    if reader.row.any(content => could_hold_row(content)) {
      fail invalid_row(
        reader.line,
        "a cell has a line break and three or more commas, so look for a stray quote",
      )
    }
  }
}

// The shortest row has four cells, and so three commas.
fn could_hold_row(content: Str) -> Bool {
  (content.has('\n') or content.has('\r')) and content.count(",") >= 3
}

fn check_has_column(reader: csv.Reader, column: Str) {
  if not reader.names.has(column) {
    fail Invalid { message: "the header has no column named {column}" }
  }
}

fn read_rows(edit reader: csv.Reader, is_daily: Bool) -> List<Row> {
  // **Every row counts.** It reads to the end, and keeps each row, in order.
  claim if succeeds {
    (last csv.Reader.next returned false)
      and csv.Reader.next.calls.size == result.size + 1
      and read_row.calls.map(call => call.result) == result.map(row => some(row))
  }

  var rows = List<Row>(), seen = Set<(Date?, Text)>()
  while reader.next() {
    // The prover can find these by itself, but only by a long search.
    invariant csv.Reader.next.calls.size == rows.size
    invariant read_row.calls.map(call => call.result) == rows.map(row => some(row))

    row = read_row(reader, is_daily)
    if not seen.add((row.date, name_key(row.name))) {
      fail repeated_row(row, has_dates: reader.names.has("date"))
    }

    rows.push(row)
  }

  rows
}

fn repeated_row(row: Row, has_dates: Bool) -> Invalid {
  detail: Text = match row.date {
    some(date) => " on {date}"
    none if has_dates => "; to read one row for each date, use --looks"
    none => ""
  }

  invalid_row(row.line, "{row.name} is listed twice{detail}")
}

fn read_row(row: csv.Reader, is_daily: Bool) -> Row {
  // **The name and each count are the ones in their own columns.**
  claim if succeeds {
    cell(row, "variant") == result.name
      and cell(row, "visitors").to_int() == result.sample.visitors
      and cell(row, "purchases").to_int() == result.sample.purchases
  }

  claim if succeeds and is_daily { result.date == Date.parse(cell(row, "date")) }

  name = read_name(row)
  date = if is_daily { some(read_date(row)) } else { none }
  visitors = read_count(row, "visitors")
  purchases = read_count(row, "purchases")
  if purchases > visitors {
    fail invalid_row(row.line, "there are more purchases than visitors")
  }

  weight = parse_weight(cell(row, "split"))
  Row { line: row.line, date, name, sample: Sample { visitors, purchases }, weight }
}

fn read_name(row: csv.Reader) -> Name {
  name = cell(row, "variant")
  if name_key(name).is_empty() { fail invalid_row(row.line, "the variant has no name") }

  Name.of(name) else fail invalid_row(row.line, "{name} is a name for a sum, so leave that row out")
}

fn read_date(row: csv.Reader) -> Date {
  Date.parse(cell(row, "date"))
    else fail invalid_row(row.line, "date must be a real date, written as YYYY-MM-DD")
}

fn read_count(row: csv.Reader, column: Str) -> Count {
  if cell(row, column).to_int() is some(count) and count >= 0 { return count }
  fail invalid_row(row.line, "{column} must be a whole number from 0 to {Int.max_value()}")
}

fn parse_weight(text: Str) -> Weight? {
  split = try Split.read(text)
  Weight.of(split.units)
}

fn cell(row: csv.Reader, column: Str) -> Str {
  unicode.trim(row.get(column) else panic("the header was checked for each column"))
}

pub fn invalid_row(line: Int, reason: Str) -> Invalid {
  Invalid { message: "line {line}: {reason}" }
}
