// Reads the cells of a CSV file into rows, and refuses any row that can't be used by itself.
import csv
import time { Date }
import unicode
import ../experiment { Count, Name, Sample, Weight, name_key }

pub data Invalid { message: Text }

const columns: List<Text> = ["variant", "visitors", "purchases", "split"]

type Split = Decimal(9)

// A split that can't be read is none. It's only refused once the row is known not to be a total
// row, whose split is often blank.
pub data Row { line: Int, name: Name, sample: Sample, weight: Weight? }

// A row of a daily export.
pub data DatedRow { date: Date, row: Row }

// Reads one row for each variant. The cells of any date column are ignored.
pub fn read_rows(text: Str) -> List<Row> {
  claim if succeeds { last collect_rows returned rows and result == rows }

  {
    var reader = open(text, columns)
    collect_rows(edit reader)
  } catch csv.ParseError(e) {
    fail Invalid { message: "{e}" }
  }
}

// Reads up to one row for each variant and date.
pub fn read_dated_rows(text: Str) -> List<DatedRow> {
  claim if succeeds { last collect_dated_rows returned rows and result == rows }

  {
    var reader = open(text, columns + ["date"])
    collect_dated_rows(edit reader)
  } catch csv.ParseError(e) {
    fail Invalid { message: "{e}" }
  }
}

// Returns a reader that's just past a header with each of the `needed` columns.
fn open(text: Str, needed: [Text]) -> csv.Reader {
  // Any other fault in the CSV is met again later, in its turn among the rows' faults.
  refuse_swallowed_row(text) catch csv.ParseError(_) {}

  var reader = csv.named_reader(text, ',')
  reader.rename_columns(name => name.trim().lower_ascii())
  for column in needed {
    if not reader.names.has(column) {
      fail Invalid { message: "the header has no column named {column}" }
    }
  }

  reader
}

// To CSV, two stray quotes and all the rows between them are one cell. This has its own reader, to
// see the headings untrimmed, and rows that the quotes have left with the wrong number of cells.
fn refuse_swallowed_row(text: Str) {
  if not text.has('"') { return }

  var reader = csv.reader(text, ',')
  while reader.next() {
    if reader.row.any(content => could_hold_row(content)) {
      fail invalid_row(
        reader.line,
        "a cell has a line break and three or more commas, so look for a stray quote",
      )
    }
  }
}

// The shortest row has four cells, and so three commas.
fn could_hold_row(content: Str) -> Bool {
  (content.has('\n') or content.has('\r')) and content.count(",") >= 3
}

fn collect_rows(edit reader: csv.Reader) -> List<Row> {
  // **Every row counts.** It reads to the end, and keeps each row, in order.
  claim if succeeds {
    (last csv.Reader.next returned false)
      and csv.Reader.next.calls.size == result.size + 1
      and read_row.calls.map(call => call.result) == result.map(row => some(row))
  }

  var rows = List<Row>(), seen = Set<Text>()
  while reader.next() {
    // The prover can find these by itself, but only by a long search.
    invariant csv.Reader.next.calls.size == rows.size
    invariant read_row.calls.map(call => call.result) == rows.map(row => some(row))

    row = read_row(reader)
    if not seen.add(name_key(row.name)) {
      hint = if reader.names.has("date") {
        "; to read one row for each date, use --looks"
      } else {
        ""
      }

      fail invalid_row(row.line, "{row.name} is listed twice{hint}")
    }

    rows.push(row)
  }

  rows
}

fn collect_dated_rows(edit reader: csv.Reader) -> List<DatedRow> {
  // **Every row counts** here too.
  claim if succeeds {
    (last csv.Reader.next returned false)
      and csv.Reader.next.calls.size == result.size + 1
      and read_dated_row.calls.map(call => call.result) == result.map(dated => some(dated))
  }

  var rows = List<DatedRow>(), seen = Set<(Date, Text)>()
  while reader.next() {
    // These save the same search.
    invariant csv.Reader.next.calls.size == rows.size
    invariant read_dated_row.calls.map(call => call.result) == rows.map(dated => some(dated))

    dated = read_dated_row(reader)
    if not seen.add((dated.date, name_key(dated.row.name))) {
      fail invalid_row(dated.row.line, "{dated.row.name} is listed twice on {dated.date}")
    }

    rows.push(dated)
  }

  rows
}

fn read_row(reader: csv.Reader) -> Row {
  // **The name and each count are the ones in their own columns.**
  claim if succeeds {
    cell(reader, "variant") == result.name
      and cell(reader, "visitors").to_int() == result.sample.visitors
      and cell(reader, "purchases").to_int() == result.sample.purchases
  }

  read_numbers_for(reader, read_name(reader))
}

fn read_dated_row(reader: csv.Reader) -> DatedRow {
  // **So is the date.**
  claim if succeeds {
    cell(reader, "variant") == result.row.name
      and Date.parse(cell(reader, "date")) == result.date
      and cell(reader, "visitors").to_int() == result.row.sample.visitors
      and cell(reader, "purchases").to_int() == result.row.sample.purchases
  }

  // A bad date is reported after a bad name, and before a bad count.
  name = read_name(reader)
  date = read_date(reader)
  DatedRow { date, row: read_numbers_for(reader, name) }
}

fn read_numbers_for(reader: csv.Reader, take name: Name) -> Row {
  visitors = read_count(reader, "visitors")
  purchases = read_count(reader, "purchases")
  if purchases > visitors {
    fail invalid_row(reader.line, "there are more purchases than visitors")
  }

  weight = parse_weight(cell(reader, "split"))
  Row { line: reader.line, name, sample: Sample { visitors, purchases }, weight }
}

fn read_name(reader: csv.Reader) -> Name {
  name = cell(reader, "variant")
  if name_key(name).is_empty() { fail invalid_row(reader.line, "the variant has no name") }

  Name.of(name)
    else fail invalid_row(reader.line, "{name} is a name for a sum, so leave that row out")
}

fn read_date(reader: csv.Reader) -> Date {
  Date.parse(cell(reader, "date"))
    else fail invalid_row(reader.line, "date must be a real date, written as YYYY-MM-DD")
}

fn read_count(reader: csv.Reader, column: Str) -> Count {
  if cell(reader, column).to_int() is some(count) and count >= 0 { return count }
  fail invalid_row(reader.line, "{column} must be a whole number from 0 to {Int.max_value()}")
}

fn parse_weight(text: Str) -> Weight? {
  split = try Split.read(text)
  Weight.of(split.units)
}

fn cell(reader: csv.Reader, column: Str) -> Str {
  unicode.trim(reader.get(column) else panic("the header was checked for each column"))
}

pub fn invalid_row(line: Int, reason: Str) -> Invalid {
  Invalid { message: "line {line}: {reason}" }
}
