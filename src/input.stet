// Reads an experiment from CSV, with one row for each variant.
import csv
import unicode
import ./experiment { Count, Experiment, Name, Sample, Variant, Weight, name_key }

pub data Invalid { message: Text }

const columns: List<Text> = ["variant", "visitors", "purchases", "split"]

type Split = Decimal(9)

// A split that can't be read is none. It's only refused once the row is known not to be a total,
// whose split is often blank.
data Row { line: Int, name: Name, sample: Sample, weight: Weight? }

// `chosen` is the name of the control, if the user gave one.
pub fn parse(text: Str, chosen: Text? = none) -> Experiment {
  // **Exact totals.** Moving the control loses no row and repeats none.
  claim if succeeds {
    last read_table(text) returned rows
      and (last to_variants(rows) returned listed and is_permutation(result.variants, listed))
      and result.total.visitors == rows.sum(row => row.sample.visitors)
  }

  // **No total is read as a page.**
  claim if succeeds {
    last read_table(text) returned rows and every row in rows { not is_total(row, rows, chosen) }
  }

  // **The control is the one that was asked for,** and the rest keep their order.
  claim if succeeds and chosen is some(name) { name_key(result.variants[0].name) == name_key(name) }
  claim if succeeds {
    last to_variants returned listed
      and (last find_control returned at
        and result.variants == [listed[at]] + listed[..at] + listed[at + 1..])
  }

  rows = read_table(text) catch csv.ParseError(e) { fail Invalid { message: "{e}" } }
  control_at = find_control(rows, chosen)
  refuse_total(rows, chosen)
  var variants = to_variants(rows)
  if control_at > 0 {
    control = variants.remove(control_at)
    variants.insert(0, control)
  }

  Experiment.new(variants) catch e { fail Invalid { message: e.message } }
}

// Exports are often sorted by name, and comparing with the wrong row would reverse the verdicts.
fn find_control(rows: [Row], chosen: Text?) -> Size {
  name = chosen else return find_named(rows, "control") else 0
  find_named(rows, name)
    else fail Invalid { message: "--control is \"{name}\", but no variant has that name" }
}

fn find_named(rows: [Row], name: Str) -> Size? {
  key = name_key(name)
  rows.find_where(row => name_key(row.name) == key)
}

// The rule as README.md words it. The others' counts are everyone's less this row's.
spec fn is_total(row: Row, rows: [Row], chosen: Text?) -> Bool {
  own = row.sample
  own.visitors == rows.sum(each => each.sample.visitors) - own.visitors
    and own.purchases == rows.sum(each => each.sample.purchases) - own.purchases
    and rows.count(each => each.sample.visitors > 0) - min(own.visitors, 1) >= 2
    and name_key(row.name) != "control"
    and not (chosen is some(name) and name_key(row.name) == name_key(name))
}

fn refuse_total(rows: [Row], chosen: Text?) {
  claim fails == any row in rows { is_total(row, rows, chosen) }

  // It takes a total and two pages, since two pages alone may just have tied.
  if rows.count(row => row.sample.visitors > 0) < 3 { return }

  visitors = rows.sum(row => i128(row.sample.visitors))
  purchases = rows.sum(row => i128(row.sample.purchases))
  for row in rows {
    is_sum =
      2 * i128(row.sample.visitors) == visitors and 2 * i128(row.sample.purchases) == purchases
    if is_sum and not is_named_as_control(row, chosen) {
      fail invalid_row(row.line, "{row.name} is the sum of the others, so leave that row out")
    }
  }
}

fn is_named_as_control(row: Row, chosen: Text?) -> Bool {
  key = name_key(row.name)
  key == "control" or (chosen is some(name) and key == name_key(name))
}

fn to_variants(rows: [Row]) -> List<Variant> {
  claim if succeeds {
    result.size == rows.size and every at, row in rows {
      result[at].name == row.name and result[at].sample == row.sample
    }
  }

  rows.map(row => {
    weight = row.weight else fail invalid_row(
      row.line,
      "split must be a number from 0.000000001 to 9223372036, with at most 9 decimals",
    )
    Variant { name: row.name, sample: row.sample, weight }
  })
}

fn read_table(text: Str) -> List<Row> {
  claim if succeeds { last read_rows returned rows and result == rows }

  var reader = csv.named_reader(text, ',')
  reader.rename_columns(name => name.trim().lower_ascii())
  for column in columns {
    if not reader.names.has(column) {
      fail Invalid { message: "the header has no column named {column}" }
    }
  }

  read_rows(edit reader)
}

fn read_rows(edit reader: csv.Reader) -> List<Row> {
  // **Every row counts.** It reads to the end, and keeps each row, in order.
  claim if succeeds {
    (last csv.Reader.next returned false)
      and csv.Reader.next.calls.size == result.size + 1
      and read_row.calls.map(call => call.result) == result.map(row => some(row))
  }

  var rows = List<Row>(), names = Set<Text>()
  while reader.next() {
    // The prover can find these by itself, but only by a long search.
    invariant csv.Reader.next.calls.size == rows.size
    invariant read_row.calls.map(call => call.result) == rows.map(row => some(row))

    row = read_row(reader)
    if not names.add(name_key(row.name)) {
      fail invalid_row(row.line, "{row.name} is listed twice")
    }

    rows.push(row)
  }

  rows
}

fn read_row(row: csv.Reader) -> Row {
  // **The name and each count are the ones in their own columns.**
  claim if succeeds {
    cell(row, "variant") == result.name
      and cell(row, "visitors").to_int() == result.sample.visitors
      and cell(row, "purchases").to_int() == result.sample.purchases
  }

  name = read_name(row)
  visitors = read_count(row, "visitors")
  purchases = read_count(row, "purchases")
  if purchases > visitors {
    fail invalid_row(row.line, "there are more purchases than visitors")
  }

  weight = parse_weight(cell(row, "split"))
  Row { line: row.line, name, sample: Sample { visitors, purchases }, weight }
}

fn read_name(row: csv.Reader) -> Name {
  name = cell(row, "variant")
  if name_key(name).is_empty() { fail invalid_row(row.line, "the variant has no name") }

  Name.of(name) else fail invalid_row(row.line, "{name} is a name for a sum, so leave that row out")
}

fn read_count(row: csv.Reader, column: Str) -> Count {
  if cell(row, column).to_int() is some(count) and count >= 0 { return count }
  fail invalid_row(row.line, "{column} must be a whole number from 0 to {Int.max_value()}")
}

fn parse_weight(text: Str) -> Weight? {
  split = try Split.read(text)
  Weight.of(split.units)
}

fn cell(row: csv.Reader, column: Str) -> Str {
  unicode.trim(row.get(column) else panic("the header was checked for each column"))
}

fn invalid_row(line: Int, reason: Str) -> Invalid { Invalid { message: "line {line}: {reason}" } }
