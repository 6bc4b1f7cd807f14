// Reads an experiment from CSV, with one row for each variant.
import csv
import unicode
import ./experiment { Count, Experiment, Name, Sample, Variant, Weight, name_key }

pub data Invalid { message: Text }

const columns: List<Text> = ["variant", "visitors", "purchases", "split"]

type Split = Decimal(9)

pub fn parse(text: Str) -> Experiment {
  // **Exact totals.** Moving the control loses no row and repeats none.
  claim if succeeds {
    last read_variants(text) returned rows
      and is_permutation(result.variants, rows)
      and result.total.visitors == rows.sum(row => row.sample.visitors)
  }

  var variants = read_variants(text) catch csv.ParseError(e) { fail Invalid { message: "{e}" } }

  // Exports are often sorted by name, and comparing with the wrong row would reverse the verdicts.
  if variants.find_where(variant => name_key(variant.name) == "control") is some(at) {
    control = variants.remove(at)
    variants.insert(0, control)
  }

  Experiment.new(variants) catch e { fail Invalid { message: e.message } }
}

fn read_variants(text: Str) -> List<Variant> {
  claim if succeeds { last read_rows returned rows and result == rows }

  var reader = csv.named_reader(text, ',')
  reader.rename_columns(name => name.trim().lower_ascii())
  for column in columns {
    if not reader.names.has(column) {
      fail Invalid { message: "the header has no column named {column}" }
    }
  }

  read_rows(edit reader)
}

fn read_rows(edit reader: csv.Reader) -> List<Variant> {
  // **Every row counts.** It reads to the end, and keeps a variant for each row, in order.
  claim if succeeds {
    (last csv.Reader.next returned false)
      and csv.Reader.next.calls.size == result.size + 1
      and read_variant.calls.map(call => call.result) == result.map(variant => some(variant))
  }

  var variants = List<Variant>(), names = Set<Text>()
  while reader.next() {
    // The prover can find these by itself, but only by a long search.
    invariant csv.Reader.next.calls.size == variants.size
    invariant read_variant.calls.map(call => call.result) == variants.map(variant => some(variant))

    variant = read_variant(reader)
    if not names.add(name_key(variant.name)) {
      fail invalid_row(reader, "{variant.name} is listed twice")
    }

    variants.push(variant)
  }

  variants
}

fn read_variant(row: csv.Reader) -> Variant {
  // **The name and each count are the ones in their own columns.**
  claim if succeeds {
    cell(row, "variant") == result.name
      and cell(row, "visitors").to_int() == result.sample.visitors
      and cell(row, "purchases").to_int() == result.sample.purchases
  }

  name = read_name(row)
  visitors = read_count(row, "visitors")
  purchases = read_count(row, "purchases")
  if purchases > visitors {
    fail invalid_row(row, "there are more purchases than visitors")
  }

  weight = parse_weight(cell(row, "split")) else fail invalid_row(
    row,
    "split must be a number from 0.000000001 to 9223372036, with at most 9 decimals",
  )
  Variant { name, sample: Sample { visitors, purchases }, weight }
}

fn read_name(row: csv.Reader) -> Name {
  name = cell(row, "variant")
  if name_key(name).is_empty() { fail invalid_row(row, "the variant has no name") }

  Name.of(name) else fail invalid_row(row, "{name} is a name for a sum, so leave that row out")
}

fn read_count(row: csv.Reader, column: Str) -> Count {
  if cell(row, column).to_int() is some(count) and count >= 0 { return count }
  fail invalid_row(row, "{column} must be a whole number from 0 to {Int.max_value()}")
}

fn parse_weight(text: Str) -> Weight? {
  split = try Split.read(text)
  Weight.of(split.units)
}

fn cell(row: csv.Reader, column: Str) -> Str {
  unicode.trim(row.get(column) else panic("the header was checked for each column"))
}

fn invalid_row(row: csv.Reader, reason: Str) -> Invalid {
  Invalid { message: "line {row.line}: {reason}" }
}
