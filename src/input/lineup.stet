// Turns rows into an experiment's variants. It picks the control, and refuses a total row.
import ../experiment { Variant, Weight, name_key }
import ./sheet { Invalid, Row, invalid_row }

// `chosen` is the name of the control, if the user gave one.
pub fn with_control_first(rows: [Row], chosen: Text?) -> List<Row> {
  // **No row is lost or repeated.**
  claim if succeeds { is_permutation(result, rows) }

  // **The control is the one that was asked for,** and the rest keep their order.
  claim if succeeds and chosen is some(name) { name_key(result[0].name) == name_key(name) }
  claim if succeeds and rows.size > 0 {
    last find_control(rows, chosen) returned at
      and result == [rows[at]] + rows[..at] + rows[at + 1..]
  }

  at = find_control(rows, chosen)
  var ordered = copy rows
  if at > 0 {
    control = ordered.remove(at)
    ordered.insert(0, control)
  }

  ordered
}

// Exports are often sorted by name, and comparing with the wrong row would reverse the verdicts.
fn find_control(rows: [Row], chosen: Text?) -> Size {
  name = chosen else return find_named(rows, "control") else 0
  find_named(rows, name)
    else fail Invalid { message: "--control is \"{name}\", but no variant has that name" }
}

fn find_named(rows: [Row], name: Str) -> Size? {
  key = name_key(name)
  rows.find_where(row => name_key(row.name) == key)
}

// The rule as README.md words it. The others' counts are everyone's less this row's.
pub spec fn is_total(row: Row, rows: [Row], chosen: Text?) -> Bool {
  own = row.sample
  own.visitors == rows.sum(each => each.sample.visitors) - own.visitors
    and own.purchases == rows.sum(each => each.sample.purchases) - own.purchases
    and rows.count(each => each.sample.visitors > 0) - min(own.visitors, 1) >= 2
    and name_key(row.name) != "control"
    and not (chosen is some(name) and name_key(row.name) == name_key(name))
}

pub fn refuse_total_row(rows: [Row], chosen: Text?) {
  claim fails == any row in rows { is_total(row, rows, chosen) }

  // It takes a total row and two pages, since two pages alone may just have tied.
  if rows.count(row => row.sample.visitors > 0) < 3 { return }

  visitors = rows.sum(row => i128(row.sample.visitors))
  purchases = rows.sum(row => i128(row.sample.purchases))
  for row in rows {
    is_sum =
      2 * i128(row.sample.visitors) == visitors and 2 * i128(row.sample.purchases) == purchases
    if is_sum and not is_named_as_control(row, chosen) {
      fail invalid_row(row.line, "{row.name} is the sum of the others, so leave that row out")
    }
  }
}

fn is_named_as_control(row: Row, chosen: Text?) -> Bool {
  key = name_key(row.name)
  key == "control" or (chosen is some(name) and key == name_key(name))
}

pub fn to_variants(rows: [Row]) -> List<Variant> {
  claim if succeeds {
    result.size == rows.size and every at, row in rows {
      result[at].name == row.name and result[at].sample == row.sample
    }
  }

  rows.map(row => Variant { name: row.name, sample: row.sample, weight: weight_of(row) })
}

pub fn refuse_bad_split(rows: [Row]) {
  for row in rows { _ = weight_of(row) }
}

pub fn weight_of(row: Row) -> Weight {
  row.weight else fail invalid_row(
    row.line,
    "split must be a number from 0.000000001 to 9223372036, with at most 9 decimals",
  )
}
