// Lines up a section's cells under their headings. Names only appear in tables, which make them
// safe to print.
import unicode { Align }

pub data Column { heading: Text, alignment: Align }

pub fn left(heading: Str) -> Column { Column { heading, alignment: :left } }
pub fn right(heading: Str) -> Column { Column { heading, alignment: :right } }

// The first row has the headings. A later row may end early.
pub data Table { rows: List<List<Text>>, alignments: List<Align> }

pub fn Table.new(columns: [Column]) -> Table {
  Table {
    rows: [columns.map(column => column.heading)],
    alignments: columns.map(column => column.alignment),
  }
}

pub fn Table.text(self) -> Text {
  // Every row is printed, so a claim about a table's rows is about the report.
  claim result == unicode.format_table(@rows, @alignments)

  unicode.format_table(@rows, @alignments)
}

test "each column is lined up as it says beside its heading" {
  var prices = Table.new([left("Item"), right("Cost")])
  prices.rows.push(["teapot", "9"])
  prices.rows.push(["cup"])
  expect prices.text() == "Item    Cost\nteapot     9\ncup\n"
}
