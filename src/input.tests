import tasks
import unicode
import ./experiment { Sample, Variant }
import ./helpers { march }

const header = "variant,visitors,purchases,split\n"

fn refusal(text: Str, chosen: Text? = none) -> Text {
  _ = parse(text, chosen) catch e { return e.message }
  "accepted"
}

test "counts are read exactly" (first: Sample, second: Sample) {
  text = "{header}a,{first.visitors},{first.purchases},1\nb,{second.visitors},{second.purchases},1"
  if first.visitors.checked_add(second.visitors) is some(total) {
    expect parse(text).variants.map(variant => variant.sample) == [first, second]
    expect parse(text).total.visitors == total
  } else {
    expect refusal(text) == "the visitors add up to more than can be counted"
  }
}

test "a spreadsheet's export is read, whatever its columns' order and case" {
  text = "\u{feff}Split, Variant ,Note,Purchases,Visitors\r\n.5,\"a, b\",x,1, 10\r\n1.5,c,,2,30\r\n"
  expect parse(text).variants == [
    Variant { name: "a, b", sample: Sample { visitors: 10, purchases: 1 }, weight: 500_000_000 },
    Variant { name: "c", sample: Sample { visitors: 30, purchases: 2 }, weight: 1_500_000_000 },
  ]
}

test "a row named control goes first" {
  variants = parse("{header}a,1,0,1\nb,2,0,1\nControl,3,0,1\nd,4,0,1").variants
  expect variants.map(variant => "{variant.name} {variant.sample.visitors}")
    == ["Control 3", "a 1", "b 2", "d 4"]
}

test "a count that isn't a whole number is refused" {
  count = each("", "-1", "1.5", "1e3", "ten", "\"1,000\"", "9223372036854775808")
  expect refusal("{header}a,{count},0,1").starts_with("line 2: visitors must be a whole number")
  expect refusal("{header}a,9,{count},1").starts_with("line 2: purchases must be a whole number")
}

test "a split that isn't a positive number is refused" {
  split = each("", "0", "-1", "half", "nan", "0.0000000001", "9223372037")
  expect refusal("{header}a,1,0,{split}").starts_with("line 2: split must be a number")
}

expect refusal("") == "the header has no column named variant"
expect refusal("variant,visitors,purchases\n") == "the header has no column named split"
expect refusal("{header}a,1,0,1") == "an experiment needs a control and at least one other variant"
expect refusal("{header}a,1,2,1") == "line 2: there are more purchases than visitors"
expect refusal("{header} ,1,0,1") == "line 2: the variant has no name"
expect refusal("{header}a,1,0,1\nA,1,0,1") == "line 3: A is listed twice"

expect refusal("{header}a,1,000,0,1")
  == "a row has a different number of cells than the header, on line 2"

expect refusal("{header}a,1,0,9000000000\nb,1,0,9000000000")
  == "the split's numbers are too large to add up"

test "damaged input is read or refused, with no panic or hang" (position: u16, new_byte: u8?) {
  var bytes = copy "{header}\"a\",10,1,0.5\nb,12,3,0.5\n".bytes
  index = Int(position) % bytes.size
  if new_byte is some(byte) { bytes[index] = byte } else { bytes.truncate(index) }
  _ = tasks.isolated(limits: tasks.Limits { cpu: :total(1s) }, () => refusal(bytes.utf8_lossy()))
}

test "every row of a long file is counted once, wherever the control is" {
  count = each(2, 5, 300)
  control_at = each(0, 1, count - 1)
  rows = List.filled_by(count, at => {
    "{if at == control_at { "control" } else { "v{at}" }},{1000 + at},{at},1"
  })

  experiment = parse("{header}{rows.join(each("\n", "\r\n", "\n\n"))}")
  expect experiment.variants.size == count
  expect experiment.variants[0].sample.purchases == control_at
  expect experiment.total.visitors == 1000 * count + count * (count - 1) / 2
}

// Reading on would drop rows, or pick one of two counts.
expect refusal("{header}a,1,0,1\nb,1,0,1\nc,1,0,\"1\nd,1,0,1") == "a quote isn't closed, on line 4"

expect refusal("visitors,Visitors,variant,purchases,split\n")
  == "two columns have the same name, on line 1"

test "a spreadsheet's total row is refused, wherever it is" {
  (name, pages) = (each("Total", " TOTAL ", "Totals", "Grand Total"), "a,50,3,50\nb,50,9,50\n")
  (total, reason) =
    ("{name},100,12,100\n", "{name.trim()} is a name for a sum, so leave that row out")
  expect refusal("{header}{pages}{total}") == "line 4: {reason}"
  expect refusal("{header}{total}{pages}") == "line 2: {reason}"
}

expect refusal("{header}show total,1,0,1\ntotal first,1,0,1") == "accepted"

// Right-to-left spreadsheets put this mark beside Latin text, and the report leaves it out.
expect parse("{header}new,1,0,1\ncontrol\u{200e},2,0,1").variants[0].sample.visitors == 2

test "no invisible character changes what a name means" {
  for code in u32(0)..0x110000 {
    mark = Char.of(code) else continue
    if not unicode.is_default_ignorable(mark) { continue }

    experiment = parse("{header}new,1,0,1\n{mark} con{mark}trol,2,0,1")
    expect experiment.variants[0].sample.visitors == 2
    expect parse("{header}new,1,0,1\nold,2,0,1", "{mark} o{mark}ld").variants[0].name == "old"
    expect refusal("{header}a,1,0,1\na{mark},1,0,1").ends_with("is listed twice")
    expect refusal("{header}Total{mark},1,0,1").ends_with("so leave that row out")
    expect refusal("{header}{mark},1,0,1") == "line 2: the variant has no name"
  }
}

// With so few counts, rows often add up, or miss by one, or have no visitors.
const tiny_counts = [(0, 0), (1, 0), (1, 1), (2, 0), (2, 1), (3, 1)]

test "a row is refused just when it's the sum of others, of which two have visitors" {
  (size, names) = (each(2..=4), each(["a", "b", "c", "d"], ["a", "Control", "c", "d"]))
  for choice in 0..tiny_counts.size.pow(size) {
    counts =
      List.filled_by(size, at => tiny_counts[choice / tiny_counts.size.pow(at) % tiny_counts.size])
    var text: Text = header, expected = "accepted"
    for at, (visitors, purchases) in counts {
      text.add("{names[at]},{visitors},{purchases},1\n")
      others = counts[..at] + counts[at + 1..]
      is_sum = (visitors, purchases) == (others.sum(row => row.0), others.sum(row => row.1))
      if is_sum and others.count(row => row.0 > 0) >= 2 and names[at] != "Control" {
        expected = "line {at + 2}: {names[at]} is the sum of the others, so leave that row out"
      }
    }

    expect refusal(text) == expected
  }
}

test "a total is named as one whatever its split, even if that can't be read" {
  split = each("100", "1", "9223372036", "", "0", "100%")
  expect refusal("{header}a,50,3,50\nSumme,100,12,{split}\nb,50,9,50")
    == "line 3: Summe is the sum of the others, so leave that row out"
}

test "so is a total that's too large to count twice" {
  most = Int.max_value()
  expect refusal("{header}a,{most - 1},{most - 1},1\nb,1,1,1\nAll,{most},{most},2")
    == "line 4: All is the sum of the others, so leave that row out"
}

test "the chosen name is trimmed, and compared as the variants' names are" {
  chosen = each("Café", "CAFÉ", " café\t", "\u{a0}cafe\u{301}")
  variants = parse("{header}a,1,0,1\ncontrol,1,0,1\nCafé,1,0,1\nd,1,0,1", chosen).variants
  expect variants.map(variant => variant.name) == ["Café", "a", "control", "d"]
}

test "only the chosen row, or one named control, may be the sum of the others" {
  pages = "{header}a,50,3,1\nb,50,9,1\n"
  expect refusal("{pages}Old,100,12,2", "old") == "accepted"
  expect refusal("{pages}control,100,12,2", "a") == "accepted"
  expect refusal("{pages}Old,100,12,2", "a").starts_with("line 4: Old is the sum of the others")
  expect refusal("{pages}Old,100,12,2", "Odl").starts_with("--control is \"Odl\"")
  expect refusal("{pages}Total,100,12,2", "Total").starts_with("line 4: Total is a name for a sum")
}

fn daily_refusal(rows: Str, chosen: Text? = none) -> Text {
  _ = parse_daily("date,{header}{rows}", 2, chosen) catch e { return e.message }
  "accepted"
}

const first_day = "2027-03-01,a,50,3,1\n2027-03-01,b,50,9,1\n"

test "the earliest date sets the variants' spelling, order and control, wherever its rows are" {
  text = """
    Date,{header}2027-03-02,CONTROL,100,0,2.0
    2027-03-01,b,1,0,1
    2027-03-02,A,200,0,3
     2027-03-01 ,a,2,0,3
    2027-03-01,Control,4,0,2
    """
  (chosen, expected) =
    each((none, "Control 104, b 1, a 202"), (some("A"), "a 202, b 1, Control 104"))
  days = parse_daily(text, 2, chosen)
  expect days.map(day => day.date) == [march(1), march(2)]
  expect days[1].so_far.variants.map(page => "{page.name} {page.sample.visitors}").join(", ")
    == expected
}

test "a date that isn't real, or is written another way, is refused" {
  date = each(
    "",
    "2027-02-29",
    "2100-02-29",
    "2027-04-31",
    "2027-13-01",
    "2027-03-00",
    "2027-3-1",
    "01/03/2027",
    "20270301",
    "+027-03-01",
    "-027-03-01",
    "2027-+3-01",
    "2027-03-01T00:00",
  )
  expect daily_refusal("{first_day}{date},a,1,0,1")
    == "line 4: date must be a real date, written as YYYY-MM-DD"
}

expect daily_refusal("{first_day}2028-02-29,a,1,0,1") == "accepted"
expect daily_refusal("{first_day}9999-12-31,a,1,0,1.000") == "accepted"
expect daily_refusal("{first_day}2027-03-01,A,1,0,1") == "line 4: A is listed twice on 2027-03-01"
expect daily_refusal("{first_day}2027-03-02,c,0,0,1") == "line 4: c has no row on the earliest date"
expect daily_refusal("{first_day}2027-02-28,a,1,0,1") == "line 3: b has no row on the earliest date"
expect daily_refusal("{first_day}2027-03-02,a,1,0,").starts_with("line 4: split must be a number")
expect daily_refusal("{first_day}2027-03-02,a,1,2,1").ends_with("more purchases than visitors")
expect daily_refusal(first_day, "c").starts_with("--control is \"c\"")
expect parse_daily(header, 2) fails Invalid { message: "the header has no column named date" }

expect daily_refusal("{first_day}2027-03-02,a,1,0,1\n2027-03-03,a,1,0,1")
  == "there are 3 dates, but --looks planned only 2"

expect daily_refusal("{first_day}2027-03-02,a,1,0,50\n2027-03-02,b,1,0,50")
  == "line 4: the split of a has changed since the earliest date, and pooling would mislead"

test "daily rows need two variants, and visitors that can be counted" {
  expect daily_refusal(each("", "2027-03-01,a,1,0,1\n2027-03-02,a,1,0,1"))
    == "an experiment needs a control and at least one other variant"
  expect daily_refusal("{first_day}2027-03-02,a,{Int.max_value() - each(0, 99)},0,1")
    == "the visitors add up to more than can be counted"
}

test "only a variant's counts over the whole file can make it the sum of the others" {
  later = "2027-03-02,a,10,1,1\n2027-03-02,b,10,1,1\n"
  expect daily_refusal("{first_day}2027-03-01,c,100,12,2\n{later}") == "accepted"

  // It's the sum on neither date alone.
  split = each("2", "")
  rows = "{first_day}2027-03-01,c,101,12,{split}\n{later}2027-03-02,c,19,2,{split}"
  expect daily_refusal(rows) == "line 4: c is the sum of the others, so leave that row out"
  if split == "2" { expect daily_refusal(rows, "c") == "accepted" }
}

test "without --looks dates are ignored, but a repeated variant suggests it" {
  expect refusal("date,{header}soon,a,1,0,1\n2027-03-02,b,1,0,1") == "accepted"
  expect refusal("Date,{header}{first_day}2027-03-02,a,1,0,1")
    == "line 4: a is listed twice; to read one row for each date, use --looks"
}

test "damaged daily input is read or refused, with no panic" (position: u16, new_byte: u8?) {
  var bytes = copy "{first_day}2027-03-02,b,12,3,1\n".bytes
  index = Int(position) % bytes.size
  if new_byte is some(byte) { bytes[index] = byte } else { bytes.truncate(index) }
  _ = daily_refusal(bytes.utf8_lossy())
}

fn empty_from(day: Int) -> Text {
  "there are no visitors from {march(day)} on, so leave those dates out"
}

test "dates are refused just when they're empty and at the end, and the earliest is named" {
  // On each of four dates there's no visitor, one for a, or one for b. The newest is listed first.
  visits = List.filled_by(4, _ => each((0, 0), (1, 0), (0, 1)))
  rows = List.filled_by(4, at => {
    "{march(at + 1)},a,{visits[at].0},0,1\n{march(at + 1)},b,{visits[at].1},0,1\n"
  })

  var kept = 4
  while kept > 0 and visits[kept - 1] == (0, 0) { kept -= 1 }

  text = "date,{header}{rows.reversed().join("")}"
  if kept == 4 {
    expect parse_daily(text, 4).size == 4
  } else {
    expect parse_daily(text, 4) fails Invalid { message: empty_from(kept + 1) }
  }
}

// That's the reason given even if rows are missing, splits are blank or there are too many dates.
expect daily_refusal("{first_day}2027-03-05,b,0,0,1") == empty_from(5)
expect daily_refusal("{first_day}2027-03-02,a,0,0,") == empty_from(2)
expect daily_refusal("{first_day}2027-03-02,a,0,0,1\n2027-03-03,a,0,0,1") == empty_from(2)

// Without --looks there are no dates to be empty.
expect refusal("date,{header}2027-03-01,a,0,0,1\n2027-03-01,b,0,0,1") == "accepted"

// The visitors that are reported, or none if the file is refused.
fn visitors_in(text: Str, is_daily: Bool) -> Int? {
  {
    if is_daily { return parse_daily(text, 1)[0].so_far.total.visitors }
    parse(text).total.visitors
  } catch _ {
    none
  }
}

test "ditto marks in any two cells never lose a row" {
  // With just four columns, a swallowed row has the fewest commas that it can.
  width = each(4, 5, 6)
  (is_daily, ending) = (width == 6, each("\n", "\r\n"))
  var cells = List<Str>()
  cells.extend(["variant", "visitors", "purchases", "split", "notes", "date"][..width])
  for name in ["a", "b", "c", "d"] {
    cells.extend([name, "100", "3", "1", "spring", "2027-03-01"][..width])
  }

  for second in 0..cells.size {
    for first in 0..second {
      var marked = copy cells
      (marked[first], marked[second]) = ("\"", "\"")
      text = marked.chunks(width).map(row => row.join(",")).join(ending)
      expect visitors_in(text, is_daily) is none | some(400)
    }
  }

  expect visitors_in(cells.chunks(width).map(row => row.join(",")).join(ending), is_daily) == 400
}

fn stray_quote(line: Int) -> Text {
  "line {line}: a cell has a line break and three or more commas, so look for a stray quote"
}

const noted_header = "variant,visitors,purchases,split,notes\n"

test "a cell is refused just when it has both a line break and three commas" {
  (commas, line_break) = (each(0..=4), each("", "\n", "\r\n", "\r"))
  note = each("{",".repeat(commas)}{line_break}", "{line_break}{"x,".repeat(commas)}")
  expect refusal("{noted_header}a,1,0,1,\nb,1,0,1,\"{note}\"")
    == if commas >= 3 and line_break != "" { stray_quote(3) } else { "accepted" }
}

// The two have to be in the same cell.
expect refusal("{noted_header}\"a,,,\",1,0,1,\"x\ny\"\nb,1,0,1,") == "accepted"

// The line is where the row begins, counting blank lines and those in earlier cells.
expect refusal("{noted_header}a,1,0,1,\"x\ny\"\n\n\"b\nc\",1,0,1,\"\nd,1,0,1,\"") == stray_quote(5)

expect refusal("\u{feff}\n\nvariant,visitors,purchases,split,\"\na,1,0,1,\"\nb,1,0,1,")
  == stray_quote(3)

// It's the reason given even if the marks also spoil the header, a count or the row's length.
expect refusal("variant,\",purchases,split\na,\",0,1") == stray_quote(1)
expect refusal("{header}a,\",0,1\nb,\",0,1") == stray_quote(2)
expect refusal("{noted_header}a,1,0,\",\nb,1,0,1,\"") == stray_quote(2)
expect refusal("{noted_header}a,1,0,1,\"\nb,1,0,1,\"\nc,1,0,1,\"") == stray_quote(2)

// Other faults are still reported from the top down.
expect refusal("{header}a,1,2,1\nb,1,0,\"") == "line 2: there are more purchases than visitors"

// Each file below has two faults, and the one that's reported is the earlier in its test.
test "a file's faults are reported in a fixed order" {
  expect refusal("{header}a,1,2,1", "c") == "line 2: there are more purchases than visitors"
  expect refusal("{header}a,1,0,1\nb,1,0,1\nAll,2,0,2", "c").starts_with("--control is")
  expect refusal("{header}a,1,0,\nb,1,0,1\nAll,2,0,2").starts_with("line 4: All is the sum")
  expect refusal("{header}a,1,0,").starts_with("line 2: split must be")
}

test "a daily file's faults are reported in a fixed order" {
  (next, total) = ("2027-03-02", "2027-03-01,All,100,12,2\n")
  too_many = "{next},a,{Int.max_value()},0,1\n"
  changed = "{next},a,1,0,2\n"
  expect daily_refusal("soon,,1,0,1") == "line 2: the variant has no name"
  expect daily_refusal("soon,a,x,0,1").starts_with("line 2: date must be")
  expect daily_refusal("2027-03-01,a,x,0,1", "c").starts_with("line 2: visitors must be")
  expect daily_refusal("", "c").starts_with("an experiment needs a control")
  expect daily_refusal("{first_day}{next},c,1,0,1", "c").starts_with("--control is")
  expect daily_refusal("{first_day}{too_many}{next},c,1,0,1").starts_with("line 5: c has no row")
  expect daily_refusal("{first_day}{too_many}2027-03-03,a,0,0,1").starts_with("the visitors add up")
  expect daily_refusal("{first_day}{total}{next},a,0,0,1").starts_with("line 4: All is the sum")
  expect daily_refusal("2027-03-01,a,1,0,\n{next},a,0,0,1") == empty_from(2)
  expect daily_refusal("{changed}2027-03-01,a,1,0,1\n2027-03-01,b,1,0,")
    .starts_with("line 4: split must be")
  expect daily_refusal("{first_day}{changed}2027-03-03,a,1,0,1").starts_with("line 4: the split of")
  expect daily_refusal("2027-03-01,a,1,0,1\n{next},a,1,0,1\n2027-03-03,a,1,0,1")
    .starts_with("there are 3 dates")
}

test "of two bad splits the upper is reported, but on the earliest date the control's is" {
  expect refusal("{header}a,1,0,\ncontrol,1,0,").starts_with("line 2: split must be")
  expect daily_refusal("2027-03-01,a,1,0,\n2027-03-01,control,1,0,")
    .starts_with("line 3: split must be")
}
