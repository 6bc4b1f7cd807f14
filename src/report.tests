import random
import ./experiment { Experiment, Sample, Variant, Weight }
import ./helpers { any_gain, days_of, history_of, march, sample, unsold, variant }
import ./look { Look }
import ./readout { Confidence, Criteria, Points }

// The report's lines, with one space between their words.
fn lines_for(
  variants: [Variant],
  min_gain: Points = 0.0,
  confidence: Confidence = 95.0,
  look: Look? = none,
) -> List<Text> {
  results = Readout.new(Experiment.new(variants), Criteria { min_gain, confidence }, look)
  render(results).lines().map(line => line.words().list().join(" "))
}

test "any counts are printed digit for digit" (a: Sample, b: Sample) {
  set_time_limit(120s)
  total = a.visitors.checked_add(b.visitors) else return  // Experiment.new refuses more.
  lines = lines_for([variant(a), variant(b)])
  header = lines.find_where(line => line.starts_with("Variant Visitors")) else panic("no table")
  expect lines[header + 1].starts_with("page {a.visitors} {a.purchases} ")
  expect lines[header + 2].starts_with("page {b.visitors} {b.purchases} ")
  expect lines[header + 3] == "Total {total} {a.purchases + b.purchases}"
  expect not lines.any(line => line.contains("NaN") or line.contains("inf"))
}

test "rare purchases get more decimals" {
  lines = lines_for([variant(sample(30, 10_000_000)), variant(sample(3, 10_000_000))])
  expect lines.any(line => line.starts_with("page 0.00003% -0.00027 -0.000"))
  expect lines.has("page worse it sells less")
}

test "a page with no visitors has no rate or effect" {
  lines = lines_for([variant(sample(1, 2)), variant(sample(0, 0))])
  expect lines.has("page - - -100.00 +100.00 exact 1.0000 1.0000")
}

test "a name can't forge a line or reach the terminal" {
  forged = Variant { ..variant(sample(1, 2)), name: "x\nnew better\x1b[2J" }
  lines = lines_for([forged, forged])
  expect not lines.any(line => line.starts_with("new") or line.contains("\x1b"))
}

// Against a control that sells 3%, these are a clear gain, a loss, and three that fall between.
fn six_pages(control_weight: Weight) -> List<Variant> {
  pages = [6000, 2000, 4000, 3000].map(purchases => variant(sample(purchases, 100_000), 100))
  [variant(sample(3000, 100_000), control_weight)] + pages + [variant(sample(30, 1000))]
}

test "each finding is printed with its own verdict and reason" {
  expect lines_for(six_pages(100), min_gain: 1.0).last_items(5) == [
    "page better it sells more, by enough to be worth having",
    "page worse it sells less",
    "page undecided it sells more, but perhaps not by enough",
    "page undecided any gain is too small to be worth having",
    "page undecided the counts allow both a loss and a worthwhile gain",
  ]
}

test "a failed split silences every one of them" {
  expect lines_for(six_pages(110), min_gain: 1.0).last_items(5)
    == List.filled(5, "page undecided the traffic split failed its check")
}

test "the criteria are printed as they were given" {
  (confidence, percent) = each((50.0, "50"), (90.0, "90"), (99.9999, "99.9999"))
  lines = lines_for(six_pages(100), 1e-7, confidence)
  expect lines.has("Intervals: {percent}% confidence, corrected for 5 comparisons.")
  expect lines.has("Smallest gain worth having: 0.0000001.")
}

test "an interval that just clears the gain is shown to clear it" {
  lines = lines_for([variant(sample(300, 10_000)), variant(sample(400, 10_000))], min_gain: 0.491)
  expect lines.has("page better it sells more, by enough to be worth having")
  expect lines.has("page 4.000% +1.000 +0.492 +1.513 approximate 0.0001 0.0001")
}

test "a split that just fails is shown to be below the alarm level" {
  lines = lines_for([variant(unsold(5165)), variant(unsold(4835))])
  expect lines[0] == "Traffic split: FAILED, with an adjusted p below 0.001."
  expect lines.has("page 5165 0 50.00% 51.65% approximate <0.0010")
}

test "so is a whole split that just fails" {
  // Chi-square is 16.32, and the limit is 16.27.
  lines = lines_for([10_202, 9798, 10_202, 9798].map(visitors => variant(unsold(visitors))))
  expect lines[0] == "Traffic split: FAILED, with a whole-split p below 0.001."
  expect lines[2] == "Whole split: chi-square p <0.0010"
}

// The verdict and reason that someone would give from the printed numbers alone.
fn wording_by_eye(low: F64, high: F64, gain: F64) -> Str {
  if low > gain { return "better it sells more, by enough to be worth having" }
  if high < 0.0 { return "worse it sells less" }
  if high < gain { return "undecided any gain is too small to be worth having" }
  if low > 0.0 { return "undecided it sells more, but perhaps not by enough" }
  "undecided the counts allow both a loss and a worthwhile gain"
}

fn expect_words_match_numbers(variants: [Variant], gain: Points) {
  (lines, others) = (lines_for(variants, gain), variants.size - 1)
  effects = lines.last_items(2 * others + 2)
  for at, verdict in lines.last_items(others) {
    [low, high] = effects[at].words().list()[3..5].filter_map(word => word.to_float())
      else panic("Low and High are numbers")
    expect verdict == "page {wording_by_eye(low, high, gain)}"
  }
}

type Sales = Int where 250 <= it <= 450
type Digits = Int where 1 <= it <= 8

test "the printed interval gives the printed verdict, however close the gain is to an end" (
  sales: [Sales; 3],
  digits: Digits,
) {
  variants = sales.map(purchases => variant(sample(purchases, 10_000)))
  results = Readout.new(Experiment.new(variants), any_gain)
  for page in results.challengers {
    for end in [page.comparison.interval.low, page.comparison.interval.high] {
      gain = (100.0 * end.abs()).to_fixed(digits).to_float() else panic("it's a number")
      expect_words_match_numbers(variants, gain)
    }
  }
}

test "it does too where an end passes zero" {
  for purchases in 2800..3200 {
    pages = [3000, purchases].map(count => variant(sample(count, 100_000)))
    expect_words_match_numbers(pages, 0.0)
  }
}

test "the printed p of a share says whether the split failed" {
  for extra in 1600..1700 {
    lines = lines_for([variant(unsold(500_000 + extra)), variant(unsold(500_000 - extra))])
    row = lines.first_where(line => line.starts_with("page")) else panic("no table")
    printed = row.words().last() else panic("no p")
    p = printed.trim_prefix("<").to_float() else panic("it's a number")
    is_below = p < 0.001 or (p == 0.001 and printed.starts_with("<"))
    expect is_below == lines[0].contains("FAILED")
  }
}

test "a look is named after the intervals, with its factor" {
  (number, planned, further) = each((2, 14, 26), (14, 14, 2), (1, 1, 1))
  look = Look { date: march(number), number, planned, failed_date: none }
  expect lines_for(six_pages(100), look: look)[13..16] == [
    "Intervals: 95% confidence, corrected for 5 comparisons.",
    "Look {number} of {planned}: corrected by a further factor of {further}.",
    "Smallest gain worth having: 0.",
  ]
}

test "a date that failed silences every page, and is named unless the counts so far fail too" {
  look = Look { date: march(3), number: 3, planned: 7, failed_date: march(2) }
  (weight, cause) = each((100, "on 2027-03-02"), (110, "with an adjusted p below 0.001"))
  lines = lines_for(six_pages(weight), look: look)
  expect lines[0] == "Traffic split: FAILED, {cause}."
  expect lines[1].starts_with("Visitors weren't divided") and lines[2].starts_with("Whole split")
  expect lines.last_items(5) == List.filled(5, "page undecided the traffic split failed its check")
}

test "each look has its own decimals, and no effect while a page has no visitors" {
  counts: List<List<Sample>> = [
    [sample(0, 1), sample(0, 0)],
    [sample(30, 10_000_000), sample(3, 10_000_000)],
  ]

  rows = history_table(history_of(counts, 2)).rows.map(cells => cells.join(" "))
  expect rows[1] == "2027-03-01 1 passed page - -100.00 +100.00 1.0000 undecided"
  expect rows[2].starts_with("2027-03-02 20000001 passed page -0.00027 -0.000")
}

test "an earlier verdict stays in its row, but the latest look decides the report" {
  counts: List<List<Sample>> = [
    [sample(300, 10_000), sample(500, 10_000)],
    [sample(500, 10_000), sample(300, 10_000)],
  ]

  history = history_of(counts, 5)
  expect history_table(history).rows.map(cells => cells[8]) == ["Verdict", "better", "undecided"]
  expect render_history(history).contains("\npage     undecided  the counts allow")
}

test "a look's rows match its own report, and later dates can only withhold them" (seed: u32) {
  // The visitors are uneven enough that splits often fail, by the counts so far or by a date.
  var rng = random.new(seed)
  counts = List.filled_by(4, _ => {
    List.filled_by(3, _ => sample(200 + rng.below(300), 10_000 + rng.below(700)))
  })

  whole = history_of(counts, 4 + rng.below(2))
  rows = history_table(whole).rows
  expect rows.size == 1 + 4 * 2
  for at, cells in rows[1..] {
    (day, position) = (at / 2 + 1, at % 2)
    own = history_of(counts[..day], whole.planned).latest()
    effects = effect_table(own).rows[position + 2]
    expect cells[0] == "{march(day)}"
    expect cells[1] == "{counts[..day].sum(pages => pages.sum(page => page.visitors))}"
    expect render(own).starts_with("Traffic split: {cells[2]}")
    expect cells[4..7] == effects[2..5] and cells[7] == effects[7]
    if render(whole.latest()).contains("FAILED") {
      expect cells[8] == "undecided"
    } else {
      expect cells[8] == verdict_table(own).rows[position + 1][1]
    }
  }
}

fn first_verdicts(counts: [List<Sample>]) -> List<Text> {
  first_verdict_table(history_of(counts, 10)).rows[1..].map(cells => cells.join(" "))
}

test "a date that fails alone withholds an earlier first verdict for good" {
  (purchases, verdict) = each((800, "better"), (200, "worse"))
  counts: List<List<Sample>> = [
    [sample(500, 10_000), sample(purchases, 10_000)],
    [sample(0, 100), sample(0, 0)],
    [sample(500, 10_000), sample(purchases, 10_000)],
  ]

  expect first_verdicts(counts[..1]) == ["page {verdict} 2027-03-01 1 20000"]
  expect first_verdicts(counts[..2]) == ["page withheld"]
  expect first_verdicts(counts) == ["page withheld"]
}

test "counts so far that fail withhold it until they recover" {
  counts: List<List<Sample>> = [
    [sample(150, 5130), sample(300, 4870)],
    [sample(150, 5130), sample(150, 4870)],
    [sample(300, 4900), sample(150, 5100)],
  ]

  expect first_verdicts(counts[..2]) == ["page withheld"]
  expect first_verdicts(counts) == ["page better 2027-03-01 1 10000"]
}

test "a look whose own split failed gives no first verdict, and an empty date is a look" {
  counts: List<List<Sample>> = [
    [sample(205, 5180), sample(120, 4820)],
    [sample(0, 0), sample(0, 0)],
    [sample(400, 9990), sample(305, 10_010)],
  ]

  expect first_verdicts(counts) == ["page worse 2027-03-03 3 30000"]
}

test "the seventh section follows the other six, and a row of none ends there" {
  history = history_of([[sample(300, 3000), sample(300, 3000), sample(500, 3000)]], 1)
  expect render_with_first_verdicts(history) == render_history(history) + """

    Variant  First verdict  Date        Look  Visitors
    page     none
    page     better         2027-03-01     1      9000

    """
}

const warning_line = "Warning: these look like running totals. Give only each date's new visitors."

// A date's counts are those of every date so far, as a dashboard shows them.
fn running_totals(counts: [List<Sample>]) -> List<List<Sample>> {
  days_of(counts).map(day => day.so_far.variants.map(page => page.sample))
}

test "steady traffic draws the warning just when it's given as running totals" (seed: u32) {
  // The visitors are uneven enough that some splits fail, and the warning follows those lines too.
  var rng = random.new(seed)
  (dates, variants) = (3 + rng.below(4), 2 + rng.below(3))
  counts = List.filled_by(dates, _ => {
    List.filled_by(variants, _ => sample(200 + rng.below(300), 10_000 + rng.below(700)))
  })

  expect not render_history(history_of(counts, 14)).contains("Warning")

  mistaken = history_of(running_totals(counts), 14)
  (opening, some(tables)) = render(mistaken.latest()).cut_text("\n\n") else panic("no tables")
  expect render_history(mistaken).starts_with("{opening}\n{warning_line}\n\n{tables}")
}
