import ./experiment { Variant }
import ./helpers { sample, variant }
import ./readout { Criteria }

// The report's lines, with one space between their words.
fn lines_for(variants: [Variant]) -> List<Text> {
  results = Readout.new(Experiment.new(variants), Criteria { min_gain: 0.0, confidence: 95.0 })
  render(results).lines().map(line => line.words().list().join(" "))
}

test "any counts are printed digit for digit" (a: Sample, b: Sample) {
  set_time_limit(120s)
  total = a.visitors.checked_add(b.visitors) else return  // Experiment.new refuses more.
  lines = lines_for([variant(a), variant(b)])
  header = lines.find_where(line => line.starts_with("Variant Visitors")) else panic("no table")
  expect lines[header + 1].starts_with("page {a.visitors} {a.purchases} ")
  expect lines[header + 2].starts_with("page {b.visitors} {b.purchases} ")
  expect lines[header + 3] == "Total {total} {a.purchases + b.purchases}"
  expect not lines.any(line => line.contains("NaN") or line.contains("inf"))
}

test "rare purchases get more decimals" {
  lines = lines_for([variant(sample(30, 10_000_000)), variant(sample(3, 10_000_000))])
  expect lines.any(line => line.starts_with("page 0.00003% -0.00027 -0.000"))
  expect lines.has("page worse it sells less")
}

test "a page with no visitors has no rate or effect" {
  lines = lines_for([variant(sample(1, 2)), variant(sample(0, 0))])
  expect lines.has("page - - -100.00 +100.00 exact 1.0000 1.0000")
}

test "a name can't forge a line or reach the terminal" {
  forged = Variant { ..variant(sample(1, 2)), name: "x\nnew better\x1b[2J" }
  lines = lines_for([forged, forged])
  expect not lines.any(line => line.starts_with("new") or line.contains("\x1b"))
}
