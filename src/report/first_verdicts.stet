// The seventh section, which says when each variant was first called better or worse.
import ../history { History }
import ../readout { Readout, is_failed_split }
import ./layout { Table, left, right }

pub fn first_verdict_table(history: History) -> Table {
  spec newest = history.looks[history.looks.size - 1]
  spec is_failed = is_failed_split(newest.split, newest.look)
  claim result.rows.size == newest.challengers.size + 1
  claim result.rows[0] == ["Variant", "First verdict", "Date", "Look", "Visitors"]

  // **If the latest split fails, every row is withheld,** whether or not it had a verdict.
  claim if is_failed {
    every position, page in newest.challengers {
      result.rows[position + 1] == [page.name, "withheld"]
    }
  }

  // **Otherwise it's the earliest that a look's own report gave,** and none is held back.
  claim if not is_failed {
    every position, page in newest.challengers {
      is_true_first_verdict(result.rows[position + 1], page.name, position, history)
    }
  }

  // **A row only says none if no look gave that page a verdict,** whatever became of the split.
  claim every position in 0..newest.challengers.size {
    if result.rows[position + 1].get(1) == "none" { has_no_verdict(history.looks, position) }
  }

  latest = history.latest()
  is_withheld = not latest.has_split_passed()
  var section = Table.new([
    left("Variant"),
    left("First verdict"),
    left("Date"),
    right("Look"),
    right("Visitors"),
  ])
  for position, page in latest.challengers {
    if is_withheld {
      section.rows.push([page.name, "withheld"])
    } else if history.find_first_verdict(position) is some(at) {
      first = history.looks[at]
      section.rows.push([
        page.name,
        first.challengers[position].finding.verdict.name,
        "{history.days[at].date}",
        "{at + 1}",
        "{first.experiment.total.visitors}",
      ])
    } else {
      section.rows.push([page.name, "none"])
    }
  }

  section
}

// What a reader takes a row of the seventh section to mean.
spec fn is_true_first_verdict(cells: [Text], name: Str, position: Int, history: History) -> Bool {
  match cells {
    [shown, verdict] =>
      shown == name and verdict == "none" and has_no_verdict(history.looks, position)
    [shown, verdict, date, number, visitors] => shown == name and any at, own in history.looks {
      own.challengers.get(position) is some(page)
        and page.finding.verdict != :undecided
        and verdict == page.finding.verdict.name
        and date == "{history.days[at].date}"
        and number == "{at + 1}"
        and visitors == "{own.experiment.total.visitors}"
        and has_no_verdict(history.looks[..at], position)
    }
    else => false
  }
}

spec fn has_no_verdict(looks: [Readout], position: Int) -> Bool {
  every own in looks {
    own.challengers.get(position) is some(page) and page.finding.verdict == :undecided
  }
}
