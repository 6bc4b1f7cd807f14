// Daily exports that can't be read as looks.
import server/scenarios { run_command }
import ../helpers { march }
import ../main { refused, with_tool }
import ./looks { two_dates }

with scenarios

test "a split that was ramped up is refused" {
  rows = """
    date,variant,visitors,purchases,split
    2027-03-01,control,9000,270,90
    2027-03-01,new,1000,31,10
    2027-03-02,control,5000,200,50
    2027-03-02,new,5000,205,50

    """
  with_tool(() => {
    expect run_command("--min-gain 0 --looks 7", input: rows) == refused(
      "line 4: the split of control has changed since the earliest date, and pooling would mislead"
    )
  })
}

test "a variant that joined late is refused" {
  rows = """
    date,variant,visitors,purchases,split
    2027-03-01,control,500,15,1
    2027-03-01,new,500,18,1
    2027-03-02,control,500,14,1
    2027-03-02,new,500,17,1
    2027-03-02,latecomer,500,20,1

    """
  with_tool(() => {
    expect run_command("--min-gain 0 --looks 7", input: rows)
      == refused("line 6: latecomer has no row on the earliest date")
  })
}

test "more dates than were planned are refused" {
  rows = """
    date,variant,visitors,purchases,split
    2027-03-01,control,500,15,1
    2027-03-01,new,500,15,1
    2027-03-02,control,500,15,1
    2027-03-02,new,500,15,1
    2027-03-03,control,500,15,1
    2027-03-03,new,500,15,1

    """
  with_tool(() => {
    expect run_command("--min-gain 0 --looks 2", input: rows)
      == refused("there are 3 dates, but --looks planned only 2")
  })
}

test "future dates filled with zeros are refused" {
  var rows: Text = two_dates
  for day in 3..=14 {
    rows.add("{march(day)},control,0,0,50\n{march(day)},new,0,0,50\n")
  }

  with_tool(() => {
    expect run_command("--min-gain 0 --looks 14", input: rows)
      == refused("there are no visitors from 2027-03-03 on, so leave those dates out")
  })
}

test "empty dates at the end are reported before a changed split or too many dates" {
  rows = """
    date,variant,visitors,purchases,split
    2027-03-01,control,5010,150,50
    2027-03-01,new,4990,190,50
    2027-03-02,control,4980,152,60
    2027-03-02,new,5020,178,40
    2027-03-03,control,0,0,
    2027-03-03,new,0,0,

    """
  with_tool(() => {
    expect run_command("--min-gain 0 --looks 2", input: rows)
      == refused("there are no visitors from 2027-03-03 on, so leave those dates out")
  })
}
