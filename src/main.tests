// These tests run the real main on a simulated machine.
import server/scenarios { CommandResult, run_command, start_command, write_file }

const header = "variant,visitors,purchases,split\n"
const checkout = "{header}control,20000,600,50\none-page,10050,420,25\nbig-button,9950,310,25\n"

fn with_tool(scene: fn()) {
  scenarios.run(main, autostart: false, files: [("checkout.csv", checkout)], scene)
}

test "a file and standard input give the same readout" with scenarios {
  stdout = """
    Traffic split: passed

    Variant     Visitors  Purchases  Planned  Actual  Split test   Adjusted p
    control        20000        600   50.00%  50.00%  approximate      1.0000
    one-page       10050        420   25.00%  25.13%  approximate      1.0000
    big-button      9950        310   25.00%  24.88%  approximate      1.0000
    Total          40000       1330

    """
  with_tool(() => {
    expect run_command("checkout.csv") == CommandResult { stdout }
    expect run_command("", input: checkout) == CommandResult { stdout }
    expect run_command("-", input: checkout) == CommandResult { stdout }
  })
}

test "a failed split exits with 1" with scenarios {
  with_tool(() => {
    result = run_command("", input: "{header}old,10000,300,1\nnew,9000,900,1")
    expect result.exit_code == 1 and result.stdout.starts_with("Traffic split: FAILED")
  })
}

fn refused(message: Str) -> CommandResult {
  CommandResult { exit_code: 2, stderr: "readout: {message}\n" }
}

test "input that can't be used exits with 2" with scenarios {
  with_tool(() => {
    write_file("latin1.csv", concat([header, [0xe9]]))
    expect run_command("x") == refused("\"x\": no such file or folder")
    expect run_command("latin1.csv") == refused("the input isn't UTF-8 text")
    expect run_command("", input: "{header}a,1,2,1")
      == refused("line 2: there are more purchases than visitors")
  })
}

test "output that's lost exits with 3" with scenarios {
  with_tool(() => {
    process = start_command("checkout.csv")
    process.close_output()
    expect process.wait_for_exit(1m) == 3
  })
}
