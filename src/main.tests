// The command line, a closed output and the examples. The other tests of the whole command are in
// end_to_end/.
import server/scenarios { CommandResult, run_command, start_command }
import ./end_to_end/command { with_files }

test "a mistake in the command exits with 2, and gives no verdict" with scenarios {
  with_files("check 1 = 1", () => {
    for arguments in ["", "check", "verify in", "check in in", "check in --chart", "check in -x"] {
      expect run_command(arguments) is CommandResult { exit_code: 2, stdout: "", .. }
    }
  })
}

test "a reader that goes away ends the tool with 141" with scenarios {
  with_files("check 1 = 1", () => {
    process = start_command("check in")
    process.close_output()
    expect process.wait_for_exit(1m) == 141
  })
}

const example: [u8] = embed "../examples/income.txt"

test "the example has the three mistakes that it says it has" with scenarios {
  with_files(example.utf8_lossy(), () => {
    headings = run_command("check in").stdout.lines().filter(row => row.contains(": accounts "))
    expect headings == [
      "  Double counting: accounts 6150..6199 in Sales",
      "  Omission: accounts 6200..6299 in Plant",
      "  Omission: accounts 6800..6899 in every department",
    ]
  })
}
