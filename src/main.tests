// The command line, a closed output and the examples. The other tests of the whole command are in
// end_to_end/.
import server/scenarios { CommandResult, run_command, start_command, write_file }
import ./end_to_end/command { with_files }

test "a mistake in the command exits with 2, and gives no verdict" with scenarios {
  with_files("check 1 = 1", () => {
    for arguments in ["", "check", "verify in", "check in in", "check in --chart", "check in -x"] {
      expect run_command(arguments) is CommandResult { exit_code: 2, stdout: "", .. }
    }
  })
}

test "a reader that goes away ends the tool with 141" with scenarios {
  with_files("check 1 = 1", () => {
    process = start_command("check in")
    process.close_output()
    expect process.wait_for_exit(1m) == 141
  })
}

const example: [u8] = embed "../examples/income.txt"
const example_chart: [u8] = embed "../examples/chart.csv"
const example_groups: [u8] = embed "../examples/groups.txt"
const readme: [u8] = embed "../README.md"

test "the example has the three mistakes that it says it has" with scenarios {
  with_files(example.utf8_lossy(), () => {
    headings = run_command("check in").stdout.lines().filter(row => row.contains(": accounts "))
    expect headings == [
      "  Double counting: accounts 6150..6199 in Sales",
      "  Omission: accounts 6200..6299 in Plant",
      "  Omission: accounts 6800..6899 in every department",
    ]
  })
}

// README.md has this text as a whole indented block.
fn is_in_readme(text: Str) -> Bool {
  block = text.lines().map(row => if row.is_empty() { "\n" } else { "    {row}\n" }).join("")
  readme.utf8_lossy().split_text("\n\n{block}\n").get(1) is some(rest) and not rest.starts_with(" ")
}

test "README.md shows the examples, and all that its commands print" with scenarios {
  expect is_in_readme(example.utf8_lossy()) and is_in_readme(example_groups.utf8_lossy())

  arguments = each(
    "check examples/income.txt --chart examples/chart.csv",
    "expand examples/income.txt Marketing Other",
    "groups examples/groups.txt",
  )
  with_files(() => {
    write_file("examples/income.txt", example)
    write_file("examples/chart.csv", example_chart)
    write_file("examples/groups.txt", example_groups)
    expect is_in_readme("$ tmp/once {arguments}\n{run_command(arguments).stdout}")
  })
}
