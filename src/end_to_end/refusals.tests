// A mistake in a file is refused with its place, and never passes.
import server/scenarios { CommandResult, run_command, write_file }
import ../helpers { dash_advice }
import ../model { Sample }
import ./command { expect_run, refused, with_files }

test "every command refuses a mistake in a group, a line or a check" with scenarios {
  (text, message) = each(
    (
      "departments 100, 110, HQ\ngroup Stores = HQ, 200..299\ncheck 1..9 = 1..9\n",
      "2:20: there's no department in this range",
    ),
    (
      "departments A, B\ngroup East = A, West\ngroup West = B, East\n",
      "2:7: East depends on itself: East > West > East",
    ),
    (
      "group Sales = East, West\ndepartments East, West, Sales\nline Revenue = 4000..4999 in Sales\n",
      "1:7: there's already a department named Sales",
    ),
    (
      "departments 100, 110, HQ\ngroup Plants = 100..199\nline Costs = 6000..6999 not in Plant\n",
      "3:32: there's no department or group named Plant",
    ),
    (
      "line Costs = 6000..6999 except Other\nline Other = 1 + (Total)\nline Total = Costs\n"
        + "check Total = Costs\n",
      "1:6: Costs depends on itself: Costs > Other > Total > Costs",
    ),
    ("line A = A", "1:6: A depends on itself: A > A"),
    ("check 1 = 1 in G", "1:16: there's no department named G"),
  )
  expect_run(each("check in", "expand in", "groups in"), text, refused("in:{message}"))
}

test "a file that can't be checked never passes" with scenarios {
  (arguments, text, message) = each(
    ("check other", "", "other: no such file or folder"),
    ("check in", "line A = 1", "in: there's no `check` in it"),
    (
      "check in",
      "line Costs = 6000..6999\n# check Costs = 6000..6999\n",
      "in: there's no `check` in it",
    ),
    ("check in", "check 1 = 1\nline A = B", "in:2:10: there's no line named B"),
    ("check in --chart in", "check 1 = 1", "in:1: expected the columns `account` and `name`"),
    ("expand in A B", "line A = 1", "in: there's no line named B"),
    ("expand in check", "line A = 1", "in: there's no line named \"check\""),
  )
  expect_run(arguments, text, refused(message))
}

test "a mistake in any term of a random statement is refused, with its place" with scenarios {
  sample = Sample.new(each(0..12))
  listable = if sample.groups.is_empty() { "department" } else { "department or group" }
  (mistake, column, message) = each(
    ("+ Unknown", 3, "there's no line named Unknown"),
    ("+ 1 except Unknown", 12, "there's no line named Unknown"),
    ("+ 1 not in Unknown", 12, "there's no {listable} named Unknown"),
    ("+ 2..1", 3, "this range ends before it starts"),
    ("+ 1-2", 4, dash_advice),
    ("+ 1 - 2", 5, dash_advice),
  )
  with_files(() => {
    rows = sample.text.lines()
    for at, row in rows {
      if not row.starts_with("+") and not row.starts_with("-") { continue }

      write_file("in", "{rows[..at].join("\n")}\n{mistake}\n{rows[at..].join("\n")}")
      expect run_command("check in") == refused("in:{at + 1}:{column}: {message}")
    }
  })
}

test "a file that isn't UTF-8 is refused" with scenarios {
  with_files(() => {
    write_file("in", concat(["check 1 = 1 # caf", [0xE9]]))
    expect run_command("check in") == refused("in: it isn't UTF-8 text")
  })
}

test "a weight that overflows is refused, and doesn't wrap around to 0" with scenarios {
  var text = "line L0 = 1\n"
  for level in 1..=64 { text.add("line L{level} = L{level - 1} + L{level - 1}\n") }
  text.add("check L64 = 1 - 1")
  expect_run(
    each("check in", "expand in"),
    text,
    refused("in:64: a weight here doesn't fit in 64 bits"),
  )

  // This command works out no weights.
  expect_run("groups in", text, CommandResult {})
}
