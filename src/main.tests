// These tests run the real main on a simulated machine.
import server/scenarios { CommandResult, run_command, start_command, write_file }
import ./end_to_end/command { expect_run, refused, with_files }
import ./helpers { dash_advice }
import ./model { Sample }
import ./model_report

test "every command refuses a mistake in a group, a line or a check" with scenarios {
  (text, message) = each(
    (
      "departments 100, 110, HQ\ngroup Stores = HQ, 200..299\ncheck 1..9 = 1..9\n",
      "2:20: there's no department in this range",
    ),
    (
      "departments A, B\ngroup East = A, West\ngroup West = B, East\n",
      "2:7: East depends on itself: East > West > East",
    ),
    (
      "group Sales = East, West\ndepartments East, West, Sales\nline Revenue = 4000..4999 in Sales\n",
      "1:7: there's already a department named Sales",
    ),
    (
      "departments 100, 110, HQ\ngroup Plants = 100..199\nline Costs = 6000..6999 not in Plant\n",
      "3:32: there's no department or group named Plant",
    ),
    (
      "line Costs = 6000..6999 except Other\nline Other = 1 + (Total)\nline Total = Costs\n"
        + "check Total = Costs\n",
      "1:6: Costs depends on itself: Costs > Other > Total > Costs",
    ),
    ("line A = A", "1:6: A depends on itself: A > A"),
    ("check 1 = 1 in G", "1:16: there's no department named G"),
  )
  expect_run(each("check in", "expand in", "groups in"), text, refused("in:{message}"))
}

test "a file that can't be checked never passes" with scenarios {
  (arguments, text, message) = each(
    ("check other", "", "other: no such file or folder"),
    ("check in", "line A = 1", "in: there's no `check` in it"),
    (
      "check in",
      "line Costs = 6000..6999\n# check Costs = 6000..6999\n",
      "in: there's no `check` in it",
    ),
    ("check in", "check 1 = 1\nline A = B", "in:2:10: there's no line named B"),
    ("check in --chart in", "check 1 = 1", "in:1: expected the columns `account` and `name`"),
    ("expand in A B", "line A = 1", "in: there's no line named B"),
    ("expand in check", "line A = 1", "in: there's no line named \"check\""),
  )
  expect_run(arguments, text, refused(message))
}

test "a mistake in any term of a random statement is refused, with its place" with scenarios {
  sample = Sample.new(each(0..12))
  listable = if sample.groups.is_empty() { "department" } else { "department or group" }
  (mistake, column, message) = each(
    ("+ Unknown", 3, "there's no line named Unknown"),
    ("+ 1 except Unknown", 12, "there's no line named Unknown"),
    ("+ 1 not in Unknown", 12, "there's no {listable} named Unknown"),
    ("+ 2..1", 3, "this range ends before it starts"),
    ("+ 1-2", 4, dash_advice),
    ("+ 1 - 2", 5, dash_advice),
  )
  with_files(() => {
    rows = sample.text.lines()
    for at, row in rows {
      if not row.starts_with("+") and not row.starts_with("-") { continue }

      write_file("in", "{rows[..at].join("\n")}\n{mistake}\n{rows[at..].join("\n")}")
      expect run_command("check in") == refused("in:{at + 1}:{column}: {message}")
    }
  })
}

test "a range that's written with a dash is refused, and isn't taken as a subtraction"
    with scenarios {
  overlap = """
    line Revenue = 4000 - 4999
    line Other = 4500..4599
    check Revenue except Other = Revenue
    """
  (text, place) = each(
    (overlap, "1:21"),
    ("departments 100, 150, 199\nline Plant = 5000..5999 in 100 -199\n", "2:32"),
    ("line Sales = 4000..4999 except 4100- 4199\n", "1:36"),
  )
  expect_run(each("check in", "expand in"), text, refused("in:{place}: {dash_advice}"))
}

test "a dash that can't be meant as a range subtracts" with scenarios {
  text = """
    line A = 4000 - (4010)
    line B = 4000..4099 - 4150
    line C = 4000 - 4010..4019
    line D = 1..9 + 5 - 5
    line E = 4000
      - 4010
    line F = 4010 - 4000
    """
  stdout = """
    A
      +1 account 4000
      -1 account 4010
    B
      +1 accounts 4000..4099
      -1 account 4150
    C
      +1 account 4000
      -1 accounts 4010..4019
    D
      +1 accounts 1..9
    E
      +1 account 4000
      -1 account 4010
    F
      -1 account 4000
      +1 account 4010

    """
  expect_run("expand in", text, CommandResult { stdout })
}

fn except_advice(excluded: Str) -> Text {
  "{excluded} could mean departments here: use parentheses, as in `except ({excluded})`, to "
    + "exclude accounts, or write `(A in X) not in Y` to leave out departments"
}

test "a department after a filter's `except` is refused, and isn't taken for an account or a line"
    with scenarios {
  number = """
    departments 100, 150, 199
    line Plants = 6000..6999 in 100..199 except 150
    check Plants = 6000..6999
    """
  group = """
    line "Far plants" = 7000..7999
    line Costs = 6000..6999 not in HQ except 6500 except "Far plants"
    departments A, B, C, HQ
    group "Far plants" = B, C
    """
  (text, place, excluded) = each((number, "2:45", "150"), (group, "2:54", "\"Far plants\""))
  expect_run(
    each("check in", "expand in", "groups in"),
    text,
    refused("in:{place}: {except_advice(excluded)}"),
  )
}

test "an `except` that can't be meant for departments excludes accounts" with scenarios {
  text = """
    departments 100, 150, 199, HQ
    line Accounts = 140..160 in 100, 199 except (150)
    line Places = (6000..6999 in 100..199) not in 150
    line Between = 140..160 in HQ except 151..159
    line Unfiltered = 140..160 except 150
    """
  stdout = """
    Accounts
      +1 accounts 140..149 in 100, 199
      +1 accounts 151..160 in 100, 199
    Places
      +1 accounts 6000..6999 in 100, 199
    Between
      +1 accounts 140..150 in HQ
      +1 account 160 in HQ
    Unfiltered
      +1 accounts 140..149 in every department
      +1 accounts 151..160 in every department

    """
  expect_run("expand in", text, CommandResult { stdout })
}

test "an abbreviated range subtracts, and an `except` outside a filter's parentheses takes accounts"
    with scenarios {
  text = """
    departments 100, 150
    line Nil = Short - Short
    line Short = 4100 - 99
    line Unused = 1
    line Outer = (100..199 in 150) except 150
    """
  stdout = """
    Outer
      +1 accounts 100..149 in 150
      +1 accounts 151..199 in 150
    Short
      -1 account 99 in every department
      +1 account 4100 in every department
    Nil
      counts no account

    """
  expect_run("expand in Outer Short Nil", text, CommandResult { stdout })
}

test "a zero-width space can't make two lines that print alike" with scenarios {
  text = """
    line "Net income" = 4000..4899  # pasted\u{200B} text
    line "Net\u{200B} income" = 4000..4999
    check "Net\u{200B} income" = 4000..4999
    """
  expect_run(
    each("check in", "expand in", "groups in"),
    text,
    refused("in:2:10: remove the invisible character U+200B"),
  )
}

test "a file that isn't UTF-8 is refused" with scenarios {
  with_files(() => {
    write_file("in", concat(["check 1 = 1 # caf", [0xE9]]))
    expect run_command("check in") == refused("in: it isn't UTF-8 text")
  })
}

test "a mistake in the command exits with 2, and gives no verdict" with scenarios {
  with_files("check 1 = 1", () => {
    for arguments in ["", "check", "verify in", "check in in", "check in --chart", "check in -x"] {
      expect run_command(arguments) is CommandResult { exit_code: 2, stdout: "", .. }
    }
  })
}

test "a weight that overflows is refused, and doesn't wrap around to 0" with scenarios {
  var text = "line L0 = 1\n"
  for level in 1..=64 { text.add("line L{level} = L{level - 1} + L{level - 1}\n") }
  text.add("check L64 = 1 - 1")
  expect_run(
    each("check in", "expand in"),
    text,
    refused("in:64: a weight here doesn't fit in 64 bits"),
  )

  // This command works out no weights.
  expect_run("groups in", text, CommandResult {})
}

test "a reader that goes away ends the tool with 141" with scenarios {
  with_files("check 1 = 1", () => {
    process = start_command("check in")
    process.close_output()
    expect process.wait_for_exit(1m) == 141
  })
}

const example: [u8] = embed "../examples/income.txt"

test "the example has the three mistakes that it says it has" with scenarios {
  with_files(example.utf8_lossy(), () => {
    headings = run_command("check in").stdout.lines().filter(row => row.contains(": accounts "))
    expect headings == [
      "  Double counting: accounts 6150..6199 in Sales",
      "  Omission: accounts 6200..6299 in Plant",
      "  Omission: accounts 6800..6899 in every department",
    ]
  })
}

fn expect_as_modeled(sample: Sample) {
  with_files(sample.text, () => {
    var arguments = "check in"
    if sample.chart is some(accounts) {
      write_file("chart", "account,name\n" + accounts.map(n => "{n},A{n}\n").join(""))
      arguments.add(" --chart chart")
    }

    checked = run_command(arguments)
    expect checked.stdout == model_report.checked(sample).join("\n") + "\n"
    expect checked.exit_code == if model_report.all_checks_hold(sample) { 0 } else { 1 }
    expect checked.stderr == ""

    stdout = model_report.expanded(sample).join("\n") + "\n"
    expect run_command("expand in") == CommandResult { stdout }

    rows = model_report.grouped(sample).map(row => "{row}\n")
    expect run_command("groups in") == CommandResult { stdout: rows.join("") }
  })
}

test "the whole output and the exit code are what the model says" with scenarios {
  expect_as_modeled(Sample.new(each(0..300)))
}

test "they're what the model says where departments make runs" with scenarios {
  expect_as_modeled(Sample.new(each(0..100), with_runs: true))
}

// `stet test --for` only tries new statements if the seed is a parameter.
test "they're what the model says for any seed" (seed: u32) with scenarios {
  expect_as_modeled(Sample.new(seed, with_runs: each(false, true)))
}

// A change to the generator could otherwise empty the tests that use it, and they'd still pass.
test "the random statements reach every kind of result" {
  samples = List.filled_by(300, seed => Sample.new(seed))
  expect samples.count(sample => model_report.all_checks_hold(sample)) >= 20
  expect samples.count(sample => sample.declared_departments == 0) >= 20

  reports = samples.map(sample => model_report.checked(sample).join("\n"))
  wanted: List<Text> = [
    "1 equal, 2 not equal",
    "2 equal, 1 not equal",
    "Omission",
    "Double counting",
    "Opposite signs",
    "every department but",
    "kept out: the right side",
    "nearest below",
    "nearest above",
    "account 999999999999999999",
    ": \"P&L\" adds",
    "subtracts \"P&L\"",
    "only in \"R&D\"",
    "only in 009..",
    "only in \"P&L\"",
    "not in group",
    "not in the chart yet",
    "in the chart: 50 A50",
  ]
  expect wanted.filter(words => reports.count(text => text.contains(words)) < 5) == []

  for lead in ["account 0 in", "every department but"] {
    shortened = List.filled_by(samples.size, at => {
      samples[at].groups.any(group => reports[at].contains("{lead} {group.name}"))
    })

    expect shortened.count(is_shortened => is_shortened) >= 5
  }
}

test "the random statements with runs reach whole ones and broken ones" {
  reports = List.filled_by(100, seed => {
    model_report.checked(Sample.new(seed, with_runs: true)).join("\n")
  })

  wanted: List<Text> = ["20..80", "20..50, 60..80", "030..50", "40..", "20, 030, "]
  expect wanted.filter(words => reports.count(text => text.contains(words)) < 3) == []
}
