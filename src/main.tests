// These tests run the real main on a simulated machine.
import random
import server/scenarios { CommandResult, run_command, start_command, write_file }
import ./end_to_end/command { expect_run, printed_list, refused, with_files }
import ./helpers { dash_advice }
import ./model { Sample }
import ./model_report

test "expand names a region's departments by their groups" with scenarios {
  text = """
    departments 100, 110, 120, 200, 210, Online, HQ, IT
    line Production = 6000..6999 in Plants
    line Selling = 6000..6999 in "Sales channels"
    line Admin = 6000..6999 not in Operations
    line Freight = 5100 in Operations, Plants, 110
    line Rent = 6400 in HQ, 110..299
    line Plants = 5000 in 100..199 - 4000
    group Operations = Plants, "Sales channels"
    group Plants = 100..199
    group "Sales channels" = 200..299, Online
    """
  stdout = """
    Production
      +1 accounts 6000..6999 in Plants
    Selling
      +1 accounts 6000..6999 in "Sales channels"
    Admin
      +1 accounts 6000..6999 in HQ, IT
    Freight
      +1 account 5100 in Operations
    Rent
      +1 account 6400 in 110..210, HQ
    Plants
      -1 account 4000 in every department
      +1 account 5000 in Plants

    """
  expect_run("expand in", text, CommandResult { stdout })
}

test "overlapping groups count once in one list, and twice in two terms" with scenarios {
  text = """
    departments 100, 110, 200, 210, HQ
    group Plants = 100..199
    group East = 110, 200
    line Either = 6000 in Plants, East
    line Both = 6000 in Plants
      + 6000 in East
    check Either = 6000 not in 210, HQ
    check Both = Either
    """
  stdout = """
    in:7: equal: Either and the right side
    in:8: NOT EQUAL: Both and Either

      Double counting: account 6000 in 110
        Both has weight +2
          in:5: Both adds 6000
          in:6: Both adds 6000
        Either has weight +1
          in:4: Either adds 6000

    2 checks: 1 equal, 1 not equal

    """
  expect_run("check in", text, CommandResult { exit_code: 1, stdout })
}

test "a list is shortened by the largest groups first, and by the earlier of two that tie"
    with scenarios {
  text = """
    departments A, B, C, D, E, F, G, H, I
    group Pair = B, A
    group Twin = A, B
    group Trio = E, D, B
    group One = C
    group Tail = H, I
    line Tie = 1 in Twin, One
    line Largest = 2 in Pair, Trio, C
    line But = 3 not in Tail
    line Short = 4 not in F, G
    line All = 5 in Pair, Trio, One, Tail, F, G
    """
  stdout = """
    Tie
      +1 account 1 in Pair, C
    Largest
      +1 account 2 in A, Trio, C
    But
      +1 account 3 in every department but Tail
    Short
      +1 account 4 in A, Trio, C, Tail
    All
      +1 account 5 in every department

    """
  expect_run("expand in", text, CommandResult { stdout })
}

test "a run of three or more numbered departments is printed as a range" with scenarios {
  text = """
    departments 100, 110, 120, 130, 200, 210, 220, 230, HQ, IT
    line Range = 1 in 100..199
    line Pair = 2 in 100, 110
    line Mixed = 3 in HQ, 110..210
    line Two = 4 in 220, 210, 200, 120, 110, 100
    line Apart = 5 in 100, 120, 200
    line All = 6
    """
  stdout = """
    Range
      +1 account 1 in 100..130
    Pair
      +1 account 2 in 100, 110
    Mixed
      +1 account 3 in 110..210, HQ
    Two
      +1 account 4 in 100..120, 200..220
    Apart
      +1 account 5 in 100, 120, 200
    All
      +1 account 6 in every department

    """
  expect_run("expand in", text, CommandResult { stdout })
}

test "a difference's run is a range, but a `kept out` row's is as it's written" with scenarios {
  text = """
    departments 100, 110, 120, 200, 210, 220, HQ
    line Plants = 6000..6999 in 100, 110, 120
    line Stores = 6000..6799 in 200, 210, 220
    line Admin = 6000..6999 in HQ
    line Costs = Plants + Stores + Admin
    check Costs = 6000..6999
    """
  stdout = """
    in:6: NOT EQUAL: Costs and 6000..6999

      Omission: accounts 6800..6999 in 200..220
        Costs has weight 0
          in:2: kept out: Plants takes 6000..6999 only in 100, 110, 120
          in:4: kept out: Admin takes 6000..6999 only in HQ
          in:3: nearest below: Stores adds 6000..6799
        6000..6999 has weight +1
          in:6: the right side adds 6000..6999

    1 check: 0 equal, 1 not equal

    """
  expect_run("check in", text, CommandResult { exit_code: 1, stdout })
}

test "groups shorten a list before its runs do" with scenarios {
  text = """
    departments 100, 110, 120, 200, 210, 220, 230, 300, 310, 320, HQ, IT
    group Plants = 100..199
    group Outlets = 300, 310
    line Whole = 1 in 100..220
    line Part = 2 in 110..210
    line After = 3 in 210..320
    """
  stdout = """
    Whole
      +1 account 1 in Plants, 200..220
    Part
      +1 account 2 in 110..210
    After
      +1 account 3 in 210..230, Outlets, 320

    """
  expect_run("expand in", text, CommandResult { stdout })
}

test "`every department but` is chosen before runs are shortened" with scenarios {
  text = """
    departments 1, 2, 3, 4, 5, 6, 7, 8, 9, 10, 11, 12, 13
    line One = 100 not in 7
    line Three = 200 not in 8, 9, 10
    line Four = 300 not in 4..7
    """
  stdout = """
    One
      +1 account 100 in every department but 7
    Three
      +1 account 200 in every department but 8..10
    Four
      +1 account 300 in 1..3, 8..13

    """
  expect_run("expand in", text, CommandResult { stdout })
}

test "a run's numbers rise, with no other name among them, and its ends keep their zeros"
    with scenarios {
  text = """
    departments 008, 009
    departments "010", HQ, 20, 30, 9a, 40, 70, 60, 50, IT, HR
    line Zeros = 1 in 8..10
    line Named = 2 in 010, HQ, 20, 30, 9a, 40
    line Falling = 3 in 50..70
    """
  stdout = """
    Zeros
      +1 account 1 in 008..010
    Named
      +1 account 2 in 010, HQ, 20, 30, 9a, 40
    Falling
      +1 account 3 in 70, 60, 50

    """
  expect_run("expand in", text, CommandResult { stdout })
}

test "groups spells out a run" with scenarios {
  text = """
    departments 100, 110, 120, 200, 210, 220
    group Plants = 100..199
    """
  stdout = """
    Plants: 100, 110, 120
    in no group: 200, 210, 220

    """
  expect_run("groups in", text, CommandResult { stdout })
}

test "a run stops short of any other department that its range would take" with scenarios {
  (declared, listed, printed) = each(
    ("100, 110, 120, 105", "100, 110, 120", "100, 110, 120"),
    ("100, 110, 120, 105", "100..120", "100, 110, 120, 105"),
    ("15, 10, 20, 30, 40", "10, 20..40", "10, 20..40"),
    ("10, 20, 30, 40, 50, 60, 35", "10..30, 40..60", "10..30, 40..60"),
    ("10, 20, 30, 25  group G = 25, HQ", "10..30, HQ", "10, 20, 30, G"),
    ("10, 11, 12, 010", "10, 11, 12", "10, 11, 12"),
    ("012, 10, 11, 12", "10, 11, 12", "10, 11, 12"),
    ("7, 8, 9, 010, 10, 11, 12, 13", "7..13", "7..9, 010, 10, 11..13"),
    ("1, 2, 3, 4, 5, 6, 10, 20, 30, 15", "1..6, 15, HQ, IT, HR", "every department but 10, 20, 30"),
  )
  expect_run(
    "expand in",
    "departments {declared}  departments HQ, IT, HR  line L = 1 in {listed}",
    CommandResult { stdout: "L\n  +1 account 1 in {printed}\n" },
  )
}

test "a department that's declared later splits a run, and parts of two are spelled out"
    with scenarios {
  text = """
    departments 10, 20, 30, 40, 50, 60, 35, HQ, IT, HR
    line Split = 1 in 10..30, 40..60
    line Short = 2 in 20, 30, 40, 50
    """
  stdout = """
    Split
      +1 account 1 in 10..30, 40..60
    Short
      +1 account 2 in 20, 30, 40, 50

    """
  expect_run("expand in", text, CommandResult { stdout })
}

test "a run's numbers may be too long for an Int" with scenarios {
  (low, high) = ("9".repeat(30), "1" + "0".repeat(30))
  expect_run(
    "expand in",
    "departments 0, {low}, {high}, HQ, IT  line L = 1 not in HQ, IT",
    CommandResult { stdout: "L\n  +1 account 1 in 0..{high}\n" },
  )
}

test "groups lists each group's departments, and then those that are in none" with scenarios {
  text = """
    group "All sites" = group, Low, 10
    departments 15, 010, group, 100, 9a
    group Low = 5..15
    departments 10, "Any new", 5, 16
    """
  stdout = """
    "All sites": 15, 010, group, 10, 5
    Low: 15, 010, 10, 5
    in no group: 100, 9a, "Any new", 16

    """
  expect_run("groups in", text, CommandResult { stdout })
}

test "groups has no row that would be empty" with scenarios {
  (text, stdout) = each(
    ("", ""),
    ("check 1 = 2", ""),
    ("departments B, A", "in no group: B, A\n"),
    ("departments B, A  group G = A, B", "G: B, A\n"),
  )
  expect_run("groups in", text, CommandResult { stdout })
}

test "every command refuses a mistake in a group, a line or a check" with scenarios {
  (text, message) = each(
    (
      "departments 100, 110, HQ\ngroup Stores = HQ, 200..299\ncheck 1..9 = 1..9\n",
      "2:20: there's no department in this range",
    ),
    (
      "departments A, B\ngroup East = A, West\ngroup West = B, East\n",
      "2:7: East depends on itself: East > West > East",
    ),
    (
      "group Sales = East, West\ndepartments East, West, Sales\nline Revenue = 4000..4999 in Sales\n",
      "1:7: there's already a department named Sales",
    ),
    (
      "departments 100, 110, HQ\ngroup Plants = 100..199\nline Costs = 6000..6999 not in Plant\n",
      "3:32: there's no department or group named Plant",
    ),
    (
      "line Costs = 6000..6999 except Other\nline Other = 1 + (Total)\nline Total = Costs\n"
        + "check Total = Costs\n",
      "1:6: Costs depends on itself: Costs > Other > Total > Costs",
    ),
    ("line A = A", "1:6: A depends on itself: A > A"),
    ("check 1 = 1 in G", "1:16: there's no department named G"),
  )
  expect_run(each("check in", "expand in", "groups in"), text, refused("in:{message}"))
}

test "a file that can't be checked never passes" with scenarios {
  (arguments, text, message) = each(
    ("check other", "", "other: no such file or folder"),
    ("check in", "line A = 1", "in: there's no `check` in it"),
    (
      "check in",
      "line Costs = 6000..6999\n# check Costs = 6000..6999\n",
      "in: there's no `check` in it",
    ),
    ("check in", "check 1 = 1\nline A = B", "in:2:10: there's no line named B"),
    ("check in --chart in", "check 1 = 1", "in:1: expected the columns `account` and `name`"),
    ("expand in A B", "line A = 1", "in: there's no line named B"),
    ("expand in check", "line A = 1", "in: there's no line named \"check\""),
  )
  expect_run(arguments, text, refused(message))
}

test "a mistake in any term of a random statement is refused, with its place" with scenarios {
  sample = Sample.new(each(0..12))
  listable = if sample.groups.is_empty() { "department" } else { "department or group" }
  (mistake, column, message) = each(
    ("+ Unknown", 3, "there's no line named Unknown"),
    ("+ 1 except Unknown", 12, "there's no line named Unknown"),
    ("+ 1 not in Unknown", 12, "there's no {listable} named Unknown"),
    ("+ 2..1", 3, "this range ends before it starts"),
    ("+ 1-2", 4, dash_advice),
    ("+ 1 - 2", 5, dash_advice),
  )
  with_files(() => {
    rows = sample.text.lines()
    for at, row in rows {
      if not row.starts_with("+") and not row.starts_with("-") { continue }

      write_file("in", "{rows[..at].join("\n")}\n{mistake}\n{rows[at..].join("\n")}")
      expect run_command("check in") == refused("in:{at + 1}:{column}: {message}")
    }
  })
}

test "a range that's written with a dash is refused, and isn't taken as a subtraction"
    with scenarios {
  overlap = """
    line Revenue = 4000 - 4999
    line Other = 4500..4599
    check Revenue except Other = Revenue
    """
  (text, place) = each(
    (overlap, "1:21"),
    ("departments 100, 150, 199\nline Plant = 5000..5999 in 100 -199\n", "2:32"),
    ("line Sales = 4000..4999 except 4100- 4199\n", "1:36"),
  )
  expect_run(each("check in", "expand in"), text, refused("in:{place}: {dash_advice}"))
}

test "a dash that can't be meant as a range subtracts" with scenarios {
  text = """
    line A = 4000 - (4010)
    line B = 4000..4099 - 4150
    line C = 4000 - 4010..4019
    line D = 1..9 + 5 - 5
    line E = 4000
      - 4010
    line F = 4010 - 4000
    """
  stdout = """
    A
      +1 account 4000
      -1 account 4010
    B
      +1 accounts 4000..4099
      -1 account 4150
    C
      +1 account 4000
      -1 accounts 4010..4019
    D
      +1 accounts 1..9
    E
      +1 account 4000
      -1 account 4010
    F
      -1 account 4000
      +1 account 4010

    """
  expect_run("expand in", text, CommandResult { stdout })
}

fn except_advice(excluded: Str) -> Text {
  "{excluded} could mean departments here: use parentheses, as in `except ({excluded})`, to "
    + "exclude accounts, or write `(A in X) not in Y` to leave out departments"
}

test "a department after a filter's `except` is refused, and isn't taken for an account or a line"
    with scenarios {
  number = """
    departments 100, 150, 199
    line Plants = 6000..6999 in 100..199 except 150
    check Plants = 6000..6999
    """
  group = """
    line "Far plants" = 7000..7999
    line Costs = 6000..6999 not in HQ except 6500 except "Far plants"
    departments A, B, C, HQ
    group "Far plants" = B, C
    """
  (text, place, excluded) = each((number, "2:45", "150"), (group, "2:54", "\"Far plants\""))
  expect_run(
    each("check in", "expand in", "groups in"),
    text,
    refused("in:{place}: {except_advice(excluded)}"),
  )
}

test "an `except` that can't be meant for departments excludes accounts" with scenarios {
  text = """
    departments 100, 150, 199, HQ
    line Accounts = 140..160 in 100, 199 except (150)
    line Places = (6000..6999 in 100..199) not in 150
    line Between = 140..160 in HQ except 151..159
    line Unfiltered = 140..160 except 150
    """
  stdout = """
    Accounts
      +1 accounts 140..149 in 100, 199
      +1 accounts 151..160 in 100, 199
    Places
      +1 accounts 6000..6999 in 100, 199
    Between
      +1 accounts 140..150 in HQ
      +1 account 160 in HQ
    Unfiltered
      +1 accounts 140..149 in every department
      +1 accounts 151..160 in every department

    """
  expect_run("expand in", text, CommandResult { stdout })
}

test "an abbreviated range subtracts, and an `except` outside a filter's parentheses takes accounts"
    with scenarios {
  text = """
    departments 100, 150
    line Nil = Short - Short
    line Short = 4100 - 99
    line Unused = 1
    line Outer = (100..199 in 150) except 150
    """
  stdout = """
    Outer
      +1 accounts 100..149 in 150
      +1 accounts 151..199 in 150
    Short
      -1 account 99 in every department
      +1 account 4100 in every department
    Nil
      counts no account

    """
  expect_run("expand in Outer Short Nil", text, CommandResult { stdout })
}

test "a zero-width space can't make two lines that print alike" with scenarios {
  text = """
    line "Net income" = 4000..4899  # pasted\u{200B} text
    line "Net\u{200B} income" = 4000..4999
    check "Net\u{200B} income" = 4000..4999
    """
  expect_run(
    each("check in", "expand in", "groups in"),
    text,
    refused("in:2:10: remove the invisible character U+200B"),
  )
}

test "a file that isn't UTF-8 is refused" with scenarios {
  with_files(() => {
    write_file("in", concat(["check 1 = 1 # caf", [0xE9]]))
    expect run_command("check in") == refused("in: it isn't UTF-8 text")
  })
}

test "a mistake in the command exits with 2, and gives no verdict" with scenarios {
  with_files("check 1 = 1", () => {
    for arguments in ["", "check", "verify in", "check in in", "check in --chart", "check in -x"] {
      expect run_command(arguments) is CommandResult { exit_code: 2, stdout: "", .. }
    }
  })
}

test "a weight that overflows is refused, and doesn't wrap around to 0" with scenarios {
  var text = "line L0 = 1\n"
  for level in 1..=64 { text.add("line L{level} = L{level - 1} + L{level - 1}\n") }
  text.add("check L64 = 1 - 1")
  expect_run(
    each("check in", "expand in"),
    text,
    refused("in:64: a weight here doesn't fit in 64 bits"),
  )

  // This command works out no weights.
  expect_run("groups in", text, CommandResult {})
}

test "a reader that goes away ends the tool with 141" with scenarios {
  with_files("check 1 = 1", () => {
    process = start_command("check in")
    process.close_output()
    expect process.wait_for_exit(1m) == 141
  })
}

const example: [u8] = embed "../examples/income.txt"

test "the example has the three mistakes that it says it has" with scenarios {
  with_files(example.utf8_lossy(), () => {
    headings = run_command("check in").stdout.lines().filter(row => row.contains(": accounts "))
    expect headings == [
      "  Double counting: accounts 6150..6199 in Sales",
      "  Omission: accounts 6200..6299 in Plant",
      "  Omission: accounts 6800..6899 in every department",
    ]
  })
}

fn expect_as_modeled(sample: Sample) {
  with_files(sample.text, () => {
    var arguments = "check in"
    if sample.chart is some(accounts) {
      write_file("chart", "account,name\n" + accounts.map(n => "{n},A{n}\n").join(""))
      arguments.add(" --chart chart")
    }

    checked = run_command(arguments)
    expect checked.stdout == model_report.checked(sample).join("\n") + "\n"
    expect checked.exit_code == if model_report.all_checks_hold(sample) { 0 } else { 1 }
    expect checked.stderr == ""

    stdout = model_report.expanded(sample).join("\n") + "\n"
    expect run_command("expand in") == CommandResult { stdout }

    rows = model_report.grouped(sample).map(row => "{row}\n")
    expect run_command("groups in") == CommandResult { stdout: rows.join("") }
  })
}

test "the whole output and the exit code are what the model says" with scenarios {
  expect_as_modeled(Sample.new(each(0..300)))
}

test "they're what the model says where departments make runs" with scenarios {
  expect_as_modeled(Sample.new(each(0..100), with_runs: true))
}

// `stet test --for` only tries new statements if the seed is a parameter.
test "they're what the model says for any seed" (seed: u32) with scenarios {
  expect_as_modeled(Sample.new(seed, with_runs: each(false, true)))
}

// This needs no model of the shortening, so it would catch a mistake that the model shares.
test "a region's names stand for just its departments, once each, whatever the groups" (
  group_masks: List<u8>,
  region_mask: u8,
) with scenarios {
  var text = "departments {names_in(255).join(", ")}, Always, Never\n"
  var meanings = Map<Text, List<Text>>()
  for at, mask in group_masks {
    // Few groups would fit by chance, so each also comes cut to the region, and to the rest.
    for cut, kept in [255, region_mask, ~region_mask] {
      members = names_in(mask & kept)
      if not members.is_empty() { meanings["G{at}_{cut}"] = members }
    }
  }

  for name, members in meanings { text.add("group {name} = {members.join(", ")}\n") }
  inside = names_in(region_mask) + ["Always"]
  outside = names_in(~region_mask) + ["Never"]
  text.add("line L = 1 in {inside.join(", ")}")
  with_files(text, () => {
    printed = printed_list()
    var meant = List<Text>()
    for name in printed.names {
      if meanings.get(name) is some(members) { meant.extend(members) } else { meant.push(name) }
    }

    expect meant.sorted()
      == if printed.is_every_department_but { outside.sorted() } else { inside.sorted() }
  })
}

fn names_in(mask: u8) -> List<Text> {
  List.filled_by(8, bit => bit).filter(bit => ((mask >> bit) & 1) == 1).map(bit => "D{bit}")
}

// Rising numbers, and then a few names in any place, some of which have another's value.
fn unruly_departments(edit rng: random.Rng) -> List<Text> {
  var declared: List<Text> = List.filled_by(3 + rng.below(20), n => "{2 * n}")
  for _ in 0..rng.below(4) {
    number = rng.below(2 * declared.size)
    name = ["{number}", "0{number}", "D{number}"][rng.below(3)]
    if not declared.has(name) { declared.insert(rng.below(declared.size + 1), name) }
  }

  declared
}

test "a list's ranges take just its departments, once each, however they're numbered" (seed: u32)
    with scenarios {
  var rng = random.new(seed)
  declared = unruly_departments(edit rng) + ["Always", "Never"]

  // The first two lists are long, so the ones that they leave out are often printed instead.
  first_skipped = rng.below(declared.size)
  lists = [
    declared.filter(_ => rng.below(8) > 0),
    declared.filter(name => not declared[first_skipped..].first_items(4).has(name)),
    declared.filter(_ => rng.below(3) > 0),
  ]
  with_files(() => {
    for listed in lists {
      inside = declared.filter(name => name == "Always" or (name != "Never" and listed.has(name)))
      write_file("in", "departments {declared.join(", ")}  line L = 1 in {inside.join(", ")}")
      printed = printed_list()
      expected = declared.filter(name => inside.has(name) != printed.is_every_department_but)

      // This needs no model of runs, so it would catch a mistake that the model shares.
      var meant = List<Text>()
      for name in printed.names {
        if name.cut_text("..") is (first, some(last)) {
          meant.append(model_report.taken_by(first, last, declared))
        } else {
          meant.push(name)
        }
      }

      expect meant == expected
      expect printed.names.join(", ") == model_report.with_ranges(expected, declared)
    }
  })
}

// A change to the generator could otherwise empty the tests that use it, and they'd still pass.
test "the random statements reach every kind of result" {
  samples = List.filled_by(300, seed => Sample.new(seed))
  expect samples.count(sample => model_report.all_checks_hold(sample)) >= 20
  expect samples.count(sample => sample.declared_departments == 0) >= 20

  reports = samples.map(sample => model_report.checked(sample).join("\n"))
  wanted: List<Text> = [
    "1 equal, 2 not equal",
    "2 equal, 1 not equal",
    "Omission",
    "Double counting",
    "Opposite signs",
    "every department but",
    "kept out: the right side",
    "nearest below",
    "nearest above",
    "account 999999999999999999",
    ": \"P&L\" adds",
    "subtracts \"P&L\"",
    "only in \"R&D\"",
    "only in 009..",
    "only in \"P&L\"",
    "not in group",
    "not in the chart yet",
    "in the chart: 50 A50",
  ]
  expect wanted.filter(words => reports.count(text => text.contains(words)) < 5) == []

  for lead in ["account 0 in", "every department but"] {
    shortened = List.filled_by(samples.size, at => {
      samples[at].groups.any(group => reports[at].contains("{lead} {group.name}"))
    })

    expect shortened.count(is_shortened => is_shortened) >= 5
  }
}

test "the random statements with runs reach whole ones and broken ones" {
  reports = List.filled_by(100, seed => {
    model_report.checked(Sample.new(seed, with_runs: true)).join("\n")
  })

  wanted: List<Text> = ["20..80", "20..50, 60..80", "030..50", "40..", "20, 030, "]
  expect wanted.filter(words => reports.count(text => text.contains(words)) < 3) == []
}
