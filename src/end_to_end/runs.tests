// How a run of numbered departments is printed as a range.
import random
import server/scenarios { CommandResult, write_file }
import ../model_report
import ./command { expect_run, printed_list, with_files }

test "a run of three or more numbered departments is printed as a range" with scenarios {
  text = """
    departments 100, 110, 120, 130, 200, 210, 220, 230, HQ, IT
    line Range = 1 in 100..199
    line Pair = 2 in 100, 110
    line Mixed = 3 in HQ, 110..210
    line Two = 4 in 220, 210, 200, 120, 110, 100
    line Apart = 5 in 100, 120, 200
    line All = 6
    """
  stdout = """
    Range
      +1 account 1 in 100..130
    Pair
      +1 account 2 in 100, 110
    Mixed
      +1 account 3 in 110..210, HQ
    Two
      +1 account 4 in 100..120, 200..220
    Apart
      +1 account 5 in 100, 120, 200
    All
      +1 account 6 in every department

    """
  expect_run("expand in", text, CommandResult { stdout })
}

test "a difference's run is a range, but a `kept out` row's is as it's written" with scenarios {
  text = """
    departments 100, 110, 120, 200, 210, 220, HQ
    line Plants = 6000..6999 in 100, 110, 120
    line Stores = 6000..6799 in 200, 210, 220
    line Admin = 6000..6999 in HQ
    line Costs = Plants + Stores + Admin
    check Costs = 6000..6999
    """
  stdout = """
    in:6: NOT EQUAL: Costs and 6000..6999

      Omission: accounts 6800..6999 in 200..220
        Costs has weight 0
          in:2: kept out: Plants takes 6000..6999 only in 100, 110, 120
          in:4: kept out: Admin takes 6000..6999 only in HQ
          in:3: nearest below: Stores adds 6000..6799
        6000..6999 has weight +1
          in:6: the right side adds 6000..6999

    1 check: 0 equal, 1 not equal

    """
  expect_run("check in", text, CommandResult { exit_code: 1, stdout })
}

test "groups shorten a list before its runs do" with scenarios {
  text = """
    departments 100, 110, 120, 200, 210, 220, 230, 300, 310, 320, HQ, IT
    group Plants = 100..199
    group Outlets = 300, 310
    line Whole = 1 in 100..220
    line Part = 2 in 110..210
    line After = 3 in 210..320
    """
  stdout = """
    Whole
      +1 account 1 in Plants, 200..220
    Part
      +1 account 2 in 110..210
    After
      +1 account 3 in 210..230, Outlets, 320

    """
  expect_run("expand in", text, CommandResult { stdout })
}

test "`every department but` is chosen before runs are shortened" with scenarios {
  text = """
    departments 1, 2, 3, 4, 5, 6, 7, 8, 9, 10, 11, 12, 13
    line One = 100 not in 7
    line Three = 200 not in 8, 9, 10
    line Four = 300 not in 4..7
    """
  stdout = """
    One
      +1 account 100 in every department but 7
    Three
      +1 account 200 in every department but 8..10
    Four
      +1 account 300 in 1..3, 8..13

    """
  expect_run("expand in", text, CommandResult { stdout })
}

test "a run's numbers rise, with no other name among them, and its ends keep their zeros"
    with scenarios {
  text = """
    departments 008, 009
    departments "010", HQ, 20, 30, 9a, 40, 70, 60, 50, IT, HR
    line Zeros = 1 in 8..10
    line Named = 2 in 010, HQ, 20, 30, 9a, 40
    line Falling = 3 in 50..70
    """
  stdout = """
    Zeros
      +1 account 1 in 008..010
    Named
      +1 account 2 in 010, HQ, 20, 30, 9a, 40
    Falling
      +1 account 3 in 70, 60, 50

    """
  expect_run("expand in", text, CommandResult { stdout })
}

test "groups spells out a run" with scenarios {
  text = """
    departments 100, 110, 120, 200, 210, 220
    group Plants = 100..199
    """
  stdout = """
    Plants: 100, 110, 120
    in no group: 200, 210, 220

    """
  expect_run("groups in", text, CommandResult { stdout })
}

test "a run stops short of any other department that its range would take" with scenarios {
  (declared, listed, printed) = each(
    ("100, 110, 120, 105", "100, 110, 120", "100, 110, 120"),
    ("100, 110, 120, 105", "100..120", "100, 110, 120, 105"),
    ("15, 10, 20, 30, 40", "10, 20..40", "10, 20..40"),
    ("10, 20, 30, 40, 50, 60, 35", "10..30, 40..60", "10..30, 40..60"),
    ("10, 20, 30, 25  group G = 25, HQ", "10..30, HQ", "10, 20, 30, G"),
    ("10, 11, 12, 010", "10, 11, 12", "10, 11, 12"),
    ("012, 10, 11, 12", "10, 11, 12", "10, 11, 12"),
    ("7, 8, 9, 010, 10, 11, 12, 13", "7..13", "7..9, 010, 10, 11..13"),
    ("1, 2, 3, 4, 5, 6, 10, 20, 30, 15", "1..6, 15, HQ, IT, HR", "every department but 10, 20, 30"),
  )
  expect_run(
    "expand in",
    "departments {declared}  departments HQ, IT, HR  line L = 1 in {listed}",
    CommandResult { stdout: "L\n  +1 account 1 in {printed}\n" },
  )
}

test "a department that's declared later splits a run, and parts of two are spelled out"
    with scenarios {
  text = """
    departments 10, 20, 30, 40, 50, 60, 35, HQ, IT, HR
    line Split = 1 in 10..30, 40..60
    line Short = 2 in 20, 30, 40, 50
    """
  stdout = """
    Split
      +1 account 1 in 10..30, 40..60
    Short
      +1 account 2 in 20, 30, 40, 50

    """
  expect_run("expand in", text, CommandResult { stdout })
}

test "a run's numbers may be too long for an Int" with scenarios {
  (low, high) = ("9".repeat(30), "1" + "0".repeat(30))
  expect_run(
    "expand in",
    "departments 0, {low}, {high}, HQ, IT  line L = 1 not in HQ, IT",
    CommandResult { stdout: "L\n  +1 account 1 in 0..{high}\n" },
  )
}

// Rising numbers, and then a few names in any place, some of which have another's value.
fn unruly_departments(edit rng: random.Rng) -> List<Text> {
  var declared: List<Text> = List.filled_by(3 + rng.below(20), n => "{2 * n}")
  for _ in 0..rng.below(4) {
    number = rng.below(2 * declared.size)
    name = ["{number}", "0{number}", "D{number}"][rng.below(3)]
    if not declared.has(name) { declared.insert(rng.below(declared.size + 1), name) }
  }

  declared
}

test "a list's ranges take just its departments, once each, however they're numbered" (seed: u32)
    with scenarios {
  var rng = random.new(seed)
  declared = unruly_departments(edit rng) + ["Always", "Never"]

  // The first two lists are long, so the ones that they leave out are often printed instead.
  first_skipped = rng.below(declared.size)
  lists = [
    declared.filter(_ => rng.below(8) > 0),
    declared.filter(name => not declared[first_skipped..].first_items(4).has(name)),
    declared.filter(_ => rng.below(3) > 0),
  ]
  with_files(() => {
    for listed in lists {
      inside = declared.filter(name => name == "Always" or (name != "Never" and listed.has(name)))
      write_file("in", "departments {declared.join(", ")}  line L = 1 in {inside.join(", ")}")
      printed = printed_list()
      expected = declared.filter(name => inside.has(name) != printed.is_every_department_but)

      // This needs no model of runs, so it would catch a mistake that the model shares.
      var meant = List<Text>()
      for name in printed.names {
        if name.cut_text("..") is (first, some(last)) {
          meant.append(model_report.taken_by(first, last, declared))
        } else {
          meant.push(name)
        }
      }

      expect meant == expected
      expect printed.names.join(", ") == model_report.with_ranges(expected, declared)
    }
  })
}
