// The `kept out` rows of an omission.
import random
import server/scenarios { CommandResult, run_command }
import ./command { expect_run, with_files }

test "an omission shows the filter, the exclusion or the subtraction that caused it"
    with scenarios {
  text = """
    departments A, B
    line Total = 10..19 except 11 - (15) + 20..29 in A
    check 10..29 = Total
    """
  stdout = """
    in:3: NOT EQUAL: 10..29 and Total

      Omission: account 11 in every department
        10..29 has weight +1
          in:3: the left side adds 10..29
        Total has weight 0
          in:2: kept out: Total takes 10..19 except 11

      Omission: account 15 in every department
        10..29 has weight +1
          in:3: the left side adds 10..29
        Total has weight 0
          in:2: Total adds 10..19
          in:2: Total subtracts 15

      Omission: accounts 20..29 in B
        10..29 has weight +1
          in:3: the left side adds 10..29
        Total has weight 0
          in:2: kept out: Total takes 20..29 only in A
          in:2: nearest below: Total adds 10..19

    1 check: 0 equal, 1 not equal

    """
  expect_run("check in", text, CommandResult { exit_code: 1, stdout })
}

test "`kept out` rows are in the file's order, though a subtotal is defined after its use"
    with scenarios {
  text = """
    departments Sales, Plant
    line Costs = 6000..6999 except 6500
      + Events
    line Events = 6500 in Sales except 6400..6599
    check Costs = 6000..6999
    """
  stdout = """
    in:5: NOT EQUAL: Costs and 6000..6999

      Omission: account 6500 in every department
        Costs has weight 0
          in:2: kept out: Costs takes 6000..6999 except 6500
          in:4: kept out: Events takes 6500 only in Sales
          in:4: kept out: Events takes 6500 except 6400..6599
        6000..6999 has weight +1
          in:5: the right side adds 6000..6999

    1 check: 0 equal, 1 not equal

    """
  expect_run("check in", text, CommandResult { exit_code: 1, stdout })
}

test "`kept out` rows of one line of the file go from left to right" with scenarios {
  text = "check B + 5 except 3..5 = 5  line B = A + 5 except 5  line A = 5 except 4..5"
  stdout = """
    in:1: NOT EQUAL: the left side and 5

      Omission: account 5
        the left side has weight 0
          in:1: kept out: the left side takes 5 except 3..5
          in:1: kept out: B takes 5 except 5
          in:1: kept out: A takes 5 except 4..5
        5 has weight +1
          in:1: the right side adds 5

    1 check: 0 equal, 1 not equal

    """
  expect_run("check in", text, CommandResult { exit_code: 1, stdout })
}

test "a `kept out` row gives a list's groups and ranges as they're written" with scenarios {
  text = """
    departments 010, 020, 100, 110, HR, IT
    group Plants = 100..199
    group "Head office" = IT, HR
    line Direct = 6000..6999 in Plants, 001 .. 099
    line Admin = 6000..6799 in "Head office"
    line Costs = Direct + Admin
    check Costs = 6000..6999
    """
  stdout = """
    in:7: NOT EQUAL: Costs and 6000..6999

      Omission: accounts 6800..6999 in "Head office"
        in the chart: 6800 Rent
        Costs has weight 0
          in:4: kept out: Direct takes 6000..6999 only in Plants, 001..099
          in:5: nearest below: Admin adds 6000..6799
        6000..6999 has weight +1
          in:7: the right side adds 6000..6999

    1 check: 0 equal, 1 not equal

    """
  accounts = "account,name\n6000,Salaries\n6800,Rent\n"
  expect_run("check in --chart chart", text, CommandResult { exit_code: 1, stdout }, accounts)
}

// Each department has a term of its own, and the first one's has an exclusion.
fn costs_by_department(departments: [Str]) -> Text {
  terms = departments[1..].map(name => "  + 6000..6999 in {name}\n").join("")
  """
    departments {departments.join(", ")}
    line Costs = 6000..6999 in {departments[0]} except 6500
    {terms}check Costs = 6000..6999
    """
}

test "eleven filters' `kept out` rows become one, after the exclusion's" with scenarios {
  stdout = """
    in:14: NOT EQUAL: Costs and 6000..6999

      Omission: account 6500 in A
        Costs has weight 0
          in:2: kept out: Costs takes 6000..6999 except 6500
          kept out: by 11 department filters
        6000..6999 has weight +1
          in:14: the right side adds 6000..6999

    1 check: 0 equal, 1 not equal

    """
  text = costs_by_department("A B C D E F G H I J K L".words().list())
  expect_run("check in", text, CommandResult { exit_code: 1, stdout })
}

test "ten filters keep their `kept out` rows" with scenarios {
  stdout = """
    in:13: NOT EQUAL: Costs and 6000..6999

      Omission: account 6500 in A
        Costs has weight 0
          in:2: kept out: Costs takes 6000..6999 except 6500
          in:3: kept out: Costs takes 6000..6999 only in B
          in:4: kept out: Costs takes 6000..6999 only in C
          in:5: kept out: Costs takes 6000..6999 only in D
          in:6: kept out: Costs takes 6000..6999 only in E
          in:7: kept out: Costs takes 6000..6999 only in F
          in:8: kept out: Costs takes 6000..6999 only in G
          in:9: kept out: Costs takes 6000..6999 only in H
          in:10: kept out: Costs takes 6000..6999 only in I
          in:11: kept out: Costs takes 6000..6999 only in J
          in:12: kept out: Costs takes 6000..6999 only in K
        6000..6999 has weight +1
          in:13: the right side adds 6000..6999

    1 check: 0 equal, 1 not equal

    """
  text = costs_by_department("A B C D E F G H I J K".words().list())
  expect_run("check in", text, CommandResult { exit_code: 1, stdout })
}

test "any mix of `kept out` rows keeps every exclusion, and at most ten filters" (seed: u32)
    with scenarios {
  var rng = random.new(seed)

  // Each term has one row for keeping account 5 out of A, which ends like this. None serves A.
  var terms = List<(Str, Str)>()
  filters: List<(Str, Str)> = [("5 in B", "5 only in B"), ("5 not in A", "5 not in A")]
  filter_count = rng.below(22)
  for _ in 0..filter_count { terms.push(filters[rng.below(2)]) }
  for _ in 0..rng.below(14) { terms.push(("(5 except 5) in B", "5 except 5")) }
  rng.shuffle(edit terms)

  var text = "departments A, B  line T = 4", rows = ""
  for at, (term, ending) in terms {
    text.add("\n+ {term}")
    if filter_count <= 10 or term.contains("except") {
      rows.add("      in:{at + 2}: kept out: T takes {ending}\n")
    }
  }

  if filter_count > 10 {
    rows.add("      kept out: by {filter_count} department filters\n")
  }

  text.add(each("\ncheck T = T + 5 in A", "\ncheck T + 5 in A = T"))
  with_files(text, () => {
    expect run_command("check in").stdout
      .contains("    T has weight 0\n{rows}      in:1: nearest below: T adds 4\n")
  })
}
