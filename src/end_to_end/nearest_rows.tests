// The `nearest below` and `nearest above` rows of an omission.
import server/scenarios { CommandResult }
import ./command { expect_run }

test "an omission names the line with the gap, though another department's has the accounts"
    with scenarios {
  text = """
    departments Sales, Plant
    line S = (6000..6799 + 6900..6999) in Sales
    line P = 6000..6999 in Plant
    check S + P = 6000..6999
    """
  stdout = """
    in:4: NOT EQUAL: the left side and 6000..6999

      Omission: accounts 6800..6899 in Sales
        the left side has weight 0
          in:3: kept out: P takes 6000..6999 only in Plant
          in:2: nearest below: S adds 6000..6799
          in:2: nearest above: S adds 6900..6999
        6000..6999 has weight +1
          in:4: the right side adds 6000..6999

    1 check: 0 equal, 1 not equal

    """
  expect_run("check in", text, CommandResult { exit_code: 1, stdout })
}

test "a range is only nearest for the departments that it serves" with scenarios {
  text = """
    departments Sales, Plant
    line Shared = 6000..6499
    line S = 6000..6299 in Sales
    line Costs = S + Shared in Plant + 6900..6999
    check Costs = 6000..6999
    """
  stdout = """
    in:5: NOT EQUAL: Costs and 6000..6999

      Omission: accounts 6300..6899 in Sales
        Costs has weight 0
          in:4: kept out: Costs takes Shared only in Plant
          in:3: nearest below: S adds 6000..6299
          in:4: nearest above: Costs adds 6900..6999
        6000..6999 has weight +1
          in:5: the right side adds 6000..6999

      Omission: accounts 6500..6899 in Plant
        Costs has weight 0
          in:2: nearest below: Shared adds 6000..6499
          in:4: nearest above: Costs adds 6900..6999
        6000..6999 has weight +1
          in:5: the right side adds 6000..6999

    1 check: 0 equal, 1 not equal

    """
  expect_run("check in", text, CommandResult { exit_code: 1, stdout })
}

test "a range that two filters stop between them is kept out by both, and is never nearest"
    with scenarios {
  text = """
    departments A, B, C
    line Low = 6000..6099
    line Costs = 5000..5999 + (Low in A) in B
      + 6200..6999 except 6200..6299
    check Costs = 5000..6999
    check Costs + 6200..6299 = 5000..6999
    """
  stdout = """
    in:5: NOT EQUAL: Costs and 5000..6999

      Omission: accounts 6000..6299 in every department
        Costs has weight 0
          in:3: kept out: Costs takes Low only in A
          in:3: kept out: Costs takes (...) only in B
          in:4: kept out: Costs takes 6200..6999 except 6200..6299
        5000..6999 has weight +1
          in:5: the right side adds 5000..6999

    in:6: NOT EQUAL: the left side and 5000..6999

      Omission: accounts 6000..6199 in every department
        the left side has weight 0
          in:3: kept out: Costs takes Low only in A
          in:3: kept out: Costs takes (...) only in B
          in:3: nearest below: Costs adds 5000..5999
          in:4: nearest above: Costs adds 6200..6999
        5000..6999 has weight +1
          in:6: the right side adds 5000..6999

    2 checks: 0 equal, 2 not equal

    """
  expect_run("check in", text, CommandResult { exit_code: 1, stdout })
}
