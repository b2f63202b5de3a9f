// The verdicts, differences and terms that `check` prints, and the weights that `expand` does.
import server/scenarios { CommandResult }
import ./command { expect_run }

test "an account that's added twice and subtracted once counts once" with scenarios {
  expect_run(
    "check in",
    "\u{FEFF}line Total = 1..9 + 5 - 5\r\ncheck Total = 1..9\r\n",
    CommandResult { stdout: "in:2: equal: Total and 1..9\n1 check: 1 equal, 0 not equal\n" },
  )
}

test "each kind of difference is named, with its accounts and departments" with scenarios {
  text = """
    departments A, B, C, D, "Head office"
    line Total = 10..19 + 21..29
      + 25..26 not in "Head office"
      - 30 in A, C + 30 not in A, C
    check Total = 10..30
    check 1 + 2 = 2 + 1
    """
  stdout = """
    in:5: NOT EQUAL: Total and 10..30

      Omission: account 20 in every department
        Total has weight 0
          in:2: nearest below: Total adds 10..19
          in:2: nearest above: Total adds 21..29
        10..30 has weight +1
          in:5: the right side adds 10..30

      Double counting: accounts 25..26 in every department but "Head office"
        Total has weight +2
          in:2: Total adds 21..29
          in:3: Total adds 25..26
        10..30 has weight +1
          in:5: the right side adds 10..30

      Opposite signs: account 30 in A, C
        Total has weight -1
          in:4: Total subtracts 30
        10..30 has weight +1
          in:5: the right side adds 10..30

    in:6: equal: the left side and the right side
    2 checks: 1 equal, 1 not equal

    """
  expect_run("check in", text, CommandResult { exit_code: 1, stdout })
}

test "a subtotal that's subtracted twice has a row for each use, and its own terms once"
    with scenarios {
  text = """
    departments North, South, East, West, HQ
    line Revenue = 4000..4999
    line Returns = 4900..4999 not in HQ
    line Net = Revenue - Returns - Returns
    check Net = 4000..4999
    check Net + Returns = Revenue - Returns
    """
  stdout = """
    in:5: NOT EQUAL: Net and 4000..4999

      Opposite signs: accounts 4900..4999 in every department but HQ
        Net has weight -1
          in:4: Net adds Revenue
          in:2: Revenue adds 4000..4999
          in:4: Net subtracts Returns
          in:3: Returns adds 4900..4999
          in:4: Net subtracts Returns
        4000..4999 has weight +1
          in:5: the right side adds 4000..4999

    in:6: equal: the left side and the right side
    2 checks: 1 equal, 1 not equal

    """
  expect_run("check in", text, CommandResult { exit_code: 1, stdout })
}

test "a formula is named as it has to be written, with its quotes" with scenarios {
  text = """
    line "Cost of sales" = 5000..5999
    line "Gross profit" = 4000..4999 - "Cost of sales"
    check "Gross profit" = 4000..4999 - 5000..5899
    """
  stdout = """
    in:3: NOT EQUAL: "Gross profit" and the right side

      Omission: accounts 5900..5999
        "Gross profit" has weight -1
          in:2: "Gross profit" subtracts "Cost of sales"
          in:1: "Cost of sales" adds 5000..5999
        the right side has weight 0
          in:3: nearest below: the right side subtracts 5000..5899

    1 check: 0 equal, 1 not equal

    """
  expect_run("check in", text, CommandResult { exit_code: 1, stdout })
}

test "expand shows the weights of all lines, or of those named" with scenarios {
  text = """
    departments Sales, Admin
    line "Net income" = 4000..4999 - Costs
    line Costs = 6000..6999 + 6500 in Admin
    line Nil = Costs - Costs
    """
  net_income = """
    "Net income"
      +1 accounts 4000..4999 in every department
      -1 accounts 6000..6499 in Admin
      -1 accounts 6000..6999 in Sales
      -2 account 6500 in Admin
      -1 accounts 6501..6999 in Admin

    """
  costs = """
    Costs
      +1 accounts 6000..6499 in Admin
      +1 accounts 6000..6999 in Sales
      +2 account 6500 in Admin
      +1 accounts 6501..6999 in Admin

    """
  nil = "Nil\n  counts no account\n"
  (arguments, stdout) =
    each(("expand in", "{net_income}{costs}{nil}"), ("expand in Nil Costs", "{nil}{costs}"))
  expect_run(arguments, text, CommandResult { stdout })
}
