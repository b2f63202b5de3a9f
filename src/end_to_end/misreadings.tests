// What a reader could misread is refused, and what's merely like it is accepted: a dash for a
// range, a department after `except`, and an invisible character.
import server/scenarios { CommandResult }
import ../helpers { dash_advice }
import ./command { expect_run, refused }

test "a range that's written with a dash is refused, and isn't taken as a subtraction"
    with scenarios {
  overlap = """
    line Revenue = 4000 - 4999
    line Other = 4500..4599
    check Revenue except Other = Revenue
    """
  (text, place) = each(
    (overlap, "1:21"),
    ("departments 100, 150, 199\nline Plant = 5000..5999 in 100 -199\n", "2:32"),
    ("line Sales = 4000..4999 except 4100- 4199\n", "1:36"),
  )
  expect_run(each("check in", "expand in"), text, refused("in:{place}: {dash_advice}"))
}

test "a dash that can't be meant as a range subtracts" with scenarios {
  text = """
    line A = 4000 - (4010)
    line B = 4000..4099 - 4150
    line C = 4000 - 4010..4019
    line D = 1..9 + 5 - 5
    line E = 4000
      - 4010
    line F = 4010 - 4000
    """
  stdout = """
    A
      +1 account 4000
      -1 account 4010
    B
      +1 accounts 4000..4099
      -1 account 4150
    C
      +1 account 4000
      -1 accounts 4010..4019
    D
      +1 accounts 1..9
    E
      +1 account 4000
      -1 account 4010
    F
      -1 account 4000
      +1 account 4010

    """
  expect_run("expand in", text, CommandResult { stdout })
}

fn except_advice(excluded: Str) -> Text {
  "{excluded} could mean departments here: use parentheses, as in `except ({excluded})`, to "
    + "exclude accounts, or write `(A in X) not in Y` to leave out departments"
}

test "a department after a filter's `except` is refused, and isn't taken for an account or a line"
    with scenarios {
  number = """
    departments 100, 150, 199
    line Plants = 6000..6999 in 100..199 except 150
    check Plants = 6000..6999
    """
  group = """
    line "Far plants" = 7000..7999
    line Costs = 6000..6999 not in HQ except 6500 except "Far plants"
    departments A, B, C, HQ
    group "Far plants" = B, C
    """
  (text, place, excluded) = each((number, "2:45", "150"), (group, "2:54", "\"Far plants\""))
  expect_run(
    each("check in", "expand in", "groups in"),
    text,
    refused("in:{place}: {except_advice(excluded)}"),
  )
}

test "an `except` that can't be meant for departments excludes accounts" with scenarios {
  text = """
    departments 100, 150, 199, HQ
    line Accounts = 140..160 in 100, 199 except (150)
    line Places = (6000..6999 in 100..199) not in 150
    line Between = 140..160 in HQ except 151..159
    line Unfiltered = 140..160 except 150
    """
  stdout = """
    Accounts
      +1 accounts 140..149 in 100, 199
      +1 accounts 151..160 in 100, 199
    Places
      +1 accounts 6000..6999 in 100, 199
    Between
      +1 accounts 140..150 in HQ
      +1 account 160 in HQ
    Unfiltered
      +1 accounts 140..149 in every department
      +1 accounts 151..160 in every department

    """
  expect_run("expand in", text, CommandResult { stdout })
}

test "an abbreviated range subtracts, and an `except` outside a filter's parentheses takes accounts"
    with scenarios {
  text = """
    departments 100, 150
    line Nil = Short - Short
    line Short = 4100 - 99
    line Unused = 1
    line Outer = (100..199 in 150) except 150
    """
  stdout = """
    Outer
      +1 accounts 100..149 in 150
      +1 accounts 151..199 in 150
    Short
      -1 account 99 in every department
      +1 account 4100 in every department
    Nil
      counts no account

    """
  expect_run("expand in Outer Short Nil", text, CommandResult { stdout })
}

test "a zero-width space can't make two lines that print alike" with scenarios {
  text = """
    line "Net income" = 4000..4899  # pasted\u{200B} text
    line "Net\u{200B} income" = 4000..4999
    check "Net\u{200B} income" = 4000..4999
    """
  expect_run(
    each("check in", "expand in", "groups in"),
    text,
    refused("in:2:10: remove the invisible character U+200B"),
  )
}
