// How `--chart` names a difference's accounts.
import server/scenarios { CommandResult }
import ./command { expect_run }

test "the chart names accounts, and an omission is reported even if the chart lacks it"
    with scenarios {
  stdout = """
    in:1: NOT EQUAL: 10..19 and 9..29

      Omission: account 9
        not in the chart yet
        10..19 has weight 0
          in:1: nearest above: the left side adds 10..19
        9..29 has weight +1
          in:1: the right side adds 9..29

      Omission: accounts 20..29
        in the chart: 20 Rent
        in the chart: 21 Fees and dues
        10..19 has weight 0
          in:1: nearest below: the left side adds 10..19
        9..29 has weight +1
          in:1: the right side adds 9..29

    1 check: 0 equal, 1 not equal

    """
  text = "check 10..19 = 9..29"
  accounts = "account,name\n10,Cash\n21,\"Fees\nand dues\"\n20,Rent\n"
  expect_run("check in --chart chart", text, CommandResult { exit_code: 1, stdout }, accounts)
}

test "a chart's empty rows are skipped, and all of a region's accounts are named" with scenarios {
  text = "line Costs = 6000..6799 + 6900..6999\ncheck Costs = 6000..6999\n"
  exported = """
    account,name,type
    ,,
    6800,Rent,Expense
    6801,Power,Expense
    6802,Water,Expense
    6803,Phones,Expense
    6804,Postage,Expense
    6805,Travel,Expense
     , ,
    ,
    6806,Meals,Expense
    6807,Training,Expense
    6808,Insurance,Expense
    6809,Repairs,Expense
    6810,Cleaning,Expense
    6811,Security,Expense
    ,,
    ,,,,

    """
  stdout = """
    in:2: NOT EQUAL: Costs and 6000..6999

      Omission: accounts 6800..6899
        in the chart: 6800 Rent
        in the chart: 6801 Power
        in the chart: 6802 Water
        in the chart: 6803 Phones
        in the chart: 6804 Postage
        in the chart: 6805 Travel
        in the chart: 6806 Meals
        in the chart: 6807 Training
        in the chart: 6808 Insurance
        in the chart: 6809 Repairs
        in the chart: 6810 Cleaning
        in the chart: 6811 Security
        Costs has weight 0
          in:1: nearest below: Costs adds 6000..6799
          in:1: nearest above: Costs adds 6900..6999
        6000..6999 has weight +1
          in:2: the right side adds 6000..6999

    1 check: 0 equal, 1 not equal

    """
  expect_run("check in --chart chart", text, CommandResult { exit_code: 1, stdout }, exported)
}

test "a spreadsheet's chart names a canceled account, and lacks those of a gap" with scenarios {
  text = """
    line Wages = 6100..6199
    line Staff = 6000..6199
    line Costs = Wages + Staff - Wages + 6300..6999 - 6500
    check 6000..6999 = Costs
    """
  stdout = """
    in:4: NOT EQUAL: 6000..6999 and Costs

      Omission: accounts 6200..6299
        not in the chart yet
        6000..6999 has weight +1
          in:4: the left side adds 6000..6999
        Costs has weight 0
          in:2: nearest below: Staff adds 6000..6199
          in:3: nearest above: Costs adds 6300..6999

      Omission: account 6500
        in the chart: 6500 Events, other
        6000..6999 has weight +1
          in:4: the left side adds 6000..6999
        Costs has weight 0
          in:3: Costs adds 6300..6999
          in:3: Costs subtracts 6500

    1 check: 0 equal, 1 not equal

    """
  exported = "\u{FEFF}Name;Type;Account\r\nEvents, other;Expense;06500\r\nWages;Expense;6100\r\n"
  expect_run("check in --chart chart", text, CommandResult { exit_code: 1, stdout }, exported)
}
