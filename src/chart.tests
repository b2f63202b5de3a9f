fn refusal(text: Str) -> Text {
  _ = read(text) catch e { return "{e.line_number}: {e.message}" }
  "accepted"
}

test "a spreadsheet's export is read in any order of rows and columns" {
  chart = read("\u{FEFF}Name;Type; Account\r\nRent;E;30\r\n\"Fees; other\";E;0020\r\nCash;A;10\r\n")
  expect chart.within(Range { first: 20, last: 30 }).map(entry => entry.name)
    == ["Fees; other", "Rent"]
  expect chart.within(Range { first: 11, last: 19 }).is_empty()
}

test "other columns may share a heading, or have separators in theirs" {
  expect refusal(
    each(
      "account,name,Note,note\n10,Cash,,\n",
      "account;name;Type, class, group, owner\n10;Cash, petty;A\n",
    )
  ) == "accepted"
}

test "a mistake is reported with its line" {
  expect refusal("") == "1: expected the columns `account` and `name`"
  expect refusal("10,Cash\n") == "1: expected the columns `account` and `name`"
  expect refusal("account,name\n10-1,Cash\n") == "2: {syntax.expected_account}"
  expect refusal("account,name\n10,Cash\n010,Bank\n") == "3: account 10 is listed twice"
  expect refusal("account,name\n10,\"Cash\n") == "2: a quote isn't closed"
}
