import random

fn refusal(text: Str) -> Text {
  _ = read(text) catch e { return "{e.line_number}: {e.message}" }
  "accepted"
}

test "a spreadsheet's export is read in any order of rows and columns" {
  chart = read("\u{FEFF}Name;Type; Account\r\nRent;E;30\r\n\"Fees; other\";E;0020\r\nCash;A;10\r\n")
  expect chart.within(Range { first: 20, last: 30 }).map(entry => entry.name)
    == ["Fees; other", "Rent"]
  expect chart.within(Range { first: 11, last: 19 }).is_empty()
}

test "a chart's unused columns may share a heading, or have separators in theirs" {
  expect refusal(
    each(
      "account,name,Note,note\n10,Cash,,\n",
      "account;name;Type, class, group, owner\n10;Cash, petty;A\n",
    )
  ) == "accepted"
}

const other_cells: List<Text> = [
  "", " ", "Note", "note", "7", "a,b,c,d,e,f", "a;b;c;d;e;f", "a|b|c|d|e|f", "\"a\"\nb",
]

test "a chart's entries don't depend on its separator or on its other columns" (seed: u64) {
  var rng = random.new(seed)
  var columns: List<List<Text>> = [["account", "20", "10"], ["name", "Fees; other", "Cash, petty"]]
  for _ in 0..rng.below(4) {
    columns.push(List.filled_by(3, _ => other_cells[rng.below(other_cells.size)]))
  }

  rng.shuffle(edit columns)
  var writer = csv.Writer.for_programs(each(',', ';', '\t', '|'))
  for row in 0..3 { writer.write_row(columns.map(column => column[row])) }
  expect read(writer.take_text()).entries
    == [Entry { account: 10, name: "Cash, petty" }, Entry { account: 20, name: "Fees; other" }]
}

const blank_cells: List<Text> = ["", "", " ", "\t ", "\u{A0}", "\"\"", "\" \n\""]

test "empty rows change no entry, and count in a later mistake's line number" (seed: u64) {
  var rng = random.new(seed)
  separator = each(",", ";", "\t", "|")
  ending = each("\n", "\r\n")
  var text = ""
  for row in ["account,name,type", "20,Fees,", "10,,", "30,Rent,E"] {
    text.add(row.replace(",", separator) + ending)
    for _ in 0..rng.below(4) {
      cells = List.filled_by(1 + rng.below(5), _ => blank_cells[rng.below(blank_cells.size)])
      text.add(cells.join(separator) + ending)
    }
  }

  expect read(text).entries == [
    Entry { account: 10, name: "" },
    Entry { account: 20, name: "Fees" },
    Entry { account: 30, name: "Rent" },
  ]
  expect refusal("{text}10{separator}{separator}")
    == "{text.count("\n") + 1}: account 10 is listed twice"
}

test "a row isn't empty if any cell has something in it, and the header has to come first" {
  expect refusal("account;name\n5;Cash\n;\n;Assets\n") == "4: {syntax.expected_account}"
  expect refusal("account,name,type\n,,Asset\n") == "2: {syntax.expected_account}"
  expect refusal("account,name\n{each("10", ",,x", ";;")}\n")
    == "2: a row has a different number of cells than the header"
  expect refusal(",\naccount,name\n") == "1: expected the columns `account` and `name`"
}

test "a mistake is reported with its line" {
  expect refusal("") == "1: expected the columns `account` and `name`"
  expect refusal("10,Cash\n") == "1: expected the columns `account` and `name`"
  expect refusal("account,name\n10-1,Cash\n") == "2: {syntax.expected_account}"
  expect refusal("account,name\n10,Cash\n010,Bank\n") == "3: account 10 is listed twice"
  expect refusal("account,name\n10,\"Cash\n") == "2: a quote isn't closed"
  expect refusal("account,name,Account\n10,Cash,11\n") == "1: two columns have the same name"
  expect refusal("name,account,name\nCash,10,Bank\n") == "1: two columns have the same name"

  uneven = "2: a row has a different number of cells than the header"
  expect refusal("account,name\n10\n") == uneven
  expect refusal("account,name\n10,Cash, petty\n") == uneven
}
