// The accounts that exist today, read from a CSV file. They only put names to a difference, and
// have no say in whether there is one.
import csv
import ./coverage { Account, Range }
import ./syntax

pub data Entry { account: Account, name: Text }

pub type Chart { entries: List<Entry> }
  claim every j in 0..@entries.size {
    every i in 0..j { @entries[i].account <= @entries[j].account }
  }

pub data Mistake { line_number: Int, message: Text }

pub fn read(text: Str) -> Chart {
  var entries = read_entries(text) catch csv.ParseError(e) {
    fail Mistake { line_number: e.line, message: "{e.kind.message()}" }
  }

  entries.sort_by(entry => entry.account)
  Chart { entries }
}

const separators: List<csv.Separator> = [',', ';', '\t', '|']

// How many columns there are, and the positions of the two that are used.
data Columns { count: Size, account: Size, name: Size }

// Returns none unless it has both columns. Other columns may share a heading.
fn read_header(edit rows: csv.Reader) -> Columns? {
  if not rows.next() { return none }

  headings = rows.row.map(cell => cell.trim().lower_ascii())
  columns = Columns {
    count: headings.size,
    account: try headings.find("account"),
    name: try headings.find("name"),
  }

  if headings.count(heading => heading is "account" | "name") > 2 {
    fail csv.ParseError { line: rows.line, kind: :duplicate_column }
  }

  columns
}

// A guess from the cells can be misled by other columns, so it's only for reporting a bad header.
fn find_separator(text: Str) -> csv.Separator {
  for separator in separators {
    var rows = csv.reader(text, separator)
    columns = read_header(edit rows) catch _ { continue }
    if columns is not none { return separator }
  }

  csv.guess_separator(text)
}

fn read_entries(text: Str) -> List<Entry> {
  var rows = csv.reader(text, find_separator(text))
  columns = read_header(edit rows) else fail Mistake {
    line_number: rows.line,
    message: "expected the columns `account` and `name`",
  }

  var entries = List<Entry>(), seen = Set<Account>()
  while rows.next() {
    if rows.row.all(cell => cell.is_blank()) { continue }
    if rows.row.size != columns.count {
      fail csv.ParseError { line: rows.line, kind: :wrong_cell_count }
    }

    account = syntax.read_account(rows.row[columns.account].trim())
      else fail Mistake { line_number: rows.line, message: syntax.expected_account }
    if not seen.add(account) {
      fail Mistake { line_number: rows.line, message: "account {account} is listed twice" }
    }

    entries.push(Entry { account, name: rows.row[columns.name].trim() })
  }

  entries
}

// Returns the accounts in a range, in order.
pub fn Chart.within(self, range: Range) -> [Entry] {
  claim every entry in result { range.has(entry.account) }
  claim every entry in @entries {
    if range.has(entry.account) { result.has(entry) }
  }

  start = @entries.partition_point(entry => entry.account < range.first)
  end = @entries.partition_point(entry => entry.account <= range.last)
  @entries[start..end]
}
