// The accounts that exist today, read from a CSV file. They only put names to a difference, and
// have no say in whether there is one.
import csv
import ./coverage { Account, Range }
import ./syntax

pub data Entry { account: Account, name: Text }

pub type Chart { entries: List<Entry> }
  claim every j in 0..@entries.size {
    every i in 0..j { @entries[i].account <= @entries[j].account }
  }

pub data Mistake { line_number: Int, message: Text }

pub fn read(text: Str) -> Chart {
  var entries = read_entries(text) catch csv.ParseError(e) {
    fail Mistake { line_number: e.line, message: "{e.kind.message()}" }
  }

  entries.sort_by(entry => entry.account)
  Chart { entries }
}

fn read_entries(text: Str) -> List<Entry> {
  var rows = csv.named_reader(text, csv.guess_separator(text))
  rows.rename_columns(name => name.trim().lower_ascii())
  (some(account_column), some(name_column)) = (rows.names.find("account"), rows.names.find("name"))
    else fail Mistake {
      line_number: rows.line,
      message: "expected the columns `account` and `name`",
    }

  var entries = List<Entry>(), seen = Set<Account>()
  while rows.next() {
    account = syntax.read_account(rows.row[account_column].trim())
      else fail Mistake { line_number: rows.line, message: syntax.expected_account }
    if not seen.add(account) {
      fail Mistake { line_number: rows.line, message: "account {account} is listed twice" }
    }

    entries.push(Entry { account, name: rows.row[name_column].trim() })
  }

  entries
}

// Returns the accounts in a range, in order.
pub fn Chart.within(self, range: Range) -> [Entry] {
  claim every entry in result { range.has(entry.account) }
  claim every entry in @entries {
    if range.has(entry.account) { result.has(entry) }
  }

  start = @entries.partition_point(entry => entry.account < range.first)
  end = @entries.partition_point(entry => entry.account <= range.last)
  @entries[start..end]
}
