// Words the results for people.
import ./comparison { Difference }
import ./formulas { Department }
import ./statement { Check, Line, Statement }
import ./syntax { spelled }

// `file_name` goes before each line number.
pub data Report { file_name: Str, statement: read Statement }

// `differences` has a list for each of the statement's checks.
pub fn Report.of_checks(self, differences: [List<Difference>]) -> Text {
  var out = ""
  for at, check in @statement.checks {
    found = differences[at]
    verdict = if found.is_empty() { "equal" } else { "NOT EQUAL" }
    out.add("{@place(check.line_number)}: {verdict}: {check.left_label} and {check.right_label}\n")
    for difference in found { out.add("\n{@finding(check, difference)}") }
    if not found.is_empty() { out.add("\n") }
  }

  equal = differences.count(found => found.is_empty())
  checks = differences.size.with_noun("check", "checks")
  out + "{checks}: {equal} equal, {differences.size - equal} not equal\n"
}

// `regions` has a list for each of the lines.
pub fn Report.of_lines(self, lines: [Line], regions: [List<Difference>]) -> Text {
  var out = ""
  for at, line in lines {
    out.add("{spelled(line.name)}\n")
    if regions[at].is_empty() { out.add("  counts no account\n") }
    for region in regions[at] { out.add("  {signed(region.span.left)} {@region(region)}\n") }
  }

  out
}

fn Report.finding(self, check: Check, difference: Difference) -> Text {
  span = difference.span
  var out = "  {kind(span.left, span.right)}: {@region(difference)}\n"
  out.add("    {check.left_label} has weight {signed(span.left)}\n")
  out.add("    {check.right_label} has weight {signed(span.right)}\n")
  out
}

// What to call a difference between two weights.
fn kind(left: Int, right: Int) -> Str {
  require left != right

  if left == 0 or right == 0 {
    "Omission"
  } else if left.sign() != right.sign() {
    "Opposite signs"
  } else {
    "Double counting"
  }
}

fn Report.region(self, difference: Difference) -> Text {
  range = difference.span.accounts
  accounts = if range.first == range.last { "account {range}" } else { "accounts {range}" }
  if @statement.departments.is_empty() { return accounts }
  "{accounts} in {@departments(difference.departments)}"
}

// Names these departments, or the others if there are far fewer of those.
fn Report.departments(self, departments: [Department]) -> Text {
  count = @statement.department_count()
  if departments.size == count { return "every department" }

  chosen = Set.of(departments)
  var names = List<Text>(), others = List<Text>()
  for department, name in @statement.departments {
    if chosen.has(department) { names.push(spelled(name)) } else { others.push(spelled(name)) }
  }

  if names.size > 3 * others.size {
    "every department but {others.join(", ")}"
  } else {
    names.join(", ")
  }
}

fn Report.place(self, line_number: Int) -> Text { "{@file_name}:{line_number}" }

fn signed(weight: Int) -> Text {
  if weight > 0 { "+{weight}" } else { "{weight}" }
}
