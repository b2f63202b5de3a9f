// Words the results for people.
import bitset { BitSet }
import printf
import ./chart { Chart }
import ./comparison { Difference, are_right }
import ./coverage { Range }
import ./findings { Causes, Finding, are_explained }
import ./formulas { Department, NodeId }
import ./grouping { Entry }
import ./runs
import ./statement { Check, CountedRegion, Line, Statement }
import ./syntax { spelled }

const max_filter_rows = 10

// `file_name` goes before each line number.
pub data Report { file_name: Str, statement: read Statement, chart: Chart? = none }

// `findings` has a list for each of the statement's checks.
pub fn Report.of_checks(self, findings: [List<Finding>]) -> Text {
  proved require runs.are_links(@statement.run_links, @statement.departments)
  proved require findings.size == @statement.checks.size
  proved require every at, check in @statement.checks {
    differences = findings[at].map(finding => finding.difference)
    are_right(differences, @statement.formulas, check.sides, @statement.department_count())
      and are_explained(differences, findings[at], @statement.formulas, check.sides)
  }

  var out = ""
  for at, check in @statement.checks {
    found = findings[at]
    verdict = if found.is_empty() { "equal" } else { "NOT EQUAL" }
    out.add("{@place(check.line_number)}: {verdict}: {check.left_label} and {check.right_label}\n")
    for finding in found { out.add("\n{@finding(check, finding)}") }
    if not found.is_empty() { out.add("\n") }
  }

  equal = findings.count(found => found.is_empty())
  checks = findings.size.with_noun("check", "checks")
  out + "{checks}: {equal} equal, {findings.size - equal} not equal\n"
}

// `regions` has a list for each of the lines.
pub fn Report.of_lines(self, lines: [Line], regions: [List<CountedRegion>]) -> Text {
  proved require runs.are_links(@statement.run_links, @statement.departments)
  proved require regions.size == lines.size
  proved require every at, line in lines {
    @statement.lines.has(line) and @statement.are_regions_of(line, regions[at])
  }

  var out = ""
  for at, line in lines {
    out.add("{spelled(line.name)}\n")
    if regions[at].is_empty() { out.add("  counts no account\n") }
    for region in regions[at] {
      out.add("  {signed(region.weight)} {@region(region.accounts, region.departments)}\n")
    }
  }

  out
}

pub fn Report.of_groups(self) -> Text {
  var out = ""
  for group in @statement.groups.all {
    out.add("{spelled(group.name)}: {@unshortened(group.departments)}\n")
  }

  ungrouped = @statement.groups.ungrouped(@statement.departments.size)
  if not ungrouped.is_empty() { out.add("in no group: {@unshortened(ungrouped)}\n") }
  out
}

fn Report.unshortened(self, departments: BitSet) -> Text {
  departments.list().map(department => @name(Entry { department })).join(", ")
}

fn Report.finding(self, check: Check, finding: Finding) -> Text {
  Difference { span, departments } = finding.difference
  var out = "  {kind(span.left, span.right)}: {@region(span.accounts, departments)}\n"
  if @chart is some(known) { out.add(account_names(known, span.accounts)) }
  out.add(@side(check.left_label, span.left, finding.left))
  out.add(@side(check.right_label, span.right, finding.right))
  out
}

fn account_names(known: Chart, accounts: Range) -> Text {
  entries = known.within(accounts)
  if entries.is_empty() { return "    not in the chart yet\n" }

  entries.map(entry => "    in the chart: {entry.account} {one_line(entry.name)}\n").join("")
}

// Makes outside text safe to print within a row.
fn one_line(text: Str) -> Text { printf.replace_control_chars(text.words().list().join(" ")) }

fn Report.side(self, label: Str, weight: Int, causes: Causes) -> Text {
  var out = "    {label} has weight {signed(weight)}\n"
  for id in causes.sources { out.add(@term(id)) }
  out.add(@kept_out(causes.barriers))
  if causes.gap.below is some(node) { out.add(@term(node.id, role: "nearest below: ")) }
  if causes.gap.above is some(node) { out.add(@term(node.id, role: "nearest above: ")) }
  out
}

// Many filters share one row, since theirs would bury the exclusions'.
fn Report.kept_out(self, barriers: [NodeId]) -> Text {
  filters = barriers.count(id => @is_filter(id))
  shares_row = filters > max_filter_rows
  listed = barriers.filter(id => not (shares_row and @is_filter(id)))
  var out = ""
  for id in listed.sorted_by(id => @statement.origins[id].offset) {
    out.add(@term(id, role: "kept out: "))
  }

  if shares_row { out.add("      kept out: by {filters} department filters\n") }
  out
}

fn Report.is_filter(self, id: NodeId) -> Bool { @statement.formulas.nodes[id] is :filtered(..) }

fn Report.term(self, id: NodeId, role: Str = "") -> Text {
  origin = @statement.origins[id]
  description = origin.description else panic("a sum is never a cause")
  "      {@place(origin.line_number)}: {role}{description}\n"
}

// What to call a difference between two weights.
fn kind(left: Int, right: Int) -> Str {
  require left != right

  if left == 0 or right == 0 {
    "Omission"
  } else if left.sign() != right.sign() {
    "Opposite signs"
  } else {
    "Double counting"
  }
}

fn Report.region(self, range: Range, departments: [Department]) -> Text {
  accounts = if range.first == range.last { "account {range}" } else { "accounts {range}" }
  if @statement.departments.is_empty() { return accounts }
  "{accounts} in {@departments(departments)}"
}

// Names these departments, or the others if those take far fewer names. That choice is made before
// runs become ranges.
fn Report.departments(self, departments: [Department]) -> Text {
  count = @statement.department_count()
  if departments.size == count { return "every department" }

  chosen = BitSet.of(departments)
  own = @statement.groups.shorten(chosen)
  others = @statement.groups.shorten(chosen.complement(count))
  if own.size > 3 * others.size { "every department but {@names(others)}" } else { @names(own) }
}

fn Report.names(self, entries: [Entry]) -> Text {
  names = runs.shorten(entries, @statement.run_links).map(item => match item {
    :name(entry) => @name(entry)
    :range(first, last) => "{@statement.departments[first]}..{@statement.departments[last]}"
  })

  names.join(", ")
}

fn Report.name(self, entry: Entry) -> Text {
  match entry.group {
    some(position) => spelled(@statement.groups.all[position].name)
    none => spelled(@statement.departments[entry.department])
  }
}

fn Report.place(self, line_number: Int) -> Text { "{@file_name}:{line_number}" }

fn signed(weight: Int) -> Text {
  if weight > 0 { "+{weight}" } else { "{weight}" }
}
