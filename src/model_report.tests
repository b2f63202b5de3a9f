// What the command should print for a random statement, worked out from README.md and NOTES.md.
// Like the model, it uses none of the program's code.
import ./model { Barrier, Check, Operand, Pair, Sample, Term, blocks, department_names, line_names }

// A stretch of blocks, with both ends, and the weights that two formulas have throughout it.
data Stretch { first: Int, last: Int, left: Int, right: Int }

data Region { stretch: Stretch, departments: List<Int> }

fn regions(sample: Sample, left: [Term], right: [Term]) -> List<Region> {
  var by_stretch = Map<Stretch, List<Int>>()
  for department in 0..sample.department_count() {
    weights = List.filled_by(blocks.size, block => {
      pair = Pair { block, department }
      (sample.weight(left, pair), sample.weight(right, pair))
    })

    var first = 0
    for last, both in weights {
      if weights.get(last + 1) == both { continue }
      stretch = Stretch { first, last, left: both.0, right: both.1 }
      if stretch.left != stretch.right { by_stretch.get_or_insert(stretch, []).push(department) }
      first = last + 1
    }
  }

  by_stretch
    .map((stretch, departments) => Region { stretch, departments })
    .sorted_by(region => (region.stretch.first, region.stretch.last))
}

pub fn all_checks_hold(sample: Sample) -> Bool {
  sample.checks.all(check => {
    sample.pairs().all(pair => sample.weight(check.left, pair) == sample.weight(check.right, pair))
  })
}

pub fn expanded(sample: Sample) -> List<Text> {
  var rows = List<Text>()
  for line in sample.line_order {
    rows.push(line_names[line])
    counted = regions(sample, sample.lines[line], [])
    if counted.is_empty() { rows.push("  counts no account") }
    for region in counted {
      rows.push("  {signed(region.stretch.left)} {place(sample, region)}")
    }
  }

  rows
}

pub fn grouped(sample: Sample) -> List<Text> {
  var rows = List<Text>(), rest = List.filled_by(sample.declared_departments, n => n)
  for group in sample.groups {
    members = sample.departments_in(group)
    rows.push("{group.name}: {department_names(members)}")
    rest.retain(department => not members.has(department))
  }

  if not rest.is_empty() { rows.push("in no group: {department_names(rest)}") }
  rows
}

// The file is named `in`.
pub fn checked(sample: Sample) -> List<Text> {
  var rows = List<Text>(), equal = 0
  for check in sample.checks {
    left = Side.new(sample, check.left, "the left side")
    right = Side.new(sample, check.right, "the right side")
    differing = regions(sample, check.left, check.right)
    verdict = if differing.is_empty() { "equal" } else { "NOT EQUAL" }
    rows.push("in:{check.line_number}: {verdict}: {left.label} and {right.label}")
    for region in differing {
      rows.push("")
      rows.push("  {kind(region.stretch)}: {place(sample, region)}")
      if sample.chart is some(accounts) { rows.append(chart_rows(accounts, region.stretch)) }
      rows.append(left.rows(sample, region, region.stretch.left))
      rows.append(right.rows(sample, region, region.stretch.right))
    }

    if differing.is_empty() { equal += 1 } else { rows.push("") }
  }

  count = sample.checks.size
  rows.push(
    "{count} check{if count == 1 { "" } else { "s" }}: {equal} equal, {count - equal} not equal"
  )
  rows
}

fn chart_rows(accounts: [Int], stretch: Stretch) -> List<Text> {
  named =
    accounts.filter(account => blocks[stretch.first].first <= account <= blocks[stretch.last].last)
  if named.is_empty() { return ["    not in the chart yet"] }
  named.sorted().map(account => "    in the chart: {account} A{account}")
}

fn kind(stretch: Stretch) -> Str {
  match (stretch.left * stretch.right).sign() {
    0 => "Omission"
    1 => "Double counting"
    else => "Opposite signs"
  }
}

fn signed(weight: Int) -> Text { "{if weight > 0 { "+" } else { "" }}{weight}" }

fn place(sample: Sample, region: Region) -> Text {
  range = Operand.accounts(region.stretch.first, region.stretch.last).label()
  accounts = if range.contains("..") { "accounts {range}" } else { "account {range}" }
  if sample.declared_departments == 0 { return accounts }

  others =
    List.filled_by(sample.declared_departments, n => n).filter(n => not region.departments.has(n))
  (own_names, other_names) = (shortened(sample, region.departments), shortened(sample, others))
  if others.is_empty() {
    "{accounts} in every department"
  } else if own_names.size > 3 * other_names.size {
    "{accounts} in every department but {with_ranges(other_names, sample.declared_names())}"
  } else {
    "{accounts} in {with_ranges(own_names, sample.declared_names())}"
  }
}

fn shortened(sample: Sample, listed: [Int]) -> List<Text> {
  var names: List<Text?> = listed.map(department => department_names([department]))
  var used = List<Int>()
  for size in reverse 2..listed.size + 1 {
    for group in sample.groups {
      members = sample.departments_in(group)
      if members.size != size or members.any(n => not listed.has(n) or used.has(n)) { continue }

      for at, department in listed {
        if members.has(department) { names[at] = none }
        if department == members[0] { names[at] = group.name }
      }

      used.extend(members)
    }
  }

  names.filter_map(name => name)
}

// Joins a list's names, with each run taken as far as it goes.
pub fn with_ranges(names: [Text], declared: [Text]) -> Text {
  var printed = List<Text>(), start = 0
  while start < names.size {
    var last = start
    for end in start + 2..names.size {
      if is_run(names[start..end + 1], declared) { last = end }
    }

    printed.push(if last == start { names[start] } else { "{names[start]}..{names[last]}" })
    start = last + 1
  }

  printed.join(", ")
}

fn is_run(names: [Text], declared: [Text]) -> Bool {
  values = names.filter_map(name => name.to_int())
  position = declared.find(names[0]) else return false
  values.size == names.size
    and declared[position..].first_items(names.size) == names
    and List.filled_by(values.size - 1, at => values[at] < values[at + 1]).all(rises => rises)
    and taken_by(names[0], names[names.size - 1], declared) == names
}

// The departments that a range takes in a filter.
pub fn taken_by(first: Str, last: Str, declared: [Text]) -> List<Text> {
  declared.filter(name => model.is_between(name, first, last))
}

// A term, the line or side that it's written in, and its sign there, counting any parentheses.
data Mention { term: Term, owner: Text, sign: Int }

fn Mention.row(self, role: Str) -> Text {
  verb = if @sign > 0 { "adds" } else { "subtracts" }
  "      in:{@term.line_number}: {role}{@owner} {verb} {@term.operand.label()}"
}

fn Mention.barrier_row(self, barrier: Barrier) -> Text {
  how = match @term.restrictions[barrier.restriction] {
    :only_in(listed) => "only in {model.written(listed)}"
    :not_in(listed) => "not in {model.written(listed)}"
    :except(excluded) => "except {excluded.label()}"
  }

  "      in:{barrier.place.line_number}: kept out: {@owner} takes {@term.operand.label()} {how}"
}

type Side { label: Text, owner: Text, terms: List<Term> }

fn Side.new(sample: Sample, terms: [Term], name: Str) -> Side {
  match model.lone_operand(terms) {
    some(:line(line)) => {
      Side { label: line_names[line], owner: line_names[line], terms: sample.lines[line] }
    }
    some(:accounts(first, last)) => {
      Side { label: Operand.accounts(first, last).label(), owner: name, terms }
    }
    some(:parenthesized(_)) | none => Side { label: name, owner: name, terms }
  }
}

fn Side.rows(self, sample: Sample, region: Region, weight: Int) -> List<Text> {
  stretch = region.stretch
  pairs = sample.pairs().filter(pair => {
    stretch.first <= pair.block <= stretch.last and region.departments.has(pair.department)
  })

  sources = pairs.flat_map(pair => sample.sources(@terms, pair))
  var rows: List<Text> = ["    {@label} has weight {signed(weight)}"]
  for mention in @mentions(
    sample,
    term => term.operand is :parenthesized(_) or sources.has(term.line_number),
  ) {
    if sources.has(mention.term.line_number) { rows.push(mention.row("")) }
  }

  if weight != 0 { return rows }

  mentions = @mentions(sample, _ => true)
  barriers = Set.of(pairs.flat_map(pair => sample.barriers(@terms, pair))).keys()
  filters = barriers.count(barrier => barrier.is_filter)
  for barrier in barriers.sorted_by(barrier => (barrier.place.line_number, barrier.place.column)) {
    if barrier.is_filter and filters > 10 { continue }

    mention = mentions.first_where(other => other.term.line_number == barrier.term_line_number)
      else panic("a barrier is one of the side's terms")
    rows.push(mention.barrier_row(barrier))
  }

  if filters > 10 { rows.push("      kept out: by {filters} department filters") }

  serving = region.departments.flat_map(department => sample.serving(@terms, department))
  rows + nearest_rows(mentions.filter(mention => serving.has(mention.term.line_number)), stretch)
}

fn nearest_rows(mentions: [Mention], stretch: Stretch) -> List<Text> {
  var below = List<(Int, Int, Text)>(), above = List<(Int, Text)>()
  for mention in mentions {
    :accounts(first, last) = mention.term.operand else continue
    if last < stretch.first {
      below.push((last, first, mention.row("nearest below: ")))
    } else if first > stretch.last {
      above.push((first, mention.row("nearest above: ")))
    } else {
      return []
    }
  }

  // Of two ranges below that end together the wider is shown, and otherwise the one that's read
  // first.
  [below.min_by(range => (-range.0, range.1))?.2, above.min_by(range => range.0)?.1].filter_map(
    row => row
  )
}

// Lists the wanted terms once each, with each subtotal or parenthesized sum before its own terms.
fn Side.mentions(self, sample: Sample, is_wanted: fn(Term) -> Bool) -> List<Mention> {
  var listed = List<Mention>()
  var pending = @terms.reversed().map(term => Mention { term, owner: @owner, sign: term.sign })
  while pending.pop() is some(mention) {
    if listed.has(mention) or not is_wanted(mention.term) { continue }

    (owner, sign) = if mention.term.operand is :line(line) {
      (line_names[line], 1)
    } else {
      (mention.owner, mention.sign)
    }

    for term in reverse sample.terms_in(mention.term.operand) {
      pending.push(Mention { term, owner, sign: sign * term.sign })
    }

    listed.push(mention)
  }

  listed
}
