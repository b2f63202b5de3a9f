// Random statements, and what they mean. The meaning is worked out for one account and department
// at a time, from the spec's words, and uses none of the program's code.
import random

const highest = 999_999_999_999_999_999

// Every account number is in one of these blocks, and no range in a sample splits one. So the model
// can treat a block as a single account.
pub data Block { first: Int, last: Int }

pub const blocks: List<Block> = [0, 1, 2, 3, 4, 5, 6, 7].map(n => Block { first: n, last: n }) + [
  Block { first: 8, last: highest - 2 },
  Block { first: highest - 1, last: highest - 1 },
  Block { first: highest, last: highest },
]

// A block and a department, each by its position.
pub data Pair { block: Int, department: Int }

pub type Operand = accounts(Int, Int) | line(Int) | parenthesized(List<Term>)

// An item in a list of departments. A range has its ends as they're written.
pub type Member = department(Int) | range(Text, Text) | group(Group)

pub data Group { name: Text, members: List<Member> }

pub type Restriction = only_in(List<Member>) | not_in(List<Member>) | except(Operand)

pub data Term {
  sign: Int,
  operand: Operand,
  restrictions: List<Restriction>,
  line_number: Int = 0,  // each term starts a line of the text
  restriction_places: List<Place> = [],
}

pub data Place { line_number: Int, column: Int }

pub data Check { left: List<Term>, right: List<Term>, line_number: Int = 0 }

// The names, by position, as they have to be written. Some need their quotes.
pub const line_names: List<Text> = ["L0", "\"P&L\"", "L2", "\"check\"", "L4"]
const mixed_departments: List<Text> = ["10", "\"R&D\"", "9", "\"in\"", "010", "D5", "100", "9a"]

// These make runs, and the last two get in their way.
const numbered_departments: List<Text> = ["20", "030", "40", "50", "60", "70", "80", "55", "0020"]
const department_spellings: List<Text> = mixed_departments + numbered_departments
const group_names: List<Text> = ["G0", "\"P&L\"", "group", "G3", "\"not\""]

const range_ends: List<Text> = ["0", "009", "9", "10", "010", "11", "99", "100", "0200"]

// A line only uses lines at lower positions.
pub data Sample {
  declared_departments: Size,
  lines: List<List<Term>>,
  checks: List<Check> = [],  // in the order of the text
  groups: List<Group> = [],  // in the order of the text
  line_order: List<Int> = [],
  text: Text = "",
  chart: List<Int>? = none,  // its accounts, in any order. Account n is named An.
}

pub fn Sample.new(seed: Int, with_runs: Bool = false) -> Sample {
  var rng = random.new(u64(seed))
  departments = if with_runs {
    department_spellings.size - rng.below(5)
  } else {
    rng.below(mixed_departments.size + 1)
  }

  var maker = Maker { departments, used_blocks: blocks.size - rng.below(5), rng }
  if maker.departments > 0 {
    for name in group_names[..maker.rng.below(group_names.size + 1)] {
      maker.groups.push(Group {
        name,
        members: List.filled_by(1 + maker.rng.below(3), _ => maker.member()),
      })
    }
  }

  for _ in 0..2 + maker.rng.below(4) { maker.lines.push(maker.formula(2)) }

  // The lines, the checks, the groups and the departments are written in any order.
  var parts = List.filled_by(maker.lines.size, line => Part.line(line))
  for _ in 0..1 + maker.rng.below(3) { parts.push(:check(maker.check())) }
  if maker.departments > 0 { parts.push(:departments) }
  for group in maker.groups { parts.push(:group(group)) }
  maker.rng.shuffle(edit parts)

  var sample = Sample { declared_departments: maker.departments, lines: maker.lines }
  for part in parts { sample.write(part) }
  if maker.rng.below(2) == 0 { sample.chart = maker.chart() }
  sample
}

type Maker {
  rng: random.Rng,
  departments: Size,
  used_blocks: Size,  // the rest stand for the accounts that no formula names
  groups: List<Group> = [],
  lines: List<List<Term>> = [],
}

// Two formulas that are drawn separately are hardly ever equal, so some sides are rearranged
// copies.
fn Maker.check(edit self) -> Check {
  left = @side()
  if @rng.below(2) == 0 { return Check { left, right: @side() } }

  var right = copy if lone_operand(left) is some(:line(line)) { @lines[line] } else { left }
  if @rng.below(3) == 0 { right.push(@term(1)) }
  @rng.shuffle(edit right)
  Check { left, right }
}

fn Maker.side(edit self) -> List<Term> {
  if @rng.below(2) == 0 { return @formula(1) }
  [Term { sign: 1, operand: :line(@rng.below(@lines.size)), restrictions: [] }]
}

fn Maker.formula(edit self, depth: Int) -> List<Term> {
  List.filled_by(1 + @rng.below(3 + 2 * depth), _ => @term(depth))
}

fn Maker.term(edit self, depth: Int) -> Term {
  var restrictions = List<Restriction>()
  has_filter = @departments > 0 and @rng.below(3) == 0
  if has_filter {
    listed = List.filled_by(1 + @rng.below(2), _ => @member())
    restrictions.push(if @rng.below(2) == 0 { :only_in(listed) } else { :not_in(listed) })
  }

  for _ in 0..[0, 0, 0, 0, 1, 2][@rng.below(6)] {
    var excluded = @operand(depth)
    if has_filter and @is_like_departments(excluded) {
      excluded = :parenthesized([Term { sign: 1, operand: excluded, restrictions: [] }])
    }

    restrictions.push(:except(excluded))
  }

  Term { sign: if @rng.below(3) == 0 { -1 } else { 1 }, operand: @operand(depth), restrictions }
}

// After a filter's `except`, such an operand needs parentheses.
fn Maker.is_like_departments(self, operand: Operand) -> Bool {
  match operand {
    :accounts(first, last) => department_spellings[..@departments].any(name => {
      is_between(name, "{blocks[first].first}", "{blocks[last].last}")
    })
    :line(line) => @groups.any(group => group.name == line_names[line])
    :parenthesized(_) => false
  }
}

fn Maker.member(edit self) -> Member {
  if not @groups.is_empty() and @rng.below(3) == 0 {
    return :group(@groups[@rng.below(@groups.size)])
  }

  range =
    Member.range(range_ends[@rng.below(range_ends.size)], range_ends[@rng.below(range_ends.size)])
  if List.filled_by(@departments, n => n).any(department => reaches([range], department)) {
    range
  } else {
    :department(@rng.below(@departments))
  }
}

fn Maker.operand(edit self, depth: Int) -> Operand {
  choice = @rng.below(6)
  if choice == 0 and depth > 0 {
    :parenthesized(@formula(depth - 1))
  } else if choice <= 2 and not @lines.is_empty() {
    :line(@rng.below(@lines.size))
  } else {
    first = @rng.below(@used_blocks)
    :accounts(first, first + @rng.below(@used_blocks - first))
  }
}

// Any of the accounts from 0 up, and of the highest. Most are in the one wide block.
fn Maker.chart(edit self) -> List<Int> {
  var accounts = List.filled_by(@rng.below(80), n => n) + [highest - 2, highest - 1, highest]
  @rng.shuffle(edit accounts)
  accounts.truncate(@rng.below(accounts.size + 1))
  accounts
}

// A formula's operand, if it has nothing else.
pub fn lone_operand(terms: [Term]) -> Operand? {
  if terms is [term] and term.sign == 1 and term.restrictions.is_empty() {
    term.operand
  } else {
    none
  }
}

type Part = departments | group(Group) | line(Int) | check(Check)

fn Sample.write(edit self, part: Part) {
  match part {
    :departments => {
      @text.add("departments {department_names(List.filled_by(@declared_departments, n => n))}")
    }
    :group(group) => {
      @text.add("group {group.name} = {written(group.members)}")
      @groups.push(group)
    }
    :line(line) => {
      @text.add("line {line_names[line]} =")
      write_formula(edit @text, edit @lines[line])
      @line_order.push(line)
    }
    :check(unwritten) => {
      var check = Check { ..unwritten, line_number: @text.count("\n") + 1 }
      @text.add("check")
      write_formula(edit @text, edit check.left)
      @text.add(" =")
      write_formula(edit @text, edit check.right)
      @checks.push(check)
    }
  }

  @text.add("\n")
}

fn write_formula(edit text: Text, edit terms: List<Term>) {
  for at, edit term in terms {
    text.add(
      if term.sign < 0 { "\n- " } else if at == 0 and terms.size % 2 == 1 { "\n" } else { "\n+ " }
    )
    term.line_number = text.count("\n") + 1
    write_operand(edit text, edit term.operand)
    for edit restriction in term.restrictions {
      // The size of the text stands in for a random choice of layout.
      if text.size % 2 == 0 { text.add("\n") }
      column = text.size - (text.find_last('\n') else panic("each term starts a line"))
      term.restriction_places.push(Place { line_number: text.count("\n") + 1, column })
      match edit restriction {
        :only_in(listed) => text.add(" in {written(listed)}")
        :not_in(listed) => text.add(" not in {written(listed)}")
        :except(excluded) => {
          text.add(if text.size % 3 == 0 { " except\n" } else { " except " })
          write_operand(edit text, edit excluded)
        }
      }
    }
  }
}

fn write_operand(edit text: Text, edit operand: Operand) {
  if edit operand is :parenthesized(terms) {
    text.add("(")
    write_formula(edit text, edit terms)
    text.add(")")
  } else {
    text.add(operand.label())
  }
}

pub fn Operand.label(self) -> Text {
  match self {
    :accounts(first, last) => {
      (low, high) = (blocks[first].first, blocks[last].last)
      if low == high { "{low}" } else { "{low}..{high}" }
    }
    :line(line) => line_names[line]
    :parenthesized(_) => "(...)"
  }
}

pub fn department_names(departments: [Int]) -> Text {
  departments.map(department => department_spellings[department]).join(", ")
}

pub fn written(members: [Member]) -> Text {
  labels = members.map(member => match member {
    :department(department) => department_spellings[department]
    :range(first, last) => "{first}..{last}"
    :group(group) => group.name
  })

  labels.join(", ")
}

fn reaches(members: [Member], department: Int) -> Bool {
  members.any(member => match member {
    :department(named) => named == department
    :group(group) => reaches(group.members, department)
    :range(first, last) => is_between(department_spellings[department], first, last)
  })
}

pub fn is_between(name: Str, first: Str, last: Str) -> Bool {
  name.to_int() is some(value)
    and first.to_int() is some(low)
    and last.to_int() is some(high)
    and low <= value <= high
}

pub fn Sample.departments_in(self, group: Group) -> List<Int> {
  List.filled_by(@declared_departments, n => n).filter(n => reaches(group.members, n))
}

pub fn Sample.declared_names(self) -> [Text] { department_spellings[..@declared_departments] }

pub fn Sample.department_count(self) -> Size { max(@declared_departments, 1) }

pub fn Sample.pairs(self) -> List<Pair> {
  var pairs = List<Pair>()
  for block in 0..blocks.size {
    for department in 0..@department_count() { pairs.push(Pair { block, department }) }
  }

  pairs
}

// The formula's total if this pair's balance is 1 and every other is 0.
pub fn Sample.weight(self, terms: [Term], pair: Pair) -> Int {
  terms.sum(term => if @admits(term, pair) { term.sign * @total(term.operand, pair) } else { 0 })
}

fn Sample.total(self, operand: Operand, pair: Pair) -> Int {
  if has_account(operand, pair) { 1 } else { @weight(@terms_in(operand), pair) }
}

fn Sample.admits(self, term: Term, pair: Pair) -> Bool { @first_refusal(term, pair) is none }

// The position of the first of a term's restrictions that leaves this pair out.
fn Sample.first_refusal(self, term: Term, pair: Pair) -> Int? {
  term.restrictions.find_where(restriction => match restriction {
    :only_in(_) | :not_in(_) => is_filtered_out(restriction, pair.department)
    :except(excluded) => @total(excluded, pair) != 0
  })
}

fn is_filtered_out(restriction: Restriction, department: Int) -> Bool {
  match restriction {
    :only_in(listed) => not reaches(listed, department)
    :not_in(listed) => reaches(listed, department)
    :except(_) => false
  }
}

// The line numbers of the ranges from which this department passes every filter on some route up to
// the formula.
pub fn Sample.serving(self, terms: [Term], department: Int) -> List<Int> {
  var found = List<Int>()
  for term in terms {
    if term.restrictions.any(restriction => is_filtered_out(restriction, department)) { continue }

    if term.operand is :accounts(_, _) { found.push(term.line_number) }
    found.append(@serving(@terms_in(term.operand), department))
  }

  found
}

// The line numbers of the ranges and subtotals on every route by which this pair gets into the
// formula.
pub fn Sample.sources(self, terms: [Term], pair: Pair) -> List<Int> {
  var found = List<Int>()
  for term in terms {
    if not @admits(term, pair) { continue }

    below = @sources(@terms_in(term.operand), pair)
    is_subtotal_on_route = term.operand is :line(_) and not below.is_empty()
    if has_account(term.operand, pair) or is_subtotal_on_route { found.push(term.line_number) }
    found.append(below)
  }

  found
}

// A term, and the position and the place of one of its restrictions.
pub data Barrier { term_line_number: Int, restriction: Int, place: Place, is_filter: Bool }

// The restrictions, at any depth, that this pair gets to and is then left out by.
pub fn Sample.barriers(self, terms: [Term], pair: Pair) -> List<Barrier> {
  var found = List<Barrier>()
  for term in terms {
    inner = @terms_in(term.operand)
    if @first_refusal(term, pair) is some(restriction)
        and (has_account(term.operand, pair) or not @sources(inner, pair).is_empty()) {
      place = term.restriction_places[restriction]
      is_filter = term.restrictions[restriction] is not :except(_)
      found.push(Barrier { term_line_number: term.line_number, restriction, place, is_filter })
    }

    found.append(@barriers(inner, pair))
  }

  found
}

pub fn Sample.terms_in(self, operand: Operand) -> [Term] {
  match operand {
    :accounts(_, _) => []
    :line(line) => @lines[line]
    :parenthesized(terms) => terms
  }
}

fn has_account(operand: Operand, pair: Pair) -> Bool {
  operand is :accounts(first, last) and first <= pair.block <= last
}
