// Random statements, and what they mean. The meaning is worked out for one account and department
// at a time, from the spec's words, and uses none of the program's code.
import random

// No formula names the last account or the last department, which stand for the unused ones.
pub const account_count = 9
pub const department_count = 4

type Operand = accounts(Int, Int) | line(Int) | group(List<Term>)

data Term {
  line_number: Int,  // each term starts a line of the text
  sign: Int,
  operand: Operand,
  listed: List<Int>,  // empty if there's no filter
  is_negated: Bool,
  excluded: List<Operand>,
}

// A statement whose only check is that its last two lines are equal.
pub type Sample { pub readonly text: Text, lines: List<List<Term>>, rng: random.Rng }

pub fn Sample.new(seed: Int) -> Sample {
  var sample = Sample {
    text: "departments D0, D1, D2, D3\n",
    lines: [],
    rng: random.new(u64(seed)),
  }

  for line in 0..2 + sample.rng.below(4) {
    sample.text.add("line L{line} =")
    terms = sample.write_formula(2)
    sample.lines.push(terms)
    sample.text.add("\n")
  }

  sample.text.add("check L{sample.left()} = L{sample.right()}\n")
  sample
}

pub fn Sample.left(self) -> Int { @lines.size - 1 }

pub fn Sample.right(self) -> Int { @lines.size - 2 }

fn Sample.write_formula(edit self, depth: Int) -> List<Term> {
  var terms = List<Term>()
  for _ in 0..1 + @rng.below(3 + depth) {
    sign = if @rng.below(3) == 0 { -1 } else { 1 }
    @text.add(if sign < 0 { "\n- " } else { "\n+ " })
    line_number = @text.count("\n") + 1
    operand = @write_operand(depth)

    listed = List.filled_by(@few(), _ => @rng.below(department_count - 1))
    is_negated = @rng.below(2) == 0
    if not listed.is_empty() {
      @text.add(if is_negated { " not in " } else { " in " })
      @text.add(listed.map(department => "D{department}").join(", "))
    }

    excluded = List.filled_by(@few(), _ => {
      @text.add(" except ")
      @write_operand(depth)
    })

    terms.push(Term { line_number, sign, operand, listed, is_negated, excluded })
  }

  terms
}

fn Sample.few(edit self) -> Size { [0, 0, 0, 0, 1, 2][@rng.below(6)] }

fn Sample.write_operand(edit self, depth: Int) -> Operand {
  choice = @rng.below(6)
  if choice == 0 and depth > 0 {
    @text.add("(")
    terms = @write_formula(depth - 1)
    @text.add(")")
    :group(terms)
  } else if choice <= 2 and not @lines.is_empty() {
    line = @rng.below(@lines.size)
    @text.add("L{line}")
    :line(line)
  } else {
    first = @rng.below(account_count - 1)
    last = first + @rng.below(account_count - 1 - first)
    @text.add(if first == last { "{first}" } else { "{first}..{last}" })
    :accounts(first, last)
  }
}

// The line's total if this pair's balance is 1 and every other is 0.
pub fn Sample.weight(self, line: Int, account: Int, department: Int) -> Int {
  @total(:line(line), account, department)
}

fn Sample.total(self, operand: Operand, account: Int, department: Int) -> Int {
  match operand {
    :accounts(first, last) => if first <= account <= last { 1 } else { 0 }
    :line(line) => @total(:group(@lines[line]), account, department)
    :group(terms) => terms.sum(term => {
      if @admits(term, account, department) {
        term.sign * @total(term.operand, account, department)
      } else {
        0
      }
    })
  }
}

fn Sample.admits(self, term: Term, account: Int, department: Int) -> Bool {
  (term.listed.is_empty() or term.listed.has(department) != term.is_negated)
    and term.excluded.all(excluded => @total(excluded, account, department) == 0)
}

// The line numbers of the ranges and subtotals on every route by which this pair gets into the
// line.
pub fn Sample.sources(self, line: Int, account: Int, department: Int) -> List<Int> {
  @routes(@lines[line], account, department)
}

fn Sample.routes(self, terms: [Term], account: Int, department: Int) -> List<Int> {
  var found = List<Int>()
  for term in terms {
    if not @admits(term, account, department) { continue }

    below = @routes(@terms_in(term.operand), account, department)
    is_subtotal_on_route = term.operand is :line(_) and not below.is_empty()
    if has_account(term.operand, account) or is_subtotal_on_route { found.push(term.line_number) }
    found.append(below)
  }

  found
}

// The line numbers of the terms, at any depth, that this pair gets to and is then left out of.
pub fn Sample.barriers(self, line: Int, account: Int, department: Int) -> List<Int> {
  @stops(:line(line), account, department)
}

fn Sample.stops(self, operand: Operand, account: Int, department: Int) -> List<Int> {
  var found = List<Int>()
  for term in @terms_in(operand) {
    arrives = has_account(term.operand, account)
      or not @routes(@terms_in(term.operand), account, department).is_empty()
    if arrives and not @admits(term, account, department) { found.push(term.line_number) }
    found.append(@stops(term.operand, account, department))
  }

  found
}

fn Sample.terms_in(self, operand: Operand) -> List<Term> {
  match operand {
    :accounts(_, _) => []
    :line(line) => @lines[line]
    :group(terms) => terms
  }
}

fn has_account(operand: Operand, account: Int) -> Bool {
  operand is :accounts(first, last) and first <= account <= last
}
