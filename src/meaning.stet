// What a file means, going by its terms and names as they're written. This is only for claims, and
// knows nothing of the nodes that a file is turned into.
import ./coverage { Account }
import ./digits { is_numeral, value }
import ./syntax {
  Definition, Equation, File, GroupDefinition, Member, Name, Operand, Restriction, Term,
}

// One account in one department, the groups that are supposed to have that department, and a
// supposed weight for each line there. The department is none in a file that declares none.
pub spec data Point {
  account: Account,
  department: Text?,
  groups: SpecSet<Text>,
  lines: SpecMap<Text, Weight>,
}

// A whole number of any size. A plain Int in the map would leave out the lines that overflow.
pub spec data Weight { value: Int }

pub spec fn Point.line_weight(self, name: Text) -> Int { @lines.get(name)?.value else 0 }

// A formula's weight is its terms' weights, each added or subtracted.
pub spec fn Point.formula_weight(self, terms: [Term]) -> Int {
  terms.sum(term => if term.is_subtracted { -@term_weight(term) } else { @term_weight(term) })
}

// A term's weight, before its sign, is its operand's, unless a filter or an exclusion leaves it
// out.
pub spec fn Point.term_weight(self, term: Term) -> Int {
  is_left_out = term.restrictions.count(restriction => @is_left_out_by(restriction)) > 0
  if is_left_out { 0 } else { @operand_weight(term.operand) }
}

pub spec fn Point.operand_weight(self, operand: Operand) -> Int {
  match operand {
    :accounts(range) => if range.first <= @account <= range.last { 1 } else { 0 }
    :line(name) => @line_weight(name.text)
    :parenthesized(terms) => @formula_weight(terms)
  }
}

pub spec fn Point.is_left_out_by(self, restriction: Restriction) -> Bool {
  match restriction.condition {
    :only_in(members) => not @is_in(members)
    :not_in(members) => @is_in(members)
    :except(excluded, _) => @operand_weight(excluded) != 0
  }
}

// A list stands for the set of departments that it reaches.
pub spec fn Point.is_in(self, members: [Member]) -> Bool {
  any member in members { @is_reached_by(member) }
}

pub spec fn Point.is_reached_by(self, member: Member) -> Bool {
  match member {
    :name(name) => @department == name.text or @groups.has(name.text)
    :range(first, last) => @department is some(name) and is_between(name, first.text, last.text)
  }
}

pub spec fn is_between(name: Str, first: Str, last: Str) -> Bool {
  is_numeral(name) and value(first) <= value(name) <= value(last)
}

pub spec fn Point.is_among(self, departments: [Name]) -> Bool {
  any name in departments { @department == name.text }
}

// The line's supposed weight is the weight of its formula.
pub spec fn Point.satisfies(self, definition: Definition) -> Bool {
  @line_weight(definition.name.text) == @formula_weight(definition.terms)
}

// The department is supposed to be in the group just if the group's list reaches it.
pub spec fn Point.satisfies_group(self, group: GroupDefinition) -> Bool {
  @groups.has(group.name.text) == @is_in(group.members)
}

pub spec fn Point.solves_groups(self, groups: [GroupDefinition]) -> Bool {
  (every group in groups { @satisfies_group(group) }) and every name: Text {
    if @groups.has(name) {
      any group in groups { group.name.text == name }
    }
  }
}

pub spec fn Point.solves(self, file: File) -> Bool {
  @solves_groups(file.groups) and every definition in file.definitions { @satisfies(definition) }
}

// The spec's meaning of "equal": both sides have the same weight, for every account in each of the
// file's departments.
pub spec fn holds(equation: Equation, file: File) -> Bool {
  every point: Point {
    is_declared = if file.departments.is_empty() {
      point.department is none
    } else {
      point.is_among(file.departments)
    }

    if is_declared and point.solves(file) {
      point.formula_weight(equation.left) == point.formula_weight(equation.right)
    }
  }
}

// Nowhere in the file could a reader take an exclusion for one that leaves out departments.
pub spec fn has_clear_exclusions(file: File) -> Bool {
  (every definition in file.definitions { are_clear(definition.terms, file) })
    and every equation in file.equations {
      are_clear(equation.left, file) and are_clear(equation.right, file)
    }
}

pub spec fn are_clear(terms: [Term], file: File) -> Bool {
  every term in terms { is_clear(term, file) }
}

pub spec fn is_clear(term: Term, file: File) -> Bool {
  has_filter = any restriction in term.restrictions {
    restriction.condition is :only_in(_) | :not_in(_)
  }

  is_clear_inside(term.operand, file) and every restriction in term.restrictions {
    if restriction.condition is :except(excluded, _) {
      is_clear_inside(excluded, file) and not (has_filter and is_like_departments(excluded, file))
    }
  }
}

pub spec fn is_clear_inside(operand: Operand, file: File) -> Bool {
  if operand is :parenthesized(terms) { are_clear(terms, file) }
}

pub spec fn is_like_departments(operand: Operand, file: File) -> Bool {
  match operand {
    :accounts(range) => any department in file.departments {
      is_numeral(department.text) and range.first <= value(department.text) <= range.last
    }
    :line(name) => {
      (any department in file.departments { department.text == name.text })
        or any group in file.groups { group.name.text == name.text }
    }
    :parenthesized(_) => false
  }
}
