// Turns a parsed file into formulas. It looks up every name, and orders the lines so that a
// subtotal comes before whatever uses it.
part of statement

const left_side = "the left side"
const right_side = "the right side"

fn build(text: Str, file: File) -> Statement {
  claim if succeeds { result.means(file) }
  claim if succeeds { runs.are_links(result.run_links, result.departments) }
  claim if succeeds { meaning.has_clear_exclusions(file) }

  var builder = Builder {
    text,
    index: scan.LineIndex.new(text),
    directory: Directory.new(text, file),
    lines: Names.new(text, "line", file.definitions.map(definition => definition.name)),
  }

  builder.directory.refuse_unclear_exclusions(file)
  builder.add_lines(file.definitions)
  checks = builder.add_checks(file.equations)
  spec built = builder
  loaded = Statement {
    departments: builder.directory.departments.positions.keys(),
    groups: Groups.new(builder.directory.all_groups()),
    run_links: runs.find_links(builder.directory.numbered),
    lines: builder.lines.positions.map((name, at) => Line { name, node: builder.line_nodes[at] }),
    checks,
    formulas: builder.formulas,
    origins: builder.origins,
  }

  prove every point: Point, department: Department {
    if loaded.places(point, department) {
      built.directory.agrees(point, department) == loaded.agrees_on_groups(point, department)
    }
  }

  prove every point: Point, department: Department {
    if loaded.places(point, department) {
      built.agrees(point, department) == loaded.agrees(point, department)
    }
  }

  loaded
}

// Returns a formula's operand, if there's no more to the formula than that.
fn lone_operand(terms: [Term]) -> Operand? {
  [term] = terms else return none
  if term.is_subtracted or not term.restrictions.is_empty() { return none }
  term.operand
}

type Builder {
  text: Str,
  index: scan.LineIndex,
  directory: Directory,
  lines: Names,
  line_nodes: Map<Size, NodeId> = Map(),  // by the position of the line
  formulas: Formulas = Formulas.new(),
  origins: List<Origin> = [],
}
  claim every _, id in @line_nodes { id < @formulas.nodes.size }

// The point is in this department and its groups, and supposes the right weight for each line
// that's built so far.
spec fn Builder.agrees(self, point: Point, department: Department) -> Bool {
  @directory.agrees(point, department) and every name, position in @lines.positions {
    if @line_nodes.get(position) is some(id) {
      point.line_weight(name) == @formulas.weight(id, point.account, department)
    }
  }
}

// Nodes have been added, and nothing else that gives them a meaning has changed.
spec fn Builder.extends(self, earlier: Builder) -> Bool {
  @formulas.extends(earlier.formulas)
    and identical(@directory, earlier.directory)
    and identical(@lines, earlier.lines)
    and identical(@line_nodes, earlier.line_nodes)
    and every point: Point, department: Department {
      @agrees(point, department) == earlier.agrees(point, department)
    }
}

fn Builder.add_lines(edit self, definitions: [Definition]) {
  proved require are_positions(@lines.positions, definitions.map(definition => definition.name))
  proved require @line_nodes.is_empty()
  claim if succeeds {
    every position in 0..definitions.size { @line_nodes.has(position) }
  }

  claim if succeeds {
    every point: Point, department: Department {
      if @directory.agrees(point, department) {
        @agrees(point, department)
          == every definition in definitions { point.satisfies(definition) }
      }
    }
  }

  used = definitions.map(definition => @lines_used(definition.terms))
  order = dependencies_first(@text, definitions.map(definition => definition.name), used)
  for done, position in order {
    invariant every earlier in order[..done] { @line_nodes.has(earlier) }
    invariant every point: Point, department: Department {
      if @directory.agrees(point, department) {
        @agrees(point, department) == every at, definition in definitions {
          if @line_nodes.has(at) { point.satisfies(definition) }
        }
      }
    }

    @add_line(definitions[position], position)
  }
}

fn Builder.add_line(edit self, definition: Definition, position: Size) {
  require not @line_nodes.has(position)
  proved require @lines.positions.get(definition.name.text) == position
  proved require every name, at in @lines.positions {
    if at == position { name == definition.name.text }
  }

  claim identical(@lines, old @lines) and identical(@directory, old @directory)
  claim if succeeds {
    every at: Size {
      @line_nodes.has(at) == (at == position or (old @line_nodes).has(at))
    }
  }

  claim if succeeds {
    every point: Point, department: Department {
      @agrees(point, department)
        == ((old self).agrees(point, department) and point.satisfies(definition))
    }
  }

  owner = spelled(definition.name.text)
  id = @add_formula(definition.terms, Scope { owner })
  @line_nodes[position] = id
}

fn Builder.add_checks(edit self, equations: [Equation]) -> List<Check> {
  claim if succeeds { @extends(old self) and result.size == equations.size }
  claim if succeeds {
    every point: Point, department: Department {
      if @agrees(point, department) {
        every at, check in result { check.means(equations[at], @formulas, point, department) }
      }
    }
  }

  var checks = List<Check>()
  for equation in equations {
    invariant every check in checks {
      check.sides.left < @formulas.nodes.size and check.sides.right < @formulas.nodes.size
    }

    invariant every point: Point, department: Department {
      if @agrees(point, department) {
        every at, check in checks { check.means(equations[at], @formulas, point, department) }
      }
    }

    checks.push(Check {
      line_number: @index.line_at(equation.offset),
      sides: Sides {
        left: @add_side(equation.left, left_side),
        right: @add_side(equation.right, right_side),
      },
      left_label: lone_operand(equation.left)?.label() else left_side,
      right_label: lone_operand(equation.right)?.label() else right_side,
    })
  }

  checks
}

fn Builder.lines_used(self, terms: [Term]) -> List<Int> {
  var used = List<Int>()
  for term in terms {
    used.append(@lines_in(term.operand))
    for restriction in term.restrictions {
      if restriction.condition is :except(excluded, _) { used.append(@lines_in(excluded)) }
    }
  }

  used
}

fn Builder.lines_in(self, operand: Operand) -> List<Int> {
  match operand {
    :accounts(_) => []
    :line(name) => [@lines.position(name)]
    :parenthesized(terms) => @lines_used(terms)
  }
}

// The line or the side of a check that a term is written in, and what it does with what's there.
data Scope { owner: Str, action: Action = :adds }

// No report says `excludes`, since what follows `except` brings no account in, and is never blamed.
type Action = adds | subtracts | excludes

// The scope of a term's operand. A `-` turns around all that's in the term's parentheses.
fn Scope.signed_by(self, term: Term) -> Scope {
  match @action {
    :adds if term.is_subtracted => Scope { ..self, action: :subtracts }
    :subtracts if term.is_subtracted => Scope { ..self, action: :adds }
    :adds | :subtracts | :excludes => self
  }
}

fn Builder.add(edit self, take node: Node, offset: Size, take description: Text? = none) -> NodeId {
  claim @extends(old self) and @formulas.nodes.get(result) == node

  @origins.push(Origin { offset, line_number: @index.line_at(offset), description })
  @formulas.add(node)
}

// A side that only names a line is that line, so its explanation starts with the line's own terms.
fn Builder.add_side(edit self, terms: [Term], owner: Str) -> NodeId {
  claim if succeeds { @extends(old self) and result < @formulas.nodes.size }
  claim if succeeds {
    every point: Point, department: Department {
      if @agrees(point, department) {
        @formulas.weight(result, point.account, department) == point.formula_weight(terms)
      }
    }
  }

  if lone_operand(terms) is some(:line(name)) { return @line_node(name) }
  @add_formula(terms, Scope { owner })
}

fn Builder.line_node(self, name: Name) -> NodeId { @line_nodes[@lines.position(name)] }

fn Builder.add_formula(edit self, terms: [Term], scope: Scope) -> NodeId {
  claim if succeeds { @extends(old self) and result < @formulas.nodes.size }
  claim if succeeds {
    every point: Point, department: Department {
      if @agrees(point, department) {
        @formulas.weight(result, point.account, department) == point.formula_weight(terms)
      }
    }
  }

  sum = @add_sum(terms, scope)
  if not terms[0].is_subtracted { return sum }

  zero = @add(:nothing, terms[0].offset)
  @add(:combined(:minus, zero, sum), terms[0].offset)
}

// Adds up the terms, with their signs taken relative to the first one's. It sums each half, since
// expanding a long formula a term at a time would take quadratic time.
fn Builder.add_sum(edit self, terms: [Term], scope: Scope) -> NodeId {
  require not terms.is_empty()
  claim if succeeds { @extends(old self) and result < @formulas.nodes.size }
  claim if succeeds {
    every point: Point, department: Department {
      if @agrees(point, department) {
        @formulas.weight(result, point.account, department)
          == if terms[0].is_subtracted {
            -point.formula_weight(terms)
          } else {
            point.formula_weight(terms)
          }
      }
    }
  }

  if terms is [only] { return @add_term(only, scope) }

  half = terms.size / 2
  left = @add_sum(terms[..half], scope)
  right = @add_sum(terms[half..], scope)
  has_same_sign = terms[0].is_subtracted == terms[half].is_subtracted
  @add(:combined(if has_same_sign { :plus } else { :minus }, left, right), terms[half].offset)
}

fn Builder.add_term(edit self, term: Term, scope: Scope) -> NodeId {
  claim if succeeds { @extends(old self) and result < @formulas.nodes.size }
  claim if succeeds {
    every point: Point, department: Department {
      if @agrees(point, department) {
        @formulas.weight(result, point.account, department) == point.term_weight(term)
      }
    }
  }

  var id = @add_operand(term.operand, term.offset, scope.signed_by(term))
  for at, restriction in term.restrictions {
    invariant @extends(old self) and id < @formulas.nodes.size
    invariant every point: Point, department: Department {
      if @agrees(point, department) {
        is_left_out = term.restrictions[..at].count(earlier => point.is_left_out_by(earlier)) > 0
        @formulas.weight(id, point.account, department)
          == if is_left_out { 0 } else { point.operand_weight(term.operand) }
      }
    }

    node: Node = match restriction.condition {
      :only_in(members) => :filtered(id, Filter { listed: @listed(members) })
      :not_in(members) => :filtered(id, Filter { listed: @listed(members), is_negated: true })
      :except(excluded, offset) => :combined(:without, id, @add_operand(excluded, offset, Scope {
        ..scope,
        action: :excludes,
      }))
    }

    id = @add(
      node,
      restriction.offset,
      "{scope.owner} takes {term.operand.label() else "(...)"} {restriction.condition.label()}",
    )
  }

  id
}

fn Builder.add_operand(edit self, operand: Operand, offset: Size, scope: Scope) -> NodeId {
  claim if succeeds { @extends(old self) and result < @formulas.nodes.size }
  claim if succeeds {
    every point: Point, department: Department {
      if @agrees(point, department) {
        @formulas.weight(result, point.account, department) == point.operand_weight(operand)
      }
    }
  }

  Scope { owner, action } = scope
  match operand {
    :accounts(range) => @add(:accounts(range), offset, "{owner} {action.name} {range}")
    :line(name) =>
      @add(:subtotal(@line_node(name)), offset, "{owner} {action.name} {spelled(name.text)}")
    :parenthesized(terms) => @add_formula(terms, scope)
  }
}

fn Builder.listed(self, members: [Member]) -> List<Department> {
  claim if succeeds {
    every point: Point, department: Department {
      if @agrees(point, department) { result.has(department) == point.is_in(members) }
    }
  }

  @directory.reached_by(members).list()
}
