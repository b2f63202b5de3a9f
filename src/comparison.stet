// Finds where two formulas differ, over every account and department.
import ./coverage { Account, Span }
import ./formulas { Department, Formulas, NodeId }

pub data Sides { left: NodeId, right: NodeId }

// A region of the chart, throughout which the two sides have the span's weights.
pub data Difference { span: Span, departments: List<Department> }

pub spec fn differs_at(
  all: Formulas,
  sides: Sides,
  account: Account,
  department: Department,
) -> Bool {
  all.weight(sides.left, account, department) != all.weight(sides.right, account, department)
}

// The span's weights differ, and they're the real ones for each of its accounts.
pub spec fn is_real(all: Formulas, sides: Sides, span: Span, department: Department) -> Bool {
  span.left != span.right and every account: Account {
    if span.accounts.has(account) {
      all.weight(sides.left, account, department) == span.left
        and all.weight(sides.right, account, department) == span.right
    }
  }
}

// There's no false alarm: each region has a department, and really differs in all that it has.
pub spec fn are_real(
  differences: [Difference],
  all: Formulas,
  sides: Sides,
  department_count: Size,
) -> Bool {
  every difference in differences {
    difference.departments.size > 0 and every department in difference.departments {
      department < department_count and is_real(all, sides, difference.span, department)
    }
  }
}

// Nothing is missed: each pair that differs is in a region.
pub spec fn are_complete(
  differences: [Difference],
  all: Formulas,
  sides: Sides,
  department_count: Size,
) -> Bool {
  every department: Department, account: Account {
    if department < department_count and differs_at(all, sides, account, department) {
      any difference in differences {
        difference.span.accounts.has(account) and difference.departments.has(department)
      }
    }
  }
}

// Returns the differences between each pair of sides, in order of their accounts. It works on a
// department at a time, so only one department's coverages are ever in memory.
pub fn compare(all: Formulas, pairs: [Sides], department_count: Size) -> List<List<Difference>> {
  claim if succeeds { result.size == pairs.size }
  claim if succeeds {
    every at, sides in pairs { are_real(result[at], all, sides, department_count) }
  }

  claim if succeeds {
    every at, sides in pairs { are_complete(result[at], all, sides, department_count) }
  }

  var found = List.filled(pairs.size, Mismatches {})
  for department in 0..department_count {
    // Each pair's mismatches are exactly those of the departments that are done.
    invariant every i, sides in pairs { found[i].are_exact(all, sides, department) }

    expanded = all.expand(department)
    for at, sides in pairs {
      invariant every i, pair in pairs {
        found[i].are_exact(all, pair, if i < at { department + 1 } else { department })
      }

      found[at].record(coverage.mismatches(expanded[sides.left], expanded[sides.right]), department)
    }
  }

  found.map(mismatches => mismatches.differences())
}

// For each span that differs, the departments in which it does.
type Mismatches { by_span: Map<Span, List<Department>> = Map() }
  claim every _, departments in @by_span { departments.size > 0 }

spec fn Mismatches.lists(self, span: Span, department: Department) -> Bool {
  @by_span.get(span) is some(departments) and departments.has(department)
}

// These are all the mismatches of the first `count` departments, and nothing else.
spec fn Mismatches.are_exact(self, all: Formulas, sides: Sides, count: Size) -> Bool {
  (every span: Span, department: Department {
    if @lists(span, department) { department < count and is_real(all, sides, span, department) }
  })
    and every department: Department, account: Account {
      if department < count and differs_at(all, sides, account, department) {
        any span: Span { span.accounts.has(account) and @lists(span, department) }
      }
    }
}

fn Mismatches.record(edit self, spans: [Span], department: Department) {
  claim every key: Span, other: Department {
    @lists(key, other) == ((old self).lists(key, other) or (other == department and spans.has(key)))
  }

  for at, span in spans {
    invariant every key: Span, other: Department {
      @lists(key, other)
        == ((old self).lists(key, other) or (other == department and spans[..at].has(key)))
    }

    @by_span.get_or_insert(span, []).push(department)
  }
}

fn Mismatches.differences(self) -> List<Difference> {
  claim every difference in result { @by_span.get(difference.span) == difference.departments }
  claim every span, departments in @by_span { result.has(Difference { span, departments }) }

  var differences = @by_span.map((span, departments) => Difference { span, departments })
  differences.sort_by(difference => (difference.span.accounts.first, difference.span.accounts.last))
  differences
}
