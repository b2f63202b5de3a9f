// Finds where two formulas differ, over every account and department.
part proofs/comparison

import ./coverage { Account, Span, max_account }
import ./formulas { Department, Formulas, NodeId }

pub data Sides { left: NodeId, right: NodeId }

// A region of the chart, throughout which the two sides have the span's weights.
pub data Difference { span: Span, departments: List<Department> }

pub spec fn Difference.has(self, account: Account, department: Department) -> Bool {
  @span.accounts.has(account) and @departments.has(department)
}

pub spec fn differs_at(
  all: Formulas,
  sides: Sides,
  account: Account,
  department: Department,
) -> Bool {
  all.weight(sides.left, account, department) != all.weight(sides.right, account, department)
}

pub spec fn has_weights(
  all: Formulas,
  sides: Sides,
  span: Span,
  account: Account,
  department: Department,
) -> Bool {
  all.weight(sides.left, account, department) == span.left
    and all.weight(sides.right, account, department) == span.right
}

// The span's weights differ, and they're the real ones for each of its accounts.
pub spec fn is_real(all: Formulas, sides: Sides, span: Span, department: Department) -> Bool {
  span.left != span.right and every account: Account {
    if span.accounts.has(account) { has_weights(all, sides, span, account, department) }
  }
}

// A stretch goes on for as long as the weights stay the same. So the span is real, and the accounts
// just outside it have other weights.
pub spec fn is_stretch(all: Formulas, sides: Sides, span: Span, department: Department) -> Bool {
  (first, last) = (span.accounts.first, span.accounts.last)
  is_real(all, sides, span, department)
    and (first == 0 or not has_weights(all, sides, span, first - 1, department))
    and (last == max_account or not has_weights(all, sides, span, last + 1, department))
}

// There's no false alarm: each region has a department, and really differs in all that it has.
pub spec fn are_real(
  differences: [Difference],
  all: Formulas,
  sides: Sides,
  department_count: Size,
) -> Bool {
  every difference in differences {
    difference.departments.size > 0 and every department in difference.departments {
      department < department_count and is_real(all, sides, difference.span, department)
    }
  }
}

// Nothing is missed: each pair that differs is in a region.
pub spec fn are_complete(
  differences: [Difference],
  all: Formulas,
  sides: Sides,
  department_count: Size,
) -> Bool {
  every department: Department, account: Account {
    if department < department_count and differs_at(all, sides, account, department) {
      any difference in differences { difference.has(account, department) }
    }
  }
}

// Each region is a stretch of accounts, in all the departments that have that very stretch.
pub spec fn are_longest(
  differences: [Difference],
  all: Formulas,
  sides: Sides,
  department_count: Size,
) -> Bool {
  every difference in differences {
    every department: Department {
      difference.departments.has(department)
        == (department < department_count and is_stretch(all, sides, difference.span, department))
    }
  }
}

// No pair is in two regions.
pub spec fn are_disjoint(differences: [Difference]) -> Bool {
  every j, later in differences {
    every i in 0..j {
      every account: Account, department: Department {
        not (differences[i].has(account, department) and later.has(account, department))
      }
    }
  }
}

// Regions are in order of their accounts, and each lists its departments in order and once each.
pub spec fn are_in_order(differences: [Difference]) -> Bool {
  (every difference in differences { is_rising(difference.departments) })
    and every j, later in differences {
      every i in 0..j {
        (a, b) = (differences[i].span.accounts, later.span.accounts)
        a.first < b.first or (a.first == b.first and a.last <= b.last)
      }
    }
}

pub spec fn is_rising(departments: [Department]) -> Bool {
  every j in 0..departments.size {
    every i in 0..j { departments[i] < departments[j] }
  }
}

// All that's claimed of the differences between two sides.
pub spec fn are_right(
  differences: [Difference],
  all: Formulas,
  sides: Sides,
  department_count: Size,
) -> Bool {
  are_real(differences, all, sides, department_count)
    and are_complete(differences, all, sides, department_count)
    and are_longest(differences, all, sides, department_count)
    and are_disjoint(differences)
    and are_in_order(differences)
}

// There are no differences just when the two sides agree everywhere.
pub proof fn none_just_when_equal(
  differences: [Difference],
  all: Formulas,
  sides: Sides,
  department_count: Size,
) {
  require are_right(differences, all, sides, department_count)
  claim differences.is_empty() == every department: Department, account: Account {
    if department < department_count { not differs_at(all, sides, account, department) }
  }
}

// Returns the differences between each pair of sides, in order of their accounts. It works on a
// department at a time, so only one department's coverages are ever in memory.
pub fn compare(all: Formulas, pairs: [Sides], department_count: Size) -> List<List<Difference>> {
  claim if succeeds { result.size == pairs.size }
  claim if succeeds {
    every at, sides in pairs { are_right(result[at], all, sides, department_count) }
  }

  var found = List.filled(pairs.size, Mismatches {})
  for department in 0..department_count {
    // Each pair's mismatches are exactly those of the departments that are done.
    invariant every i, sides in pairs { found[i].are_exact(all, sides, department) }

    expanded = all.expand(department)
    for at, sides in pairs {
      invariant every i, pair in pairs {
        found[i].are_exact(all, pair, if i < at { department + 1 } else { department })
      }

      spans = coverage.mismatches(expanded[sides.left], expanded[sides.right])
      spec before = found[at]
      found[at].record(spans, department)
      proof recording_stays_exact(before, found[at], spans, all, sides, department)
    }
  }

  found.map(mismatches => mismatches.differences())
}

// For each span that differs, the departments in which it does.
type Mismatches { by_span: Map<Span, List<Department>> = Map() }
  claim every _, departments in @by_span { departments.size > 0 and is_rising(departments) }

spec fn Mismatches.lists(self, span: Span, department: Department) -> Bool {
  @by_span.get(span) is some(departments) and departments.has(department)
}

// These are all the mismatches of the first `count` departments, and nothing else.
spec fn Mismatches.are_exact(self, all: Formulas, sides: Sides, count: Size) -> Bool {
  (every span: Span, department: Department {
    if @lists(span, department) {
      department < count and is_stretch(all, sides, span, department)
    }
  })
    and every department: Department, account: Account {
      if department < count and differs_at(all, sides, account, department) {
        any span: Span { span.accounts.has(account) and @lists(span, department) }
      }
    }
}

fn Mismatches.record(edit self, spans: [Span], department: Department) {
  proved require every key: Span, other: Department {
    if @lists(key, other) { other < department }
  }

  proved require every j in 0..spans.size {
    every i in 0..j { spans[i] != spans[j] }
  }

  claim every key: Span, other: Department {
    @lists(key, other) == ((old self).lists(key, other) or (other == department and spans.has(key)))
  }

  for at, span in spans {
    invariant every key: Span, other: Department {
      @lists(key, other)
        == ((old self).lists(key, other) or (other == department and spans[..at].has(key)))
    }

    prove if @by_span.get(span) is some(listed) {
      every other in listed { @lists(span, other) and other < department }
    }

    @by_span.get_or_insert(span, []).push(department)
  }
}

fn Mismatches.differences(self) -> List<Difference> {
  claim every difference in result { @by_span.get(difference.span) == difference.departments }
  claim every span, departments in @by_span { result.has(Difference { span, departments }) }
  claim every j in 0..result.size {
    every i in 0..j { result[i].span != result[j].span }
  }

  claim are_in_order(result)
  claim every all: Formulas, sides: Sides, count: Size {
    if @are_exact(all, sides, count) { are_right(result, all, sides, count) }
  } by {
    exact_mismatches_are_right(self, result, all, sides, count)
  }

  var differences = @by_span.map((span, departments) => Difference { span, departments })
  differences.sort_by(difference => (difference.span.accounts.first, difference.span.accounts.last))
  differences
}
