// A statement file as formulas, and what can be asked of it: its differences and its regions.
part building, directory, names, unclear_exclusions, proofs/statement

import bitset { BitSet }
import graph
import scan
import ./comparison { Difference, Sides, are_right, is_rising }
import ./coverage { Account, Range, max_account }
import ./digits { is_number }
import ./formulas { Department, Filter, Formulas, Node, NodeId }
import ./grouping { Group, Groups }
import ./meaning { Point, Weight }
import ./numbering { Numbered, are_numbered, numbered_among, numbered_between }
import ./runs
import ./syntax {
  Definition, Equation, File, GroupDefinition, Member, Name, Operand, Term, spelled,
}

pub data Line { name: Text, node: NodeId }

pub data Check { line_number: Int, sides: Sides, left_label: Text, right_label: Text }

// Where a node was written. Ranges, subtotals, filters and exclusions have a description, such as
// "Payroll adds 6000". The sums that join them have none.
pub data Origin { offset: Size, line_number: Int, description: Text? }

pub data Statement {
  departments: List<Text>,
  groups: Groups,
  run_links: BitSet,  // the departments from which a run may go on to the next
  lines: List<Line>,
  checks: List<Check>,
  formulas: Formulas,
  origins: List<Origin>,  // one for each node
}

// A file that declares no departments has a single one, with no name.
pub fn Statement.department_count(self) -> Size {
  claim result >= 1 and result >= @departments.size

  max(@departments.size, 1)
}

// Both sides' nodes have the same weight everywhere.
pub spec fn Statement.holds(self, check: Check) -> Bool {
  every department: Department, account: Account {
    if department < @department_count() {
      @formulas.weight(check.sides.left, account, department)
        == @formulas.weight(check.sides.right, account, department)
    }
  }
}

// Returns each check's differences.
pub fn Statement.differences(self) -> List<List<Difference>> {
  claim if succeeds { result.size == @checks.size }
  claim if succeeds {
    every at, check in @checks {
      are_right(result[at], @formulas, check.sides, @department_count())
    }
  }

  claim if succeeds {
    every at, check in @checks { result[at].is_empty() == @holds(check) }
  } by {
    comparison.none_just_when_equal(result[at], @formulas, check.sides, @department_count())
  }

  comparison.compare(@formulas, @checks.map(check => check.sides), @department_count())
}

// A region of the chart, throughout which a line has one weight.
pub data CountedRegion { accounts: Range, departments: List<Department>, weight: Int }

spec fn CountedRegion.has(self, account: Account, department: Department) -> Bool {
  @accounts.has(account) and @departments.has(department)
}

// In this department, the line has the region's weight for just as long as the region's accounts go
// on.
pub spec fn Statement.is_stretch(
  self,
  line: Line,
  region: CountedRegion,
  department: Department,
) -> Bool {
  (first, last) = (region.accounts.first, region.accounts.last)
  region.weight != 0
    and (every account: Account {
      if first <= account <= last {
        @formulas.weight(line.node, account, department) == region.weight
      }
    })
    and (first == 0 or @formulas.weight(line.node, first - 1, department) != region.weight)
    and (last == max_account or @formulas.weight(line.node, last + 1, department) != region.weight)
}

// The regions have each pair that the line counts, once and with its weight, and no other pair.
// They're in order of their accounts, and each lists its departments in order and once each.
pub spec fn Statement.are_regions_of(self, line: Line, regions: [CountedRegion]) -> Bool {
  (every region in regions {
    region.departments.size > 0 and is_rising(region.departments) and every department: Department {
      region.departments.has(department)
        == (department < @department_count() and @is_stretch(line, region, department))
    }
  })
    and (every department: Department, account: Account {
      if department < @department_count()
          and @formulas.weight(line.node, account, department) != 0 {
        any region in regions { region.has(account, department) }
      }
    })
    and every j, later in regions {
      every i in 0..j { regions[i].precedes(later) }
    }
}

// It's listed before the later region, and shares no pair with it.
spec fn CountedRegion.precedes(self, later: CountedRegion) -> Bool {
  (a, b) = (@accounts, later.accounts)
  (a.first < b.first or (a.first == b.first and a.last <= b.last))
    and every account: Account, department: Department {
      not (@has(account, department) and later.has(account, department))
    }
}

// Returns the regions that each of these lines counts. They're where it differs from an empty
// formula.
pub fn Statement.regions(self, lines: [Line]) -> List<List<CountedRegion>> {
  require every line in lines { line.node < @formulas.nodes.size }
  claim if succeeds { result.size == lines.size }
  claim if succeeds {
    every at, line in lines { @are_regions_of(line, result[at]) }
  }

  var all = copy @formulas
  zero = all.add(:nothing)
  differences = comparison.compare(
    all,
    lines.map(line => Sides { left: line.node, right: zero }),
    @department_count(),
  )
  spec from_zero = differences
  var regions = List<List<CountedRegion>>()
  for found in take differences { regions.push(left_regions(found)) }

  prove every at, line in lines { @are_regions_of(line, regions[at]) } by {
    differences_from_zero_are_regions(self, line, from_zero[at], regions[at], all, zero)
  }

  regions
}

// Gives each difference's region the weight of its left side. The lists of departments can be long,
// so they're moved and not copied.
fn left_regions(take differences: List<Difference>) -> List<CountedRegion> {
  claim are_left_regions(result, old differences)

  var regions = List<CountedRegion>()
  for found in take differences {
    Difference { span, departments } = take found
    regions.push(CountedRegion { accounts: span.accounts, departments, weight: span.left })
  }

  regions
}

// The point is in the department that has this position.
pub spec fn Statement.places(self, point: Point, department: Department) -> Bool {
  department < @department_count() and point.department == @departments.get(department)
}

// The point supposes just the groups that have this department.
pub spec fn Statement.agrees_on_groups(self, point: Point, department: Department) -> Bool {
  every name: Text { point.groups.has(name) == @groups.has(name, department) }
}

// It also supposes the weight that each line's node has.
pub spec fn Statement.agrees(self, point: Point, department: Department) -> Bool {
  @agrees_on_groups(point, department) and every line in @lines {
    point.line_weight(line.name) == @formulas.weight(line.node, point.account, department)
  }
}

// At this point, each side's node has the weight of the side as it's written.
pub spec fn Check.means(
  self,
  equation: Equation,
  all: Formulas,
  point: Point,
  department: Department,
) -> Bool {
  all.weight(@sides.left, point.account, department) == point.formula_weight(equation.left)
    and all.weight(@sides.right, point.account, department) == point.formula_weight(equation.right)
}

// It has the file's departments, groups, lines and checks, and no others. The departments of its
// groups and the weights of its lines are the only ones that satisfy the file's definitions, and
// each check's sides have their formulas' weights.
pub spec fn Statement.means(self, file: File) -> Bool {
  @departments.size == file.departments.size
    and @groups.all.size == file.groups.size
    and @lines.size == file.definitions.size
    and @checks.size == file.equations.size
    and (every at, name in file.departments { @departments[at] == name.text })
    and (every at, group in file.groups { @groups.all[at].name == group.name.text })
    and (every j, group in @groups.all {
      every i in 0..j { @groups.all[i].name != group.name }
    })
    and (every at, definition in file.definitions { @lines[at].name == definition.name.text })
    and (every j, line in @lines {
      every i in 0..j { @lines[i].name != line.name }
    })
    and every point: Point, department: Department {
      if @places(point, department) {
        @agrees_on_groups(point, department) == point.solves_groups(file.groups)
          and @agrees(point, department) == point.solves(file)
          and if point.solves(file) {
            every at, equation in file.equations {
              @checks[at].means(equation, @formulas, point, department)
            }
          }
      }
    }
}

// The verdict on each check is the verdict on the equation that's written in the file.
pub spec fn Statement.decides(self, file: File) -> Bool {
  @checks.size == file.equations.size and every at, equation in file.equations {
    @holds(@checks[at]) == meaning.holds(equation, file)
  }
}

pub fn read(text: Str) -> Statement {
  claim if succeeds {
    any syntax.parse(parsed) returned file {
      parsed == text and result.means(file) and result.decides(file)
    }
  }

  claim if succeeds {
    any syntax.parse(parsed) returned file { parsed == text and meaning.has_clear_exclusions(file) }
  }

  claim if succeeds { runs.are_links(result.run_links, result.departments) }

  file = syntax.parse(text)
  loaded = build(text, file)
  prove every at, equation in file.equations {
    loaded.holds(loaded.checks[at]) == meaning.holds(equation, file)
  } by {
    loaded.holds_as_written(file, at)
  }

  loaded
}
