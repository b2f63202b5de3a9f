// The lemmas behind the claims of statement.stet.
part of statement

spec fn are_left_regions(regions: [CountedRegion], differences: [Difference]) -> Bool {
  regions.size == differences.size and every at, found in differences {
    regions[at].accounts == found.span.accounts
      and regions[at].departments == found.departments
      and regions[at].weight == found.span.left
  }
}

proof fn differences_from_zero_are_regions(
  loaded: Statement,
  line: Line,
  differences: [Difference],
  regions: [CountedRegion],
  all: Formulas,
  zero: NodeId,
) {
  require all.extends(loaded.formulas), line.node < loaded.formulas.nodes.size
  require all.nodes.get(zero) == :nothing
  require are_left_regions(regions, differences)
  require are_right(
    differences,
    all,
    Sides { left: line.node, right: zero },
    loaded.department_count(),
  )
  claim loaded.are_regions_of(line, regions)

  sides = Sides { left: line.node, right: zero }

  prove every found in differences { found.span.right == 0 } by {
    prove comparison.has_weights(
      all,
      sides,
      found.span,
      found.span.accounts.first,
      found.departments[0],
    )
  }
}

// The weights of the first `count` lines. They show that a file's definitions do have a solution.
spec fn Statement.weights_by_name(
  self,
  count: Int,
  account: Account,
  department: Department,
) -> SpecMap<Text, Weight> {
  decreases max(count, 0)

  line = @lines.get(count - 1) else return SpecMap<Text, Weight>()
  @weights_by_name(count - 1, account, department)
    .with_entry(line.name, Weight { value: @formulas.weight(line.node, account, department) })
}

proof fn Statement.names_have_their_weights(
  self,
  count: Size,
  account: Account,
  department: Department,
) {
  require count <= @lines.size
  require every j, line in @lines {
    every i in 0..j { @lines[i].name != line.name }
  }

  claim every i in 0..count {
    @weights_by_name(count, account, department).get(@lines[i].name)?.value
      == @formulas.weight(@lines[i].node, account, department)
  }

  if count > 0 { @names_have_their_weights(count - 1, account, department) }
}

// The verdict on a check is the verdict on its equation, as that's written in the file.
proof fn Statement.holds_as_written(self, file: File, at: Size) {
  require @means(file), at < @checks.size
  claim @holds(@checks[at]) == meaning.holds(file.equations[at], file)

  prove if @holds(@checks[at]) { meaning.holds(file.equations[at], file) } by {
    prove every point: Point {
      if point.is_among(file.departments) {
        any department: Department { @places(point, department) }
      }
    }

    prove every point: Point {
      if file.departments.is_empty() and point.department is none { @places(point, 0) }
    }
  }

  prove every department: Department, account: Account {
    if department < @department_count() and meaning.holds(file.equations[at], file) {
      @formulas.weight(@checks[at].sides.left, account, department)
        == @formulas.weight(@checks[at].sides.right, account, department)
    }
  } by {
    spec point = Point {
      account,
      department: @departments.get(department),
      groups: SpecSet.of(@groups.all.map(group => group.name))
        .filter(name => @groups.has(name, department)),
      lines: @weights_by_name(@lines.size, account, department),
    }

    @names_have_their_weights(@lines.size, account, department)
    prove @places(point, department) and @agrees(point, department)
    prove point.solves(file)
  }
}
