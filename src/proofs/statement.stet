// The lemmas behind the claims of statement.stet.
part of statement

proof fn differences_from_zero_are_regions(
  loaded: Statement,
  line: Line,
  regions: [Difference],
  all: Formulas,
  zero: NodeId,
) {
  require all.extends(loaded.formulas), line.node < loaded.formulas.nodes.size
  require all.nodes.get(zero) == :nothing
  require are_right(regions, all, Sides { left: line.node, right: zero }, loaded.department_count())
  claim loaded.are_regions_of(line, regions)

  sides = Sides { left: line.node, right: zero }
  prove every account: Account, department: Department {
    all.weight(zero, account, department) == 0
  }

  prove every region in regions { region.span.right == 0 } by {
    prove comparison.has_weights(
      all,
      sides,
      region.span,
      region.span.accounts.first,
      region.departments[0],
    )
  }

  prove every span: Span, department: Department {
    if span.right == 0 {
      comparison.is_run(all, sides, span, department) == loaded.is_run(line, span, department)
    }
  }
}
