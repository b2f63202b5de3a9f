import ./coverage { Range }
import ./formulas { Filter }

fn Formulas.range(edit self, first: Account, last: Account) -> NodeId {
  @add(:accounts(Range { first, last }))
}

fn omission(first: Account, last: Account, take departments: List<Department>) -> Difference {
  Difference { span: Span { accounts: Range { first, last }, left: 0, right: 1 }, departments }
}

test "a gap between two ranges is one difference, for all departments" {
  var all = Formulas.new()
  low = all.range(100, 149)
  high = all.range(151, 199)
  left = all.add(:combined(:plus, low, high))
  right = all.range(100, 199)
  expect compare(all, [Sides { left, right }, Sides { left, right: left }], 3)
    == [[omission(150, 150, [0, 1, 2])], []]
}

test "differences are in order of accounts, whichever department has them" {
  var all = Formulas.new()
  low = all.range(100, 149)
  high = all.range(150, 199)
  low_in_first = all.add(:filtered(low, Filter { listed: [0] }))
  high_in_second = all.add(:filtered(high, Filter { listed: [1] }))
  left = all.add(:combined(:plus, low_in_first, high_in_second))
  right = all.range(100, 199)
  expect compare(all, [Sides { left, right }], 3)
    == [[omission(100, 149, [1]), omission(100, 199, [2]), omission(150, 199, [0])]]
}
