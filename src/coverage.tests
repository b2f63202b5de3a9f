fn covering(first: Account, last: Account) -> Coverage { Coverage.of(Range { first, last }) }

fn Coverage.then(self, operator: Operator, other: Coverage) -> Coverage {
  combine(operator, self, other) else panic("the tests' weights are small")
}

fn Coverage.changes(self) -> List<(Int, Int)> { @steps.map(step => (Int(step.from), step.weight)) }

test "ranges that overlap count twice where they do" {
  expect covering(10, 29).then(:plus, covering(20, 39)).changes()
    == [(10, 1), (20, 2), (30, 1), (40, 0)]
}

test "ranges that meet become one" {
  expect covering(10, 19).then(:plus, covering(20, 29)) == covering(10, 29)
}

test "a subtraction can go negative, and an exclusion can't" {
  expect covering(10, 29).then(:minus, covering(20, 39)).changes()
    == [(10, 1), (20, 0), (30, -1), (40, 0)]
  expect covering(10, 29).then(:without, covering(20, 39)) == covering(10, 19)
}

test "the first and the last account are like any other" {
  expect covering(0, max_account).then(:minus, covering(1, max_account - 1)).changes()
    == [(0, 1), (1, 0), (max_account, 1)]
}

test "a weight that's too large is refused" {
  heavy = Coverage { steps: [Step { from: 5, weight: Int.max_value() }] }
  expect combine(:plus, heavy, covering(5, 5)) is none
  expect combine(:plus, heavy, covering(4, 4)) is not none
}
