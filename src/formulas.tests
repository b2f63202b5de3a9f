const sales = 0
const admin = 1
const wages = Range { first: 6000, last: 6099 }

test "an account that's added twice and subtracted once counts once" {
  var all = Formulas.new()
  once = all.add(:accounts(wages))
  twice = all.add(:combined(:plus, once, once))
  nested = all.add(:subtotal(twice))
  total = all.add(:combined(:minus, nested, once))
  expect all.expand(sales)[total] == Frozen.of(Coverage.of(wages))
}

test "a filter keeps its departments, or all the others" {
  var all = Formulas.new()
  everywhere = all.add(:accounts(wages))
  in_sales = all.add(:filtered(everywhere, Filter { listed: [sales] }))
  elsewhere = all.add(:filtered(everywhere, Filter { listed: [sales], is_negated: true }))
  expect all.expand(sales)[in_sales] == Frozen.of(Coverage.of(wages))
  expect all.expand(admin)[in_sales] == Frozen.of(Coverage.empty())
  expect all.expand(sales)[elsewhere] == Frozen.of(Coverage.empty())
  expect all.expand(admin)[elsewhere] == Frozen.of(Coverage.of(wages))
}

test "an exclusion removes an account however often it was counted" {
  var all = Formulas.new()
  once = all.add(:accounts(wages))
  twice = all.add(:combined(:plus, once, once))
  rest = all.add(:combined(:without, twice, once))
  expect all.expand(sales)[rest] == Frozen.of(Coverage.empty())
}

test "doubling 63 times overflows, and names the node" {
  var all = Formulas.new()
  var total = all.add(:accounts(wages))
  for _ in 0..63 { total = all.add(:combined(:plus, total, total)) }
  expect all.expand(sales) fails WeightOverflow { node: 63 }
}
