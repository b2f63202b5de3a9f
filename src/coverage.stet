// A weight for every account number, stored as the accounts at which the weight changes. Its size
// depends on how many ranges were written, and not on how wide they are.

pub const max_account = 999_999_999_999_999_999

pub type Account = Int where 0 <= it <= max_account

// Both ends are included.
pub data Range { first: Account, last: Account } where first <= last

pub Range is Shown {
  fn text(self) -> Text {
    if @first == @last { "{@first}" } else { "{@first}..{@last}" }
  }
}

pub fn Range.has(self, account: Account) -> Bool { @first <= account <= @last }

// The weight holds from this account up to the next step.
data Step { from: Account, weight: Int }

// Accounts before the first step have the weight 0.
pub type Coverage { steps: List<Step> }
  claim is_rising(@steps)

  // A step that changed nothing would split a region in two.
  claim every i, step in @steps {
    step.weight != if i == 0 { 0 } else { @steps[i - 1].weight }
  }

spec fn is_rising(steps: [Step]) -> Bool {
  every j in 0..steps.size {
    every i in 0..j { steps[i].from < steps[j].from }
  }
}

spec fn weight_in(steps: [Step], account: Int) -> Int {
  step = steps.last() else return 0
  if step.from <= account { step.weight } else { weight_in(steps[..steps.size - 1], account) }
}

pub spec fn Coverage.weight(self, account: Int) -> Int { weight_in(@steps, account) }

pub fn Coverage.empty() -> Coverage {
  claim every account: Account { result.weight(account) == 0 }

  Coverage { steps: [] }
}

pub fn Coverage.of(range: Range) -> Coverage {
  claim every account: Account {
    result.weight(account) == if range.has(account) { 1 } else { 0 }
  }

  var steps: List<Step> = [Step { from: range.first, weight: 1 }]
  if range.last < max_account { steps.push(Step { from: range.last + 1, weight: 0 }) }
  Coverage { steps }
}

// A range over which each of two coverages has a single weight.
pub data Span { accounts: Range, left: Int, right: Int }

spec fn is_true_of(span: Span, left: Coverage, right: Coverage) -> Bool {
  every account: Account {
    if span.accounts.has(account) {
      left.weight(account) == span.left and right.weight(account) == span.right
    }
  }
}

// One of the two weights is different for the account before this one, if both accounts exist.
spec fn is_border(left: Coverage, right: Coverage, account: Int) -> Bool {
  account == 0
    or account == max_account + 1
    or left.weight(account - 1) != left.weight(account)
    or right.weight(account - 1) != right.weight(account)
}

// The span couldn't be made longer at either end.
spec fn is_longest(span: Span, left: Coverage, right: Coverage) -> Bool {
  is_border(left, right, span.accounts.first) and is_border(left, right, span.accounts.last + 1)
}

// The first account after the first `count` spans.
spec fn end_of(spans: [Span], count: Int) -> Int {
  if 0 < count <= spans.size { spans[count - 1].accounts.last + 1 } else { 0 }
}

// A coverage with n steps has n + 1 stretches of one weight. Stretch i ends just before step i.
fn Coverage.stretch_weight(self, stretch: Size) -> Int {
  if stretch == 0 { 0 } else { @steps[stretch - 1].weight }
}

fn Coverage.stretch_end(self, stretch: Size) -> Int {
  if stretch < @steps.size { @steps[stretch].from } else { max_account + 1 }
}

// Returns the parts of a range whose weight isn't 0.
pub fn Coverage.counted_within(self, range: Range) -> List<Range> {
  claim every account: Account {
    (any part in result { part.has(account) }) == (range.has(account) and @weight(account) != 0)
  }

  var parts = List<Range>(), first = Int(range.first)
  var stretch = Size(@steps.partition_point(step => step.from <= range.first))
  while first <= range.last {
    invariant first > range.last
      or (stretch <= @steps.size
        and first < @stretch_end(stretch)
        and (stretch == 0 or @steps[stretch - 1].from <= first))
    invariant every account: Account {
      (any part in parts { part.has(account) })
        == (range.first <= account < first and @weight(account) != 0)
    }

    end = min(@stretch_end(stretch), range.last + 1)
    if @stretch_weight(stretch) != 0 { parts.push(Range { first, last: end - 1 }) }
    first = end
    stretch += 1
  }

  parts
}

proof fn stretch_is_level(steps: [Step], stretch: Int) {
  require is_rising(steps), 0 <= stretch <= steps.size
  claim every account: Account {
    if (stretch == 0 or steps[stretch - 1].from <= account)
        and (stretch == steps.size or account < steps[stretch].from) {
      weight_in(steps, account) == if stretch == 0 { 0 } else { steps[stretch - 1].weight }
    }
  }

  if stretch < steps.size { stretch_is_level(steps[..steps.size - 1], stretch) }
}

proof fn weight_changes_at_step(covered: Coverage, step: Size) {
  claim if covered.steps.get(step) is some(found) {
    covered.weight(found.from - 1) != covered.weight(found.from) or found.from == 0
  }
}

// Cuts all the account numbers into spans, just where either weight changes.
fn align(left: Coverage, right: Coverage) -> List<Span> {
  claim every span in result {
    is_true_of(span, left, right) and is_longest(span, left, right)
  }

  claim every i in 0..result.size { result[i].accounts.first == end_of(result, i) }
  claim end_of(result, result.size) == max_account + 1

  var spans = List<Span>(), first = 0
  var on_left: Size = 0, on_right: Size = 0
  spans.reserve(left.steps.size + right.steps.size + 1)
  while first <= max_account {
    invariant first == end_of(spans, spans.size)
    invariant on_left == 0 or left.steps[on_left - 1].from <= first
    invariant on_right == 0 or right.steps[on_right - 1].from <= first

    // Neither side is ever more than one step behind, so the `if`s below are enough to catch up.
    invariant on_left == left.steps.size or first <= left.steps[on_left].from

    // The same goes for the right side.
    invariant on_right == right.steps.size or first <= right.steps[on_right].from

    if left.steps.get(on_left)?.from == first { on_left += 1 }
    if right.steps.get(on_right)?.from == first { on_right += 1 }

    proof stretch_is_level(left.steps, on_left)
    proof stretch_is_level(right.steps, on_right)
    proof weight_changes_at_step(left, on_left)
    proof weight_changes_at_step(right, on_right)
    end = min(left.stretch_end(on_left), right.stretch_end(on_right))
    spans.push(Span {
      accounts: Range { first, last: end - 1 },
      left: left.stretch_weight(on_left),
      right: right.stretch_weight(on_right),
    })

    first = end
  }

  spans
}

pub type Operator = plus | minus | without

pub spec fn Operator.exact(self, left: Int, right: Int) -> Int {
  match self {
    :plus => left + right
    :minus => left - right
    :without => if right == 0 { left } else { 0 }
  }
}

fn Operator.apply(self, left: Int, right: Int) -> Int? {
  match self {
    :plus => left.checked_add(right)
    :minus => left.checked_sub(right)
    :without => if right == 0 { left } else { 0 }
  }
}

spec fn fits(weight: Int) -> Bool { Int.min_value() <= weight <= Int.max_value() }

// Returns none if a weight doesn't fit in an Int.
pub fn combine(operator: Operator, left: Coverage, right: Coverage) -> Coverage? {
  claim if result is some(combined) {
    every account: Account {
      combined.weight(account) == operator.exact(left.weight(account), right.weight(account))
    }
  }

  claim if result is none {
    any account: Account {
      not fits(operator.exact(left.weight(account), right.weight(account)))
    }
  }

  spans = align(left, right)
  var steps = List<Step>(), previous = 0
  steps.reserve(spans.size)
  for at, span in spans {
    invariant every step in steps { step.from < end_of(spans, at) }
    invariant previous == if steps.is_empty() { 0 } else { steps[steps.size - 1].weight }
    invariant every account: Account {
      weight_in(steps, account)
        == if account < end_of(spans, at) {
          operator.exact(left.weight(account), right.weight(account))
        } else {
          previous
        }
    }

    weight = try operator.apply(span.left, span.right)
    if weight != previous { steps.push(Step { from: span.accounts.first, weight }) }
    previous = weight
  }

  Coverage { steps }
}

// These are the longest spans in which the two have different weights, and none is missing.
pub spec fn are_mismatches(spans: [Span], left: Coverage, right: Coverage) -> Bool {
  (every span in spans {
    span.left != span.right and is_true_of(span, left, right) and is_longest(span, left, right)
  })
    and every account: Account {
      if left.weight(account) != right.weight(account) {
        any span in spans { span.accounts.has(account) }
      }
    }
}

// Returns the spans in which the two have different weights, in order.
pub fn mismatches(left: Coverage, right: Coverage) -> List<Span> {
  claim are_mismatches(result, left, right)
  claim every j in 0..result.size {
    every i in 0..j { result[i].accounts.last < result[j].accounts.first }
  }

  spans = align(left, right)
  proof spans_leave_no_gap(spans, spans.size)
  spans.filter(span => span.left != span.right)
}

proof fn spans_leave_no_gap(spans: [Span], count: Int) {
  require 0 <= count <= spans.size
  require every i in 0..spans.size { spans[i].accounts.first == end_of(spans, i) }
  claim every account: Account {
    if account < end_of(spans, count) {
      any span in spans { span.accounts.has(account) }
    }
  }

  if count > 0 { spans_leave_no_gap(spans, count - 1) }
}
