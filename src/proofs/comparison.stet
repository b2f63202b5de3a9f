// The lemmas behind the claims of comparison.stet.
part of comparison

// These are all of one department's stretches.
spec fn are_stretches(spans: [Span], all: Formulas, sides: Sides, department: Department) -> Bool {
  (every span in spans { is_stretch(all, sides, span, department) }) and every account: Account {
    if differs_at(all, sides, account, department) {
      any span in spans { span.accounts.has(account) }
    }
  }
}

proof fn recording_stays_exact(
  before: Mismatches,
  after: Mismatches,
  spans: [Span],
  all: Formulas,
  sides: Sides,
  department: Department,
) {
  require department < 1 << 56
  require before.are_exact(all, sides, department), are_stretches(spans, all, sides, department)
  require every key: Span, other: Department {
    after.lists(key, other)
      == (before.lists(key, other) or (other == department and spans.has(key)))
  }

  claim after.are_exact(all, sides, department + 1)
}

proof fn exact_mismatches_are_right(
  found: Mismatches,
  differences: [Difference],
  all: Formulas,
  sides: Sides,
  count: Size,
) {
  require found.are_exact(all, sides, count)
  require every difference in differences {
    found.by_span.get(difference.span) == difference.departments
  }

  require every span, departments in found.by_span {
    differences.has(Difference { span, departments })
  }

  require every j in 0..differences.size {
    every i in 0..j { differences[i].span != differences[j].span }
  }

  claim are_real(differences, all, sides, count)
  claim are_complete(differences, all, sides, count)
  claim are_longest(differences, all, sides, count)
  claim are_disjoint(differences)

  // Regions have different spans, so this is what keeps them from sharing a pair.
  prove every a: Span, b: Span, account: Account, department: Department {
    if is_stretch(all, sides, a, department)
        and is_stretch(all, sides, b, department)
        and a.accounts.has(account)
        and b.accounts.has(account) {
      a == b
    }
  } by {
    // Both are stretches, and they share an account.
    stretches_never_overlap(all, sides, a, b, account, department)
  }

  prove every span: Span, department: Department {
    if department < count and is_stretch(all, sides, span, department) {
      found.lists(span, department)
    }
  }
}

// An account is in just one stretch, since each ends where its weights do.
proof fn stretches_never_overlap(
  all: Formulas,
  sides: Sides,
  a: Span,
  b: Span,
  account: Account,
  department: Department,
) {
  require is_stretch(all, sides, a, department), is_stretch(all, sides, b, department)
  require a.accounts.has(account), b.accounts.has(account)
  claim a == b

  // The two have the same weights at this account, so they end at the same places.
  prove has_weights(all, sides, a, account, department)
    and has_weights(all, sides, b, account, department)
}
