// The terms and lemmas behind the claims of findings.stet.
part of findings

// The account is one of the branch's, and gets into its node.
spec fn Reach.carries(self, branch: Branch, account: Account) -> Bool {
  branch.accounts.has(account) and gets_into(@all, branch.id, account, @department)
}

// And it gets there by way of the node `id`.
spec fn Reach.leads(self, branch: Branch, id: NodeId, account: Account) -> Bool {
  branch.accounts.has(account) and is_on_route(@all, branch.id, id, account, @department)
}

spec fn Reach.passes(self, branch: Branch, id: NodeId) -> Bool {
  any account: Account { @leads(branch, id, account) }
}

// What one step does: it finds the last branch's node, if any account gets there, and replaces that
// branch by those below it, apart from any that were followed before.
spec fn Walk.is_step_from(
  self,
  before: Walk,
  reach: Reach,
  found_before: Set<NodeId>,
  found: Set<NodeId>,
) -> Bool {
  branch = before.pending.last() else return false
  node = reach.all.nodes.get(branch.id) else return false
  rest = before.pending[..before.pending.size - 1]
  (every next in rest { @pending.has(next) })
    and (every id: NodeId {
      found.has(id)
        == (found_before.has(id)
          or (id == branch.id and any account: Account { reach.carries(branch, account) }))
    })
    and (every next in @pending {
      rest.has(next)
        or (node.is_fed_by(next.id) and every account: Account {
          if next.accounts.has(account) { reach.carries(branch, account) }
        })
    })
    and (every next in @followed { before.followed.has(next) or @pending.has(next) })
    and every account: Account, id: NodeId {
      if reach.carries(branch, account) and node.is_fed_by(id) {
        any next: Branch {
          next.id == id
            and next.accounts.has(account)
            and (@pending.has(next) or before.followed.has(next))
        }
      }
    }
}

// All that the walk has added to `known`, or is going to, is on a route to the root.
spec fn Walk.is_sound(
  self,
  reach: Reach,
  root: Branch,
  known: Set<NodeId>,
  found: Set<NodeId>,
) -> Bool {
  (every id: NodeId {
    if known.has(id) { found.has(id) }
  })
    and (every id: NodeId {
      if found.has(id) { known.has(id) or reach.passes(root, id) }
    })
    and every branch in @pending { reach.is_below(branch, root) }
}

spec fn Reach.is_below(self, branch: Branch, root: Branch) -> Bool {
  every id: NodeId, account: Account {
    if @leads(branch, id, account) { @leads(root, id, account) }
  }
}

// Nothing is lost below the root, or below a branch that wouldn't be followed again.
spec fn Walk.is_complete(self, reach: Reach, root: Branch, found: Set<NodeId>) -> Bool {
  @will_cover(reach, root, found)
    and every branch in @followed { @will_cover(reach, branch, found) }
}

spec fn Walk.will_cover(self, reach: Reach, start: Branch, found: Set<NodeId>) -> Bool {
  every id: NodeId, account: Account {
    if reach.leads(start, id, account) { found.has(id) or @will_find(reach, start.id, id, account) }
  }
}

// The pending branch is no higher than `top`, so skipping a branch never relies on the one above
// it.
spec fn Walk.will_find(self, reach: Reach, top: NodeId, id: NodeId, account: Account) -> Bool {
  any next in @pending { next.id <= top and reach.leads(next, id, account) }
}

proof fn step_stays_sound(
  reach: Reach,
  root: Branch,
  known: Set<NodeId>,
  before: Walk,
  found_before: Set<NodeId>,
  after: Walk,
  found: Set<NodeId>,
) {
  require before.is_sound(reach, root, known, found_before)
  require after.is_step_from(before, reach, found_before, found)
  claim after.is_sound(reach, root, known, found)
}

proof fn step_stays_complete(
  reach: Reach,
  root: Branch,
  before: Walk,
  found_before: Set<NodeId>,
  after: Walk,
  found: Set<NodeId>,
) {
  require before.is_complete(reach, root, found_before)
  require after.is_step_from(before, reach, found_before, found)
  claim after.is_complete(reach, root, found)

  prove every top: NodeId, id: NodeId, account: Account {
    if before.will_find(reach, top, id, account) {
      found.has(id) or after.will_find(reach, top, id, account)
    }
  } by {
    step_loses_nothing(reach, before, found_before, after, found, top, id, account)
  }
}

proof fn step_loses_nothing(
  reach: Reach,
  before: Walk,
  found_before: Set<NodeId>,
  after: Walk,
  found: Set<NodeId>,
  top: NodeId,
  id: NodeId,
  account: Account,
) {
  require every branch in before.followed { before.will_cover(reach, branch, found_before) }
  require after.is_step_from(before, reach, found_before, found)
  require before.will_find(reach, top, id, account)
  claim found.has(id) or after.will_find(reach, top, id, account)

  branch = before.pending[before.pending.size - 1]
  node = reach.all.nodes[branch.id]
  if branch.id <= top and reach.leads(branch, id, account) {
    prove reach.carries(branch, account)
    prove id == branch.id or any inner: NodeId {
      node.is_fed_by(inner) and is_on_route(reach.all, inner, id, account, reach.department)
    }

    prove every next: Branch {
      if node.is_fed_by(next.id)
          and reach.leads(next, id, account)
          and (after.pending.has(next) or before.followed.has(next)) {
        found.has(id) or after.will_find(reach, top, id, account)
      }
    } by {
      prove next.id < branch.id
    }
  }
}

// The trail blames no node wrongly, and only gives up on accounts that nothing brings in.
spec fn Trail.is_sound(self, all: Formulas, root: NodeId, region: Difference) -> Bool {
  @accounts == region.span.accounts
    and (every id in @on_routes { brings_in(all, root, id, region) })
    and if @standing is :absent { is_never_brought_in(all, root, @accounts) }
}

// The trail has all of this department's routes.
spec fn Trail.has_traced(self, all: Formulas, root: NodeId, department: Department) -> Bool {
  every id: NodeId, account: Account {
    if @accounts.has(account) and is_on_route(all, root, id, account, department) {
      @on_routes.has(id)
    }
  }
}

// It blames no node wrongly, and has the routes of all the region's departments.
spec fn Trail.is_complete(self, all: Formulas, root: NodeId, region: Difference) -> Bool {
  @is_sound(all, root, region)
    and every department in region.departments { @has_traced(all, root, department) }
}

spec fn Side.is_sound(self, all: Formulas, differences: [Difference]) -> Bool {
  @trails.size == differences.size
    and every at, trail in @trails { trail.is_sound(all, @root, differences[at]) }
}

// It's sound, and the differences at these positions all have the reach's department.
spec fn Side.can_search(self, reach: Reach, differences: [Difference], positions: [Size]) -> Bool {
  @is_sound(reach.all, differences) and every at in positions {
    at < differences.size and differences[at].departments.has(reach.department)
  }
}

spec fn Side.has_traced(self, all: Formulas, position: Size, department: Department) -> Bool {
  @trails.get(position) is some(trail) and trail.has_traced(all, @root, department)
}

spec fn lists(index: Map<Department, List<Size>>, department: Department, position: Size) -> Bool {
  index.get(department) is some(positions) and positions.has(position)
}

spec fn is_index_of(index: Map<Department, List<Size>>, differences: [Difference]) -> Bool {
  every department: Department, position: Size {
    lists(index, department, position)
      == (position < differences.size and differences[position].departments.has(department))
  }
}

spec fn Inquiry.is_sound(self, all: Formulas) -> Bool {
  is_index_of(@by_department, @differences)
    and @left.is_sound(all, @differences)
    and @right.is_sound(all, @differences)
    and @left.gaps.size == @differences.size
    and @right.gaps.size == @differences.size
    and every at, difference in @differences {
      @left.gaps[at].is_right(all, @left.root, difference, difference.span.left)
        and @right.gaps[at].is_right(all, @right.root, difference, difference.span.right)
    }
}

spec fn Inquiry.is_about(self, all: Formulas, sides: Sides, differences: [Difference]) -> Bool {
  @is_sound(all)
    and @differences == differences
    and @left.root == sides.left
    and @right.root == sides.right
}

spec fn Inquiry.has_searched(self, all: Formulas, department: Department) -> Bool {
  every at, difference in @differences {
    if difference.departments.has(department) {
      @left.has_traced(all, at, department) and @right.has_traced(all, at, department)
    }
  }
}

spec fn are_alike(all: Formulas, one: Department, other: Department) -> Bool {
  every node in all.nodes {
    if node is :filtered(_, filter) { filter.listed.has(one) == filter.listed.has(other) }
  }
}

proof fn alike_departments_agree(all: Formulas, one: Department, other: Department, top: NodeId) {
  require are_alike(all, one, other)
  claim every account: Account {
    all.weight(top, account, one) == all.weight(top, account, other)
  }

  claim every account: Account {
    gets_into(all, top, account, one) == gets_into(all, top, account, other)
  }

  claim every id: NodeId, account: Account {
    is_on_route(all, top, id, account, one) == is_on_route(all, top, id, account, other)
  }

  decreases top

  match all.nodes.get(top) {
    none | some(:nothing | :accounts(_)) => {}
    some(:subtotal(inner) | :filtered(inner, _)) => alike_departments_agree(all, one, other, inner)
    some(:combined(_, left, right)) => {
      alike_departments_agree(all, one, other, left)
      alike_departments_agree(all, one, other, right)
    }
  }
}

proof fn alike_departments_are_searched(
  inquiry: Inquiry,
  all: Formulas,
  sides: Sides,
  differences: [Difference],
  count: Size,
  searched: [Department],
) {
  require inquiry.is_about(all, sides, differences), are_longest(differences, all, sides, count)
  require every chosen in searched { chosen < count and inquiry.has_searched(all, chosen) }
  require every difference in differences {
    every department in difference.departments {
      any chosen in searched { are_alike(all, department, chosen) }
    }
  }

  claim every department: Department { inquiry.has_searched(all, department) }

  prove every department: Department, chosen: Department {
    if searched.has(chosen) and are_alike(all, department, chosen) {
      inquiry.has_searched(all, department)
    }
  } by {
    alike_departments_agree(all, department, chosen, sides.left)
    alike_departments_agree(all, department, chosen, sides.right)
    prove every difference in differences {
      if difference.departments.has(department) { difference.departments.has(chosen) }
    }
  }
}
