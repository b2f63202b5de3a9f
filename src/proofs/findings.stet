// The terms and lemmas behind the claims of findings.stet.
part of findings

// The account is one of the branch's, and gets into its node.
spec fn Reach.carries(self, branch: Branch, account: Account) -> Bool {
  branch.accounts.has(account) and gets_into(@all, branch.id, account, @department)
}

// And it gets there by way of the node `id`.
spec fn Reach.leads(self, branch: Branch, id: NodeId, account: Account) -> Bool {
  branch.accounts.has(account) and is_on_route(@all, branch.id, id, account, @department)
}

spec fn Reach.passes(self, branch: Branch, id: NodeId) -> Bool {
  any account: Account { @leads(branch, id, account) }
}

// What one step does: it finds the last branch's node, if any account gets there, and replaces that
// branch by those below it, apart from any that were followed before.
spec fn Walk.is_step_from(
  self,
  before: Walk,
  reach: Reach,
  found_before: Set<NodeId>,
  found: Set<NodeId>,
) -> Bool {
  branch = before.pending.last() else return false
  node = reach.all.nodes.get(branch.id) else return false
  rest = before.pending[..before.pending.size - 1]
  (every next in rest { @pending.has(next) })
    and (every id: NodeId {
      found.has(id)
        == (found_before.has(id)
          or (id == branch.id and any account: Account { reach.carries(branch, account) }))
    })
    and (every next in @pending {
      rest.has(next)
        or (node.is_fed_by(next.id) and every account: Account {
          if next.accounts.has(account) { reach.carries(branch, account) }
        })
    })
    and (every next in @followed { before.followed.has(next) or @pending.has(next) })
    and every account: Account, id: NodeId {
      if reach.carries(branch, account) and node.is_fed_by(id) {
        any next: Branch {
          next.id == id
            and next.accounts.has(account)
            and (@pending.has(next) or before.followed.has(next))
        }
      }
    }
}

// All that the walk has added to `known`, or is going to, is on a route to the root.
spec fn Walk.is_sound(
  self,
  reach: Reach,
  root: Branch,
  known: Set<NodeId>,
  found: Set<NodeId>,
) -> Bool {
  (every id: NodeId {
    if known.has(id) { found.has(id) }
  })
    and (every id: NodeId {
      if found.has(id) { known.has(id) or reach.passes(root, id) }
    })
    and every branch in @pending { reach.is_below(branch, root) }
}

spec fn Reach.is_below(self, branch: Branch, root: Branch) -> Bool {
  every id: NodeId, account: Account {
    if @leads(branch, id, account) { @leads(root, id, account) }
  }
}

// Nothing is lost below the root, or below a branch that wouldn't be followed again.
spec fn Walk.is_complete(self, reach: Reach, root: Branch, found: Set<NodeId>) -> Bool {
  @will_cover(reach, root, found)
    and every branch in @followed { @will_cover(reach, branch, found) }
}

spec fn Walk.will_cover(self, reach: Reach, start: Branch, found: Set<NodeId>) -> Bool {
  every id: NodeId, account: Account {
    if reach.leads(start, id, account) { found.has(id) or @will_find(reach, start.id, id, account) }
  }
}

// The pending branch is no higher than `top`, so skipping a branch never relies on the one above
// it.
spec fn Walk.will_find(self, reach: Reach, top: NodeId, id: NodeId, account: Account) -> Bool {
  any next in @pending { next.id <= top and reach.leads(next, id, account) }
}

proof fn step_stays_sound(
  reach: Reach,
  root: Branch,
  known: Set<NodeId>,
  before: Walk,
  found_before: Set<NodeId>,
  after: Walk,
  found: Set<NodeId>,
) {
  require before.is_sound(reach, root, known, found_before)
  require after.is_step_from(before, reach, found_before, found)
  claim after.is_sound(reach, root, known, found)

  branch = before.pending[before.pending.size - 1]
  prove reach.is_below(branch, root)
  prove every account: Account {
    if reach.carries(branch, account) { reach.leads(branch, branch.id, account) }
  }

  prove every next in after.pending { before.pending.has(next) or reach.is_below(next, branch) }
}

proof fn step_stays_complete(
  reach: Reach,
  root: Branch,
  before: Walk,
  found_before: Set<NodeId>,
  after: Walk,
  found: Set<NodeId>,
) {
  require before.is_complete(reach, root, found_before)
  require after.is_step_from(before, reach, found_before, found)
  claim after.is_complete(reach, root, found)

  prove every top: NodeId, id: NodeId, account: Account {
    if before.will_find(reach, top, id, account) {
      found.has(id) or after.will_find(reach, top, id, account)
    }
  } by {
    step_loses_nothing(reach, before, found_before, after, found, top, id, account)
  }
}

proof fn step_loses_nothing(
  reach: Reach,
  before: Walk,
  found_before: Set<NodeId>,
  after: Walk,
  found: Set<NodeId>,
  top: NodeId,
  id: NodeId,
  account: Account,
) {
  require every branch in before.followed { before.will_cover(reach, branch, found_before) }
  require after.is_step_from(before, reach, found_before, found)
  require before.will_find(reach, top, id, account)
  claim found.has(id) or after.will_find(reach, top, id, account)

  branch = before.pending[before.pending.size - 1]
  node = reach.all.nodes[branch.id]
  if branch.id <= top and reach.leads(branch, id, account) {
    prove reach.carries(branch, account)
    prove id == branch.id or any inner: NodeId {
      node.is_fed_by(inner) and is_on_route(reach.all, inner, id, account, reach.department)
    }

    prove every next: Branch {
      if node.is_fed_by(next.id)
          and reach.leads(next, id, account)
          and (after.pending.has(next) or before.followed.has(next)) {
        found.has(id) or after.will_find(reach, top, id, account)
      }
    } by {
      prove next.id < branch.id
    }
  }
}
