// What it means for a term to bring an account in, or to serve a region. This is only for claims.
import ./comparison { Difference }
import ./coverage { Account, Range }
import ./formulas { Department, Formulas, NodeId }

// A range has the account, and no filter or exclusion on the way up to this node leaves it out.
// That stays true if another term cancels it.
pub spec fn gets_into(all: Formulas, id: NodeId, account: Account, department: Department) -> Bool {
  decreases id

  node = all.nodes.get(id) else return false
  match node {
    :nothing => false
    :accounts(range) => range.first <= account <= range.last
    :subtotal(inner) => gets_into(all, inner, account, department)
    :filtered(inner, filter) => {
      filter.listed.has(department) != filter.is_negated
        and gets_into(all, inner, account, department)
    }
    :combined(:without, kept, excluded) => {
      gets_into(all, kept, account, department) and all.weight(excluded, account, department) == 0
    }
    :combined(:plus | :minus, left, right) => {
      gets_into(all, left, account, department) or gets_into(all, right, account, department)
    }
  }
}

// None of these accounts gets into the node, in any department.
pub spec fn is_never_brought_in(all: Formulas, id: NodeId, accounts: Range) -> Bool {
  every account: Account, department: Department {
    not (accounts.has(account) and gets_into(all, id, account, department))
  }
}

// The pair gets into the node `top` by way of the node `id`.
pub spec fn is_on_route(
  all: Formulas,
  top: NodeId,
  id: NodeId,
  account: Account,
  department: Department,
) -> Bool {
  decreases top

  node = all.nodes.get(top) else return false
  gets_into(all, top, account, department)
    and (id == top or match node {
      :nothing | :accounts(_) => false
      :subtotal(inner) | :filtered(inner, _) | :combined(:without, inner, _) => {
        is_on_route(all, inner, id, account, department)
      }
      :combined(:plus | :minus, left, right) => {
        is_on_route(all, left, id, account, department)
          or is_on_route(all, right, id, account, department)
      }
    })
}

// Some pair of the region gets into the node `top` by way of the node `id`.
pub spec fn brings_in(all: Formulas, top: NodeId, id: NodeId, region: Difference) -> Bool {
  any account: Account, department: Department {
    region.has(account, department) and is_on_route(all, top, id, account, department)
  }
}

// The department passes every filter on some route from the node `id` up to the node `top`.
// Exclusions play no part in that.
pub spec fn passes_filters(all: Formulas, top: NodeId, id: NodeId, department: Department) -> Bool {
  decreases top

  node = all.nodes.get(top) else return false
  id == top or match node {
    :nothing | :accounts(_) => false
    :subtotal(inner) | :combined(:without, inner, _) => passes_filters(all, inner, id, department)
    :filtered(inner, filter) => {
      filter.listed.has(department) != filter.is_negated
        and passes_filters(all, inner, id, department)
    }
    :combined(:plus | :minus, left, right) => {
      passes_filters(all, left, id, department) or passes_filters(all, right, id, department)
    }
  }
}

// The accounts of the node `id`, if it's a range that serves any of these departments on the side.
pub spec fn serving_range(
  all: Formulas,
  side: NodeId,
  id: NodeId,
  departments: [Department],
) -> Range? {
  some(:accounts(range)) = all.nodes.get(id) else return none
  serves = any department in departments { passes_filters(all, side, id, department) }
  if serves { range } else { none }
}

// Of the side's ranges that serve the region, these are the nearest below it and above it. There's
// neither if one that serves it has any of its accounts.
pub spec fn are_nearest(
  below: NodeId?,
  above: NodeId?,
  all: Formulas,
  side: NodeId,
  region: Difference,
) -> Bool {
  (accounts, departments) = (region.span.accounts, region.departments)
  is_in_gap = every id: NodeId {
    if serving_range(all, side, id, departments) is some(range) {
      range.last < accounts.first or accounts.last < range.first
    }
  }

  if not is_in_gap { return below is none and above is none }

  lower = if below is some(id) { serving_range(all, side, id, departments) } else { none }
  higher = if above is some(id) { serving_range(all, side, id, departments) } else { none }
  (below is none or (lower is some(range) and range.last < accounts.first))
    and (above is none or (higher is some(range) and accounts.last < range.first))
    and every id: NodeId {
      if serving_range(all, side, id, departments) is some(range) {
        if range.last < accounts.first {
          lower is some(nearest) and range.last <= nearest.last
        } else {
          higher is some(nearest) and nearest.first <= range.first
        }
      }
    }
}

// Whatever a formula counts was brought in by a range that has it.
pub proof fn every_weight_has_a_source(
  all: Formulas,
  top: NodeId,
  account: Account,
  department: Department,
) {
  claim if all.weight(top, account, department) != 0 { gets_into(all, top, account, department) }
  claim if gets_into(all, top, account, department) {
    any id, node in all.nodes {
      node is :accounts(range)
        and range.has(account)
        and is_on_route(all, top, id, account, department)
    }
  }

  decreases top

  match all.nodes.get(top) {
    none | some(:nothing) => {}
    some(:accounts(_)) => prove is_on_route(all, top, top, account, department) == gets_into(all, top, account, department)
    some(:subtotal(inner) | :filtered(inner, _)) =>
      every_weight_has_a_source(all, inner, account, department)
    some(:combined(_, left, right)) => {
      every_weight_has_a_source(all, left, account, department)
      every_weight_has_a_source(all, right, account, department)
    }
  }
}

// A walk that stops only where the pair doesn't get through has listed all of the pair's routes.
pub proof fn routes_are_listed(
  all: Formulas,
  ids: [NodeId],
  top: NodeId,
  account: Account,
  department: Department,
) {
  require if gets_into(all, top, account, department) { ids.has(top) }
  require every id in ids {
    every inner: NodeId {
      if all.nodes.get(id) is some(node)
          and node.is_fed_by(inner)
          and is_on_route(all, top, inner, account, department) {
        ids.has(inner)
      }
    }
  }

  claim every id: NodeId {
    if is_on_route(all, top, id, account, department) { ids.has(id) }
  }

  decreases top

  if gets_into(all, top, account, department) {
    prove every inner: NodeId {
      if all.nodes[top].is_fed_by(inner) {
        every id: NodeId {
          if is_on_route(all, inner, id, account, department) { ids.has(id) }
        }
      }
    } by {
      routes_are_listed(all, ids, inner, account, department)
    }
  }
}
