// What it means for a term to bring an account in. This is only for claims.
import ./comparison { Difference }
import ./coverage { Account }
import ./formulas { Department, Formulas, NodeId }

// A range has the account, and no filter or exclusion on the way up to this node leaves it out.
// That stays true if another term cancels it.
pub spec fn gets_into(all: Formulas, id: NodeId, account: Account, department: Department) -> Bool {
  decreases id

  node = all.nodes.get(id) else return false
  match node {
    :nothing => false
    :accounts(range) => range.first <= account <= range.last
    :subtotal(inner) => gets_into(all, inner, account, department)
    :filtered(inner, filter) => {
      filter.listed.has(department) != filter.is_negated
        and gets_into(all, inner, account, department)
    }
    :combined(:without, kept, excluded) => {
      gets_into(all, kept, account, department) and all.weight(excluded, account, department) == 0
    }
    :combined(:plus | :minus, left, right) => {
      gets_into(all, left, account, department) or gets_into(all, right, account, department)
    }
  }
}

// The pair gets into the node `top` by way of the node `id`.
pub spec fn is_on_route(
  all: Formulas,
  top: NodeId,
  id: NodeId,
  account: Account,
  department: Department,
) -> Bool {
  decreases top

  node = all.nodes.get(top) else return false
  gets_into(all, top, account, department)
    and (id == top or match node {
      :nothing | :accounts(_) => false
      :subtotal(inner) | :filtered(inner, _) | :combined(:without, inner, _) => {
        is_on_route(all, inner, id, account, department)
      }
      :combined(:plus | :minus, left, right) => {
        is_on_route(all, left, id, account, department)
          or is_on_route(all, right, id, account, department)
      }
    })
}

// Some pair of the region gets into the node `top` by way of the node `id`.
pub spec fn brings_in(all: Formulas, top: NodeId, id: NodeId, region: Difference) -> Bool {
  any account: Account, department: Department {
    region.has(account, department) and is_on_route(all, top, id, account, department)
  }
}

// Whatever a formula counts was brought in by a range that has it.
pub proof fn every_weight_has_a_source(
  all: Formulas,
  top: NodeId,
  account: Account,
  department: Department,
) {
  claim if all.weight(top, account, department) != 0 { gets_into(all, top, account, department) }
  claim if gets_into(all, top, account, department) {
    any id, node in all.nodes {
      node is :accounts(range)
        and range.has(account)
        and is_on_route(all, top, id, account, department)
    }
  }

  decreases top

  match all.nodes.get(top) {
    none | some(:nothing) => {}
    some(:accounts(_)) => prove is_on_route(all, top, top, account, department) == gets_into(all, top, account, department)
    some(:subtotal(inner) | :filtered(inner, _)) =>
      every_weight_has_a_source(all, inner, account, department)
    some(:combined(_, left, right)) => {
      every_weight_has_a_source(all, left, account, department)
      every_weight_has_a_source(all, right, account, department)
    }
  }
}
