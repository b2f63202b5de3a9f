// The terms and lemmas behind the claims of gaps.stet.
part of gaps

// These are just the ranges among those nodes.
spec fn are_ranges_among(ranges: [RangeNode], ids: [NodeId], all: Formulas) -> Bool {
  (every node in ranges {
    ids.has(node.id) and all.nodes.get(node.id) == :accounts(node.range)
  })
    and every id in ids {
      if all.nodes.get(id) is some(:accounts(range)) { ranges.has(RangeNode { id, range }) }
    }
}

// These are just the side's ranges that serve any of the departments.
spec fn are_serving(
  ranges: Ranges,
  all: Formulas,
  side: NodeId,
  departments: [Department],
) -> Bool {
  (every node in ranges.nodes { serving_range(all, side, node.id, departments) == node.range })
    and every id: NodeId {
      if serving_range(all, side, id, departments) is some(range) {
        ranges.nodes.has(RangeNode { id, range })
      }
    }
}

spec fn Served.serves(self, departments: [Department]) -> Bool {
  any department in departments { @departments.has(department) }
}

// Each entry has just the wanted departments that its range serves, and no such range is missing.
spec fn are_served(served: [Served], all: Formulas, side: NodeId, wanted: BitSet) -> Bool {
  (every entry in served {
    all.nodes.get(entry.node.id) == :accounts(entry.node.range) and every department: Department {
      entry.departments.has(department)
        == (wanted.has(department) and passes_filters(all, side, entry.node.id, department))
    }
  })
    and every id: NodeId, department: Department {
      if all.nodes.get(id) is some(:accounts(_))
          and wanted.has(department)
          and passes_filters(all, side, id, department) {
        any entry in served { entry.node.id == id }
      }
    }
}

// Each of these nodes' contributors is among them too.
spec fn are_closed(ids: [NodeId], all: Formulas) -> Bool {
  every id in ids {
    id < all.nodes.size and every inner: NodeId {
      if all.nodes[id].is_fed_by(inner) { ids.has(inner) }
    }
  }
}

spec fn lists(by_node: Map<NodeId, BitSet>, id: NodeId, department: Department) -> Bool {
  by_node.get(id) is some(departments) and departments.has(department)
}

// `inner` contributes to the node `id`, which isn't a filter that stops the department.
spec fn leads_down(all: Formulas, id: NodeId, inner: NodeId, department: Department) -> Bool {
  node = all.nodes.get(id) else return false
  node.is_fed_by(inner)
    and if node is :filtered(_, filter) { filter.listed.has(department) != filter.is_negated }
}

spec fn is_passed_down(by_node: Map<NodeId, BitSet>, all: Formulas, id: NodeId) -> Bool {
  every inner: NodeId, department: Department {
    if lists(by_node, id, department) and leads_down(all, id, inner, department) {
      lists(by_node, inner, department)
    }
  }
}

proof fn route_goes_on(
  all: Formulas,
  top: NodeId,
  id: NodeId,
  inner: NodeId,
  department: Department,
) {
  claim if passes_filters(all, top, id, department) and leads_down(all, id, inner, department) {
    passes_filters(all, top, inner, department)
  }

  decreases top

  match all.nodes.get(top) {
    none | some(:nothing | :accounts(_)) => {}
    some(:subtotal(next) | :filtered(next, _)) => route_goes_on(all, next, id, inner, department)
    some(:combined(_, left, right)) => {
      route_goes_on(all, left, id, inner, department)
      route_goes_on(all, right, id, inner, department)
    }
  }
}

proof fn every_route_is_listed(
  by_node: Map<NodeId, BitSet>,
  all: Formulas,
  top: NodeId,
  id: NodeId,
  department: Department,
) {
  require every key: NodeId { is_passed_down(by_node, all, key) }
  claim if lists(by_node, top, department) and passes_filters(all, top, id, department) {
    lists(by_node, id, department)
  }

  decreases top

  prove every inner: NodeId {
    if lists(by_node, top, department)
        and leads_down(all, top, inner, department)
        and passes_filters(all, inner, id, department) {
      lists(by_node, id, department)
    }
  } by {
    every_route_is_listed(by_node, all, inner, id, department)
  }
}
