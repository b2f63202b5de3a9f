// Traces each difference back to the terms that caused it. The verdict doesn't depend on this.
import ./comparison { Difference }
import ./coverage { Coverage, Operator, Range }
import ./formulas { Department, Node, NodeId }
import ./statement { Statement }

// Why one side of a check has its weight in a region.
pub data Causes {
  // The nodes by which any of the region's pairs get in, each subtotal before its own terms.
  sources: List<NodeId>,
}

pub data Finding { difference: Difference, left: Causes, right: Causes }

// Explains the differences of each of the statement's checks.
pub fn explain(loaded: Statement, differences: [List<Difference>]) -> List<List<Finding>> {
  var trails = differences.map(found => found.map(_ => (Trail {}, Trail {})))
  for department, positions in by_department(differences) {
    reach = Reach.new(loaded, department)
    for (check, at) in positions {
      sides = loaded.checks[check].sides
      span = differences[check][at].span
      edit pair = trails[check][at]
      pair.0.follow(reach, sides.left, span.accounts)
      pair.1.follow(reach, sides.right, span.accounts)
    }
  }

  nodes = loaded.formulas.nodes
  List.filled_by(differences.size, check => {
    sides = loaded.checks[check].sides
    List.filled_by(differences[check].size, at => {
      (left, right) = trails[check][at]
      Finding {
        difference: differences[check][at],
        left: left.causes(nodes, sides.left),
        right: right.causes(nodes, sides.right),
      }
    })
  })
}

// Returns the positions of each department's differences, so that it's only expanded once more.
fn by_department(differences: [List<Difference>]) -> Map<Department, List<(Size, Size)>> {
  var positions = Map<Department, List<(Size, Size)>>()
  for check, found in differences {
    for at, difference in found {
      for department in difference.departments {
        positions.get_or_insert(department, []).push((check, at))
      }
    }
  }

  positions
}

// The accounts that get into each node in one department. Each has the weight 1, so an account
// that's added and then subtracted is still there to be traced.
type Reach { nodes: [Node], by_node: List<Coverage> }

fn Reach.new(loaded: Statement, department: Department) -> Reach {
  weights = loaded.formulas.expand(department)
  var by_node = List<Coverage>()
  for id, node in loaded.formulas.nodes {
    reached = match node {
      :nothing | :accounts(_) => weights[id]
      :subtotal(inner) => by_node[inner]
      :filtered(inner, filter) if filter.keeps(department) => by_node[inner]
      :filtered(_, _) => Coverage.empty()
      :combined(:without, kept, excluded) =>
        combine_sets(:without, by_node[kept], weights[excluded])
      :combined(:plus | :minus, left, right) => {
        combine_sets(:plus, by_node[left], combine_sets(:without, by_node[right], by_node[left]))
      }
    }

    by_node.push(reached)
  }

  Reach { nodes: loaded.formulas.nodes, by_node }
}

fn combine_sets(operator: Operator, left: Coverage, right: Coverage) -> Coverage {
  coverage.combine(operator, left, right) else panic("a reach's weights are 0 or 1")
}

// What's known about one side of one difference, from the departments that have been traced.
type Trail { sources: Set<NodeId> = Set() }

fn Trail.follow(edit self, reach: Reach, side: NodeId, accounts: Range) {
  // Shared subtotals can make exponentially many routes, so no part of one is followed twice.
  var pending: List<(NodeId, Range)> = [(side, accounts)], followed = Set<(NodeId, Range)>()
  while pending.pop() is some((id, range)) {
    node = reach.nodes[id]
    for part in reach.by_node[id].counted_within(range) {
      @sources.add(id)
      if node is :subtotal(inner) and not followed.add((inner, part)) { continue }
      for contributor in node.contributors() { pending.push((contributor, part)) }
    }
  }
}

fn Trail.causes(self, nodes: [Node], side: NodeId) -> Causes {
  Causes { sources: in_reading_order(nodes, side, id => @sources.has(id)) }
}

// Lists a side's nodes once each, depth first, going only through those that are wanted.
fn in_reading_order(nodes: [Node], side: NodeId, is_wanted: fn(NodeId) -> Bool) -> List<NodeId> {
  var pending: List<NodeId> = [side], listed = Set<NodeId>()
  while pending.pop() is some(id) {
    if is_wanted(id) and listed.add(id) { pending.append(nodes[id].contributors().reversed()) }
  }

  listed.keys()
}
