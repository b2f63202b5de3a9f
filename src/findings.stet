// Traces each difference back to the terms that caused it. The verdict doesn't depend on this.
part proofs/findings

import ./comparison { Difference, Sides }
import ./coverage { Account, Coverage, Operator, Range }
import ./formulas { Department, Formulas, Node, NodeId }
import ./routes { gets_into, is_on_route }
import ./statement { Statement }

// Why one side of a check has its weight in a region.
pub data Causes {
  // The ranges and subtotals by which any of the region's pairs get in, each subtotal before its
  // own terms.
  sources: List<NodeId> = [],

  // If the weight is 0, the filters and exclusions that stop any of them.
  barriers: List<NodeId> = [],

  // If none of the side's ranges has the accounts, the ranges that they fall between.
  range_below: NodeId? = none,
  range_above: NodeId? = none,
}

pub data Finding { difference: Difference, left: Causes, right: Causes }

// Explains the differences of each of the statement's checks.
pub fn explain(loaded: Statement, differences: [List<Difference>]) -> List<List<Finding>> {
  nodes = loaded.formulas.nodes
  var inquiries = Map<Size, Inquiry>(), departments = Set<Department>()
  for check, found in differences {
    if found.is_empty() { continue }
    inquiries[check] = Inquiry.new(nodes, loaded.checks[check].sides, found)
    for difference in found { departments.extend(difference.departments) }
  }

  var searched = Set<List<Bool>>()
  for department in departments {
    // Departments that every filter treats alike have the same differences, for the same reasons.
    if not searched.add(filter_results(nodes, department)) { continue }

    reach = Reach.new(loaded.formulas, department)
    for _, edit inquiry in inquiries { inquiry.search(reach, department) }
  }

  List.filled_by(differences.size, check => inquiries.get(check)?.findings(nodes) else [])
}

fn filter_results(nodes: [Node], department: Department) -> List<Bool> {
  nodes.filter_map(node => if node is :filtered(_, filter) {
    filter.keeps(department)
  } else {
    none
  })
}

// The search for the causes of one check's differences.
type Inquiry {
  differences: [Difference],
  by_department: Map<Department, List<Size>>,  // positions in `differences`
  left: Side,
  right: Side,
  trails: List<(Trail, Trail)>,  // the left and right one for each difference
}

fn Inquiry.new(nodes: [Node], sides: Sides, differences: [Difference]) -> Inquiry {
  var by_department = Map<Department, List<Size>>()
  for at, difference in differences {
    for department in difference.departments {
      by_department.get_or_insert(department, []).push(at)
    }
  }

  left = Side.new(nodes, sides.left)
  right = Side.new(nodes, sides.right)
  trails = differences.map(difference => {
    span = difference.span
    (Trail.new(left, span.accounts, span.left), Trail.new(right, span.accounts, span.right))
  })

  Inquiry { differences, by_department, left, right, trails }
}

fn Inquiry.search(edit self, reach: Reach, department: Department) {
  positions = @by_department.get(department) else return
  for at in positions {
    @trails[at].0.search(reach, @left)
    @trails[at].1.search(reach, @right)
  }
}

fn Inquiry.findings(self, nodes: [Node]) -> List<Finding> {
  List.filled_by(@differences.size, at => Finding {
    difference: @differences[at],
    left: @trails[at].0.causes(nodes, @left),
    right: @trails[at].1.causes(nodes, @right),
  })
}

// The accounts that get into each node in one department. Each has the weight 1, so an account
// that's added and then subtracted is still there to be traced.
type Reach { all: read Formulas, department: Department, by_node: List<Frozen<Coverage>> }
  claim @by_node.size == @all.nodes.size and are_reaches(@by_node, @all, @department)

spec fn are_reaches(by_node: [Frozen<Coverage>], all: Formulas, department: Department) -> Bool {
  every id, reached in by_node {
    every account: Account {
      reached.weight(account) == if gets_into(all, id, account, department) { 1 } else { 0 }
    }
  }
}

fn Reach.new(all: Formulas, department: Department) -> Reach {
  claim if succeeds { result.all == all and result.department == department }

  weights = all.expand(department)
  empty = Frozen.of(Coverage.empty())
  var by_node = List<Frozen<Coverage>>()
  for id, node in all.nodes {
    invariant are_reaches(by_node, all, department)

    reached = match node {
      :nothing | :accounts(_) => weights[id]
      :subtotal(inner) => by_node[inner]
      :filtered(inner, filter) => if filter.keeps(department) { by_node[inner] } else { empty }
      :combined(:without, kept, excluded) =>
        combine_sets(:without, by_node[kept], weights[excluded])
      :combined(:plus | :minus, left, right) =>
        combine_sets(:plus, by_node[left], combine_sets(:without, by_node[right], by_node[left]))
    }

    by_node.push(reached)
  }

  Reach { all, department, by_node }
}

fn combine_sets(operator: Operator, left: Coverage, right: Coverage) -> Frozen<Coverage> {
  Frozen.of(coverage.combine(operator, left, right) else panic("a reach's weights are 0 or 1"))
}

// One side of a check, with the ranges that it may count and whatever may keep them out.
type Side {
  root: NodeId,
  ranges: List<RangeNode> = [],    // in order of their first accounts
  furthest: List<RangeNode> = [],  // for each of those, the one up to there that ends last
  gates: List<Gate> = [],
}

data RangeNode { id: NodeId, range: Range }

// A filter or an exclusion, and the node that it's applied to.
data Gate { id: NodeId, inner: NodeId }

fn Side.new(nodes: [Node], root: NodeId) -> Side {
  var side = Side { root }
  for id in in_reading_order(nodes, root, _ => true) {
    match nodes[id] {
      :accounts(range) => side.ranges.push(RangeNode { id, range })
      :filtered(inner, _) | :combined(:without, inner, _) => side.gates.push(Gate { id, inner })
      :nothing | :subtotal(_) | :combined(:plus | :minus, _, _) => {}
    }
  }

  side.ranges.sort_by(node => node.range.first)
  for node in side.ranges {
    leader = side.furthest.last() else node
    side.furthest.push(if node.range.last > leader.range.last { node } else { leader })
  }

  side
}

// What's known about one side of one difference, from the departments searched so far.
type Trail {
  accounts: Range,
  standing: Standing,
  on_routes: Set<NodeId> = Set(),  // the nodes by which the accounts get in
  barriers: Set<NodeId> = Set(),
}

// A weight of 0 is `in_gap` if none of the side's ranges has the accounts, and otherwise `dropped`.
type Standing = counted | dropped | in_gap(below: NodeId?, above: NodeId?)

fn Trail.new(side: Side, accounts: Range, weight: Int) -> Trail {
  if weight != 0 { return Trail { accounts, standing: :counted } }

  started = side.ranges.partition_point(node => node.range.first <= accounts.last)
  below = side.furthest[..started].last()
  if below is some(node) and node.range.last >= accounts.first {
    return Trail { accounts, standing: :dropped }
  }

  Trail { accounts, standing: :in_gap(below?.id, side.ranges.get(started)?.id) }
}

fn Trail.search(edit self, reach: Reach, side: Side) {
  match @standing {
    :counted => @find_sources(reach, side)
    :dropped => {
      @find_sources(reach, side)
      @find_barriers(reach, side)
    }
    :in_gap(..) => {}
  }
}

fn Trail.find_sources(edit self, reach: Reach, side: Side) {
  claim every id: NodeId {
    @on_routes.has(id)
      == ((old @on_routes).has(id)
        or reach.passes(Branch { id: side.root, accounts: @accounts }, id))
  }

  root = Branch { id: side.root, accounts: @accounts }
  var walk = Walk { pending: [root] }
  while not walk.pending.is_empty() {
    invariant walk.is_sound(reach, root, old @on_routes, @on_routes)
    invariant walk.is_complete(reach, root, @on_routes)

    spec before = walk
    spec found_before = @on_routes
    walk.step(reach, edit @on_routes)
    proof step_stays_sound(reach, root, old @on_routes, before, found_before, walk, @on_routes)
    proof step_stays_complete(reach, root, before, found_before, walk, @on_routes)
  }
}

// A node, and the accounts to follow down from it.
data Branch { id: NodeId, accounts: Range }

// Shared subtotals can make exponentially many routes, so no branch into one is followed twice.
type Walk { pending: List<Branch>, followed: Set<Branch> = Set() }

fn Walk.step(edit self, reach: Reach, edit found: Set<NodeId>) {
  claim @is_step_from(old self, reach, old found, found)

  branch = @pending.pop() else panic("a walk only steps while a branch is pending")
  spec rest = @pending
  node = reach.all.nodes[branch.id]
  parts = reach.by_node[branch.id].counted_within(branch.accounts)
  prove every account: Account {
    reach.carries(branch, account) == any part in parts { part.has(account) }
  }

  prove if not parts.is_empty() { reach.carries(branch, parts[0].first) }
  if not parts.is_empty() { found.add(branch.id) }
  for at, part in parts {
    invariant every next in rest { @pending.has(next) }
    invariant every next in @pending {
      rest.has(next) or (node.is_fed_by(next.id) and parts.has(next.accounts))
    }

    invariant every next in @followed { (old @followed).has(next) or @pending.has(next) }
    invariant every done in parts[..at] {
      every id: NodeId {
        if node.is_fed_by(id) {
          @pending.has(Branch { id, accounts: done })
            or (old @followed).has(Branch { id, accounts: done })
        }
      }
    }

    if node is :subtotal(inner) and not @followed.add(Branch { id: inner, accounts: part }) {
      continue
    }

    @push_contributors(node, part)
  }
}

fn Walk.push_contributors(edit self, node: Node, accounts: Range) {
  claim every next: Branch {
    @pending.has(next)
      == ((old @pending).has(next) or (node.is_fed_by(next.id) and next.accounts == accounts))
  }

  contributors = node.contributors()
  for at, id in contributors {
    invariant every next: Branch {
      @pending.has(next)
        == ((old @pending).has(next)
          or (contributors[..at].has(next.id) and next.accounts == accounts))
    }

    @pending.push(Branch { id, accounts })
  }
}

fn Trail.find_barriers(edit self, reach: Reach, side: Side) {
  for gate in side.gates {
    arriving = reach.by_node[gate.inner].counted_within(@accounts)
    if arriving.is_empty() { continue }
    if reach.by_node[gate.id].counted_within(@accounts) != arriving { @barriers.add(gate.id) }
  }
}

fn Trail.causes(self, nodes: [Node], side: Side) -> Causes {
  if @standing is :in_gap(below, above) { return Causes { range_below: below, range_above: above } }

  routes = in_reading_order(nodes, side.root, id => @on_routes.has(id))
  Causes {
    sources: routes.filter(id => nodes[id] is :accounts(_) | :subtotal(_)),
    barriers: @barriers.keys().sorted(),
  }
}

// Lists a side's nodes once each, depth first, going only through those that are wanted.
fn in_reading_order(nodes: [Node], side: NodeId, is_wanted: fn(NodeId) -> Bool) -> List<NodeId> {
  var pending: List<NodeId> = [side], listed = Set<NodeId>()
  while pending.pop() is some(id) {
    if is_wanted(id) and listed.add(id) { pending.append(nodes[id].contributors().reversed()) }
  }

  listed.keys()
}
