// Traces each difference back to the terms that caused it. The verdict doesn't depend on this.
//
// Each check has an `Inquiry`, with a `Side` for its left and its right. For each of the check's
// differences, a side has a `Trail`, which collects the sources and barriers, and a `Gap`, which
// has the nearest ranges. The gaps are found at the start, by gaps.stet.
//
// The trails are filled a department at a time, so that only one department's coverages are ever
// in memory. `explain` makes a `Reach`, which says what gets into each node in that department, and
// shows it to every inquiry. Each trail whose difference has the department then takes a `Walk`
// down from the top of its side, through the nodes that its accounts get into. At the end, a trail
// and its gap become the side's `Causes`.
part proofs/findings

import ./comparison { Difference, Sides, are_longest }
import ./coverage { Account, Coverage, Operator, Range }
import ./formulas { Department, Formulas, Node, NodeId, in_reading_order }
import ./gaps { Gap, Outline }
import ./routes { brings_in, gets_into, is_never_brought_in, is_on_route }
import ./statement { Statement }

// Why one side of a check has its weight in a region.
pub data Causes {
  // The ranges and subtotals by which any of the region's pairs get in, each subtotal before its
  // own terms.
  sources: List<NodeId> = [],

  // If the weight is 0, the filters and exclusions that stop any of them, in no set order.
  barriers: List<NodeId> = [],

  // If the weight is 0 and no range that serves the region has any of its accounts, the nearest
  // that do serve it.
  gap: Gap = Gap {},
}

pub data Finding { difference: Difference, left: Causes, right: Causes }

// These are just the ranges and subtotals by which any of the region's pairs get into the side.
pub spec fn are_sources(
  sources: [NodeId],
  all: Formulas,
  side: NodeId,
  region: Difference,
) -> Bool {
  every id: NodeId {
    sources.has(id)
      == (all.nodes.get(id) is some(:accounts(_) | :subtotal(_))
        and brings_in(all, side, id, region))
  }
}

pub spec fn are_explained(
  differences: [Difference],
  found: [Finding],
  all: Formulas,
  sides: Sides,
) -> Bool {
  found.size == differences.size and every at, finding in found {
    finding.difference == differences[at]
      and are_sources(finding.left.sources, all, sides.left, differences[at])
      and are_sources(finding.right.sources, all, sides.right, differences[at])
      and finding.left.gap.is_right(all, sides.left, differences[at], differences[at].span.left)
      and finding.right.gap.is_right(all, sides.right, differences[at], differences[at].span.right)
  }
}

// Explains the differences of each of the statement's checks.
pub fn explain(loaded: Statement, differences: [List<Difference>]) -> List<List<Finding>> {
  proved require differences.size == loaded.checks.size
  proved require every at, check in loaded.checks {
    are_longest(differences[at], loaded.formulas, check.sides, loaded.department_count())
  }

  claim if succeeds {
    result.size == differences.size and every at, check in loaded.checks {
      are_explained(differences[at], result[at], loaded.formulas, check.sides)
    }
  }

  all = loaded.formulas
  var inquiries = List.filled_by(
    differences.size,
    at => Inquiry.new(all, loaded.checks[at].sides, differences[at]),
  )
  to_search = one_of_each_kind(all, departments_in(differences))
  for done, department in to_search {
    invariant inquiries.size == differences.size
    invariant every at, inquiry in inquiries {
      inquiry.is_about(all, loaded.checks[at].sides, differences[at])
        and every searched in to_search[..done] { inquiry.has_searched(all, searched) }
    }

    reach = Reach.new(all, department)
    for edit inquiry in inquiries { inquiry.search(reach) }
  }

  prove every at, inquiry in inquiries {
    every department: Department { inquiry.has_searched(all, department) }
  } by {
    alike_departments_are_searched(
      inquiry,
      all,
      loaded.checks[at].sides,
      differences[at],
      loaded.department_count(),
      to_search,
    )
  }

  inquiries.map(inquiry => inquiry.findings(all))
}

fn departments_in(differences: [List<Difference>]) -> Set<Department> {
  claim every department: Department {
    result.has(department) == any found in differences {
      any difference in found { difference.departments.has(department) }
    }
  }

  var departments = Set<Department>()
  for found in differences {
    for difference in found { departments.extend(difference.departments) }
  }

  departments
}

// Departments that every filter treats alike have the same differences, for the same reasons.
fn one_of_each_kind(all: Formulas, departments: Set<Department>) -> List<Department> {
  claim every chosen in result { departments.has(chosen) }
  claim every department in departments {
    any chosen in result { are_alike(all, department, chosen) }
  }

  filters = all.nodes.filter_map(node => if node is :filtered(_, filter) { filter } else { none })
  prove every node in all.nodes {
    if node is :filtered(_, filter) { filters.has(filter) }
  }

  var by_results = Map<List<Bool>, Department>()
  for department in departments {
    invariant every results, chosen in by_results {
      departments.has(chosen)
        and results.size == filters.size
        and every at, filter in filters { results[at] == filter.keeps(chosen) }
    }

    chosen = by_results.get_or_insert(filters.map(filter => filter.keeps(department)), department)
    prove are_alike(all, department, chosen)
  }

  by_results.values()
}

// The search for the causes of one check's differences.
type Inquiry {
  differences: [Difference],
  by_department: Map<Department, List<Size>>,  // positions in `differences`
  left: Side,
  right: Side,
}

fn Inquiry.new(all: Formulas, sides: Sides, differences: [Difference]) -> Inquiry {
  claim result.is_about(all, sides, differences)

  Inquiry {
    differences,
    by_department: index_by_department(differences),
    left: Side.new(all, sides.left, differences, differences.map(found => found.span.left)),
    right: Side.new(all, sides.right, differences, differences.map(found => found.span.right)),
  }
}

fn index_by_department(differences: [Difference]) -> Map<Department, List<Size>> {
  claim is_index_of(result, differences)

  var by_department = Map<Department, List<Size>>()
  for at, difference in differences {
    invariant is_index_of(by_department, differences[..at])

    for done, department in difference.departments {
      invariant every other: Department, position: Size {
        lists(by_department, other, position)
          == ((position < at and differences[position].departments.has(other))
            or (position == at and difference.departments[..done].has(other)))
      }

      by_department.get_or_insert(department, []).push(at)
    }
  }

  by_department
}

fn Inquiry.search(edit self, reach: Reach) {
  proved require @is_sound(reach.all)
  claim @is_sound(reach.all) and @differences == old @differences
  claim @left.root == old @left.root and @right.root == old @right.root
  claim every department: Department {
    if department == reach.department or (old self).has_searched(reach.all, department) {
      @has_searched(reach.all, department)
    }
  }

  positions = @by_department.get(reach.department) else return
  prove every at in positions { lists(@by_department, reach.department, at) }
  @left.search(reach, positions)
  @right.search(reach, positions)
}

fn Inquiry.findings(self, all: Formulas) -> List<Finding> {
  proved require @is_sound(all) and every department: Department { @has_searched(all, department) }
  claim are_explained(@differences, result, all, Sides { left: @left.root, right: @right.root })

  List.filled_by(@differences.size, at => Finding {
    difference: @differences[at],
    left: @left.causes(all, at),
    right: @right.causes(all, at),
  })
}

// One side of a check. It has a trail and a gap for each of the check's differences.
type Side { root: NodeId, gates: List<Gate> = [], trails: List<Trail> = [], gaps: List<Gap> = [] }

// A filter or an exclusion, and the node that it's applied to.
data Gate { id: NodeId, inner: NodeId }

// `weights` has the side's weight in each of the differences.
fn Side.new(all: Formulas, root: NodeId, differences: [Difference], weights: [Int]) -> Side {
  require weights.size == differences.size
  claim result.root == root and result.is_sound(all, differences)
  claim result.gaps.size == differences.size
    and every at, gap in result.gaps { gap.is_right(all, root, differences[at], weights[at]) }

  // A check that holds needs no explaining, so its formulas aren't walked.
  if differences.is_empty() { return Side { root } }

  outline = Outline.new(all, root)
  trails = List.filled_by(
    differences.size,
    at => Trail.new(outline, differences[at].span.accounts, weights[at]),
  )
  Side { root, gates: gates_in(outline), trails, gaps: gaps.find(outline, differences, weights) }
}

fn gates_in(outline: Outline) -> List<Gate> {
  outline.ids.filter_map(id => match outline.all.nodes[id] {
    :filtered(inner, _) | :combined(:without, inner, _) => Gate { id, inner }
    :nothing | :accounts(_) | :subtotal(_) | :combined(:plus | :minus, _, _) => none
  })
}

// Adds one department to the trails at these positions.
fn Side.search(edit self, reach: Reach, positions: [Size]) {
  claim @root == old @root and @gaps == old @gaps
  claim every differences: List<Difference> {
    if (old self).can_search(reach, differences, positions) {
      @is_sound(reach.all, differences)
        and every at in positions { @has_traced(reach.all, at, reach.department) }
    }
  }

  claim every at: Size, department: Department {
    if (old self).has_traced(reach.all, at, department) { @has_traced(reach.all, at, department) }
  }

  for done, position in positions {
    invariant every differences: List<Difference> {
      if (old self).can_search(reach, differences, positions) {
        @is_sound(reach.all, differences)
          and every at in positions[..done] { @has_traced(reach.all, at, reach.department) }
      }
    }

    @trails[position].search(reach, @root, @gates)
  }
}

fn Side.causes(self, all: Formulas, at: Size) -> Causes {
  claim @gaps.get(at) == result.gap
  claim every region: Difference {
    if @trails[at].is_complete(all, @root, region) {
      are_sources(result.sources, all, @root, region)
    }
  }

  trail = @trails[at]
  Causes { sources: trail.sources(all, @root), barriers: trail.barriers.keys(), gap: @gaps[at] }
}

// What's known about one side of one difference, from the departments searched so far.
type Trail {
  accounts: Range,
  standing: Standing,
  on_routes: Set<NodeId> = Set(),  // the nodes by which the accounts get in
  barriers: Set<NodeId> = Set(),
}

// How much a trail has to look for. Skipping the search of an absent one only saves time, since it
// would find nothing.
type Standing =
  | counted  // The weight isn't 0, so only the sources are wanted.
  | dropped  // It's 0 though a range has some of the accounts, so the barriers are wanted too.
  | absent   // None of the side's ranges has any of the accounts.

fn Trail.new(outline: Outline, accounts: Range, weight: Int) -> Trail {
  claim result.accounts == accounts and result.on_routes.is_empty()
  claim if result.standing is :absent {
    not outline.has_range_in(accounts) and is_never_brought_in(outline.all, outline.root, accounts)
  }

  if weight != 0 { return Trail { accounts, standing: :counted } }

  Trail { accounts, standing: if outline.has_range_in(accounts) { :dropped } else { :absent } }
}

fn Trail.search(edit self, reach: Reach, root: NodeId, gates: [Gate]) {
  claim every region: Difference {
    if (old self).is_sound(reach.all, root, region) and region.departments.has(reach.department) {
      @is_sound(reach.all, root, region) and @has_traced(reach.all, root, reach.department)
    }
  }

  claim every department: Department {
    if (old self).has_traced(reach.all, root, department) {
      @has_traced(reach.all, root, department)
    }
  }

  match @standing {
    :counted => @find_sources(reach, root)
    :dropped => {
      @find_sources(reach, root)
      @find_barriers(reach, gates)
    }
    :absent => {}
  }
}

fn Trail.find_sources(edit self, reach: Reach, side: NodeId) {
  claim every id: NodeId {
    @on_routes.has(id)
      == ((old @on_routes).has(id) or reach.passes(Branch { id: side, accounts: @accounts }, id))
  }

  root = Branch { id: side, accounts: @accounts }
  var walk = Walk { pending: [root] }
  while not walk.pending.is_empty() {
    // Each node that's found is on a route.
    invariant walk.is_sound(reach, root, old @on_routes, @on_routes)

    // Each one on a route is found or still to come.
    invariant walk.is_complete(reach, root, @on_routes)

    spec before = walk
    spec found_before = @on_routes
    walk.step(reach, edit @on_routes)
    proof step_stays_sound(reach, root, old @on_routes, before, found_before, walk, @on_routes)
    proof step_stays_complete(reach, root, before, found_before, walk, @on_routes)
  }
}

fn Trail.find_barriers(edit self, reach: Reach, gates: [Gate]) {
  for gate in gates {
    arriving = reach.by_node[gate.inner].counted_within(@accounts)
    if arriving.is_empty() { continue }
    if reach.by_node[gate.id].counted_within(@accounts) != arriving { @barriers.add(gate.id) }
  }
}

// The ranges and subtotals among the nodes that were found, each subtotal before its own terms.
fn Trail.sources(self, all: Formulas, root: NodeId) -> List<NodeId> {
  claim every region: Difference {
    if @is_complete(all, root, region) { are_sources(result, all, root, region) }
  }

  if @standing is :absent { return [] }

  ids = in_reading_order(all.nodes, root, id => @on_routes.has(id))
  prove every id: NodeId, account: Account, department: Department {
    if @accounts.has(account)
        and @has_traced(all, root, department)
        and is_on_route(all, root, id, account, department) {
      ids.has(id)
    }
  } by {
    routes.routes_are_listed(all, ids, root, account, department)
  }

  ids.filter(id => all.nodes[id] is :accounts(_) | :subtotal(_))
}

// The accounts that get into each node in one department. Each has the weight 1, so an account
// that's added and then subtracted is still there to be traced.
type Reach { all: read Formulas, department: Department, by_node: List<Frozen<Coverage>> }
  claim @by_node.size == @all.nodes.size and are_reaches(@by_node, @all, @department)

spec fn are_reaches(by_node: [Frozen<Coverage>], all: Formulas, department: Department) -> Bool {
  every id, reached in by_node {
    every account: Account {
      reached.weight(account) == if gets_into(all, id, account, department) { 1 } else { 0 }
    }
  }
}

fn Reach.new(all: Formulas, department: Department) -> Reach {
  claim if succeeds { result.all == all and result.department == department }

  weights = all.expand(department)
  empty = Frozen.of(Coverage.empty())
  var by_node = List<Frozen<Coverage>>()
  for id, node in all.nodes {
    invariant are_reaches(by_node, all, department)

    reached = match node {
      :nothing | :accounts(_) => weights[id]
      :subtotal(inner) => by_node[inner]
      :filtered(inner, filter) => if filter.keeps(department) { by_node[inner] } else { empty }
      :combined(:without, kept, excluded) =>
        combine_sets(:without, by_node[kept], weights[excluded])
      :combined(:plus | :minus, left, right) =>
        combine_sets(:plus, by_node[left], combine_sets(:without, by_node[right], by_node[left]))
    }

    by_node.push(reached)
  }

  Reach { all, department, by_node }
}

fn combine_sets(operator: Operator, left: Coverage, right: Coverage) -> Frozen<Coverage> {
  Frozen.of(coverage.combine(operator, left, right) else panic("a reach's weights are 0 or 1"))
}

// A node, and the accounts to follow down from it.
data Branch { id: NodeId, accounts: Range }

// Shared subtotals can make exponentially many routes, so no branch into one is followed twice.
type Walk { pending: List<Branch>, followed: Set<Branch> = Set() }

fn Walk.step(edit self, reach: Reach, edit found: Set<NodeId>) {
  claim @is_step_from(old self, reach, old found, found)

  branch = @pending.pop() else panic("a walk only steps while a branch is pending")
  spec rest = @pending
  node = reach.all.nodes[branch.id]
  parts = reach.by_node[branch.id].counted_within(branch.accounts)
  prove every account: Account {
    reach.carries(branch, account) == any part in parts { part.has(account) }
  }

  prove if not parts.is_empty() { reach.carries(branch, parts[0].first) }
  if not parts.is_empty() { found.add(branch.id) }
  for at, part in parts {
    invariant every next in rest { @pending.has(next) }
    invariant every next in @pending {
      rest.has(next) or (node.is_fed_by(next.id) and parts.has(next.accounts))
    }

    invariant every next in @followed { (old @followed).has(next) or @pending.has(next) }
    invariant every done in parts[..at] {
      every id: NodeId {
        if node.is_fed_by(id) {
          @pending.has(Branch { id, accounts: done })
            or (old @followed).has(Branch { id, accounts: done })
        }
      }
    }

    if node is :subtotal(inner) and not @followed.add(Branch { id: inner, accounts: part }) {
      continue
    }

    @push_contributors(node, part)
  }
}

fn Walk.push_contributors(edit self, node: Node, accounts: Range) {
  claim every next: Branch {
    @pending.has(next)
      == ((old @pending).has(next) or (node.is_fed_by(next.id) and next.accounts == accounts))
  }

  for id in node.contributors() { @pending.push(Branch { id, accounts }) }
}
