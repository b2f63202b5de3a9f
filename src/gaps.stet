// Lists a side's ranges, and finds the two that an omission falls between.
part proofs/gaps

import bitset { BitSet }
import ./comparison { Difference }
import ./coverage { Account, Range }
import ./formulas { Department, Formulas, NodeId, in_reading_order }
import ./routes { are_nearest, gets_into, is_never_brought_in, passes_filters, serving_range }

pub data RangeNode { id: NodeId, range: Range }

// The nearest ranges on either side of some accounts.
pub data Gap { below: RangeNode? = none, above: RangeNode? = none }

// The nodes and ranges of one side of a check, listed once for all of its differences.
pub type Outline {
  pub readonly all: read Formulas,
  pub readonly root: NodeId,
  pub readonly ids: List<NodeId>,  // in reading order
  ranges: Ranges,                  // all of them, whichever departments they serve
}
  claim @ids.has(@root) and are_closed(@ids, @all) and are_ranges_among(@ranges.nodes, @ids, @all)

pub fn Outline.new(all: Formulas, root: NodeId) -> Outline {
  claim result.all == all and result.root == root

  ids = in_reading_order(all.nodes, root, _ => true)
  var nodes = List<RangeNode>()
  for at, id in ids {
    invariant are_ranges_among(nodes, ids[..at], all)

    if all.nodes[id] is :accounts(range) { nodes.push(RangeNode { id, range }) }
  }

  Outline { all, root, ids, ranges: Ranges.new(nodes) }
}

// Whether any of the side's ranges has any of these accounts, even one that serves no department.
pub fn Outline.has_range_in(self, accounts: Range) -> Bool {
  claim result == any id in @ids {
    @all.nodes.get(id) is some(:accounts(range))
      and accounts.first <= range.last
      and range.first <= accounts.last
  }

  claim if not result { is_never_brought_in(@all, @root, accounts) }

  prove every account: Account, department: Department {
    if gets_into(@all, @root, account, department) {
      any node in @ranges.nodes { node.range.has(account) }
    }
  } by {
    routes.every_weight_has_a_source(@all, @root, account, department)
    routes.routes_are_listed(@all, @ids, @root, account, department)
  }

  @ranges.overlaps(accounts)
}

// The gap has the nearest ranges that serve the region if the side's weight is 0, and else none.
pub spec fn Gap.is_right(
  self,
  all: Formulas,
  side: NodeId,
  region: Difference,
  weight: Int,
) -> Bool {
  if weight == 0 {
    are_nearest(@below?.id, @above?.id, all, side, region)
  } else {
    @below is none and @above is none
  }
}

// Returns a gap for each region, given the side's weight in each. This alone decides the `nearest`
// rows, and it goes by just the ranges that serve the region.
pub fn find(side: Outline, regions: [Difference], weights: [Int]) -> List<Gap> {
  require weights.size == regions.size
  claim result.size == regions.size
    and every at, gap in result { gap.is_right(side.all, side.root, regions[at], weights[at]) }

  var gaps = List.filled(regions.size, Gap {})
  omitted = List.filled_by(regions.size, at => at).filter(at => weights[at] == 0)
  if omitted.is_empty() { return gaps }

  // The same ranges serve all the regions that have the same departments.
  by_departments = omitted.group_by(at => regions[at].departments)
  var wanted = BitSet.new()
  for departments, _ in by_departments {
    invariant every done, _ in by_departments {
      _rest.has(done) or every department in done { wanted.has(department) }
    }

    wanted.add_all(BitSet.of(departments))
  }

  served = served_ranges(side, wanted)
  for departments, positions in by_departments {
    invariant gaps.size == regions.size and every at, gap in gaps {
      gap.is_right(side.all, side.root, regions[at], weights[at])
        or (weights[at] == 0 and _rest.has(regions[at].departments))
    }

    ranges = serving(served, departments)

    // These are just the ranges that serve each of the regions at these positions.
    prove are_serving(ranges, side.all, side.root, departments)
    spec before = gaps
    for done, at in positions {
      invariant gaps.size == regions.size and every other, gap in gaps {
        if positions[..done].has(other) {
          gap.is_right(side.all, side.root, regions[other], 0)
        } else {
          gap == before[other]
        }
      }

      gaps[at] = ranges.gap_for(regions[at])
    }
  }

  gaps
}

// One of a side's ranges, and the departments that pass every filter on some route up from it.
data Served { node: RangeNode, departments: BitSet }

fn serving(served: [Served], departments: [Department]) -> Ranges {
  claim every all: Formulas, side: NodeId, wanted: BitSet {
    if are_served(served, all, side, wanted)
        and every department in departments { wanted.has(department) } {
      are_serving(result, all, side, departments)
    }
  }

  chosen = BitSet.of(departments)
  var nodes = List<RangeNode>()
  for at, entry in served {
    invariant every node in nodes {
      any done in served { done.node == node and done.serves(departments) }
    }

    invariant every done in served[..at] {
      if done.serves(departments) { nodes.has(done.node) }
    }

    if entry.departments.has_any(chosen) { nodes.push(entry.node) }
  }

  Ranges.new(nodes)
}

// Gives each of the side's ranges those of the wanted departments that it serves. They stay sorted,
// which makes it quick to sort any selection of them.
fn served_ranges(outline: Outline, wanted: BitSet) -> List<Served> {
  claim are_served(result, outline.all, outline.root, wanted)

  by_node = departments_by_node(outline.all, outline.root, outline.ids.sorted(), wanted)
  outline.ranges.nodes.map(node => Served { node, departments: by_node[node.id] })
}

// For each of the side's nodes, finds the wanted departments that pass every filter on some route
// up from it. `ids` are those nodes, in rising order.
fn departments_by_node(
  all: Formulas,
  side: NodeId,
  ids: [NodeId],
  wanted: BitSet,
) -> Map<NodeId, BitSet> {
  proved require ids.has(side) and are_closed(ids, all)
  proved require every j, later in ids {
    every i in 0..j { ids[i] <= later }
  }

  claim every id: NodeId, department: Department {
    lists(result, id, department)
      == (wanted.has(department) and passes_filters(all, side, id, department))
  }

  claim every id, _ in result { ids.has(id) }

  var by_node = Map<NodeId, BitSet>()
  by_node[side] = wanted

  // A node only refers to earlier ones, so all that use it have had their turn before it.
  for at, id in reverse ids {
    invariant every key, _ in by_node { ids.has(key) }
    invariant every department: Department {
      if wanted.has(department) { lists(by_node, side, department) }
    }

    invariant every key: NodeId, department: Department {
      if lists(by_node, key, department) {
        wanted.has(department) and passes_filters(all, side, key, department)
      }
    }

    invariant every done in ids[at..] { is_passed_down(by_node, all, done) }

    prove every inner: NodeId, department: Department {
      if passes_filters(all, side, id, department) and leads_down(all, id, inner, department) {
        passes_filters(all, side, inner, department)
      }
    } by {
      route_goes_on(all, side, id, inner, department)
    }

    pass_down(edit by_node, all, id)
  }

  prove every id: NodeId, department: Department {
    if lists(by_node, side, department) and passes_filters(all, side, id, department) {
      lists(by_node, id, department)
    }
  } by {
    every_route_is_listed(by_node, all, side, id, department)
  }

  by_node
}

// Gives the node's contributors those of its departments that it lets through.
fn pass_down(edit by_node: Map<NodeId, BitSet>, all: Formulas, id: NodeId) {
  claim every inner: NodeId, department: Department {
    lists(by_node, inner, department)
      == (lists(old by_node, inner, department)
        or (lists(old by_node, id, department) and leads_down(all, id, inner, department)))
  }

  claim every key, _ in by_node { (old by_node).has(key) or all.nodes[id].is_fed_by(key) }

  node = all.nodes[id]
  var passing = copy by_node[id]
  if node is :filtered(_, filter) {
    listed = BitSet.of(filter.listed)
    if filter.is_negated { passing.remove_all(listed) } else { passing.retain_all(listed) }
  }

  contributors = node.contributors()
  for at, inner in contributors {
    invariant every key: NodeId, department: Department {
      lists(by_node, key, department)
        == (lists(old by_node, key, department)
          or (contributors[..at].has(key) and passing.has(department)))
    }

    by_node.get_or_insert(inner, BitSet.new()).add_all(passing)
  }
}

// Some ranges, sorted so that those around any accounts are quick to find.
type Ranges {
  nodes: List<RangeNode>,     // in order of their first accounts
  furthest: List<RangeNode>,  // for each of those, the one up to there that ends last
}
  claim @furthest.size == @nodes.size and every j, later in @nodes {
    @nodes.has(@furthest[j]) and every i in 0..=j {
      @nodes[i].range.first <= later.range.first and @nodes[i].range.last <= @furthest[j].range.last
    }
  }

  claim every j, node in @furthest { node.range.first <= @nodes[j].range.first }

// Of two ranges that end together the wider is nearer. Any other tie goes to the earlier in
// `nodes`.
fn Ranges.new(take nodes: List<RangeNode>) -> Ranges {
  claim every node: RangeNode { result.nodes.has(node) == (old nodes).has(node) }

  nodes.sort_by(node => node.range.first)
  var furthest = List<RangeNode>()
  for at, node in nodes {
    // Each entry so far is a range that starts no later than its own, and ends last up to there.
    invariant furthest.size == at and every j in 0..at {
      nodes.has(furthest[j])
        and furthest[j].range.first <= nodes[j].range.first
        and every i in 0..=j { nodes[i].range.last <= furthest[j].range.last }
    }

    leader = furthest.last() else node
    furthest.push(if node.range.last > leader.range.last { node } else { leader })
  }

  Ranges { nodes, furthest }
}

// How many of the ranges start no later than these accounts end.
fn Ranges.count_started(self, accounts: Range) -> Size {
  @nodes.partition_point(node => node.range.first <= accounts.last)
}

fn Ranges.overlaps(self, accounts: Range) -> Bool {
  claim result == any node in @nodes {
    accounts.first <= node.range.last and node.range.first <= accounts.last
  }

  @furthest[..@count_started(accounts)].last() is some(node) and node.range.last >= accounts.first
}

// The gap is empty if one of the ranges has any of the region's accounts.
fn Ranges.gap_for(self, region: Difference) -> Gap {
  claim every all: Formulas, side: NodeId {
    if are_serving(self, all, side, region.departments) { result.is_right(all, side, region, 0) }
  }

  if @overlaps(region.span.accounts) { Gap {} } else { @gap_around(region.span.accounts) }
}

fn Ranges.gap_around(self, accounts: Range) -> Gap {
  proved require not @overlaps(accounts)
  claim if result.below is some(node) { @nodes.has(node) and node.range.last < accounts.first }
  claim if result.above is some(node) { @nodes.has(node) and accounts.last < node.range.first }
  claim every node in @nodes {
    (result.below is some(below) and node.range.last <= below.range.last)
      or (result.above is some(above) and above.range.first <= node.range.first)
  }

  started = @count_started(accounts)
  Gap { below: @furthest[..started].last(), above: @nodes.get(started) }
}
