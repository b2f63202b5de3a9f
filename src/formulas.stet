// What formulas mean, and how they're expanded into coverages.
//
// All of a statement's formulas share one list of nodes. A node only refers to earlier ones, so a
// subtotal is expanded once however often it's used, and deep nesting needs no recursion.
import ./coverage { Account, Coverage, Operator, Range }

// A position in the list of nodes.
pub type NodeId = Size

// A position in the statement's list of departments.
pub type Department = Size

// `in Sales, Admin`, or if it's negated, `not in Sales, Admin`.
pub data Filter { listed: List<Department>, is_negated: Bool = false }

pub fn Filter.keeps(self, department: Department) -> Bool {
  if @is_negated { not @listed.has(department) } else { @listed.has(department) }
}

pub type Node =
  | nothing
  | accounts(Range)
  | subtotal(NodeId)
  | filtered(NodeId, Filter)
  | combined(Operator, NodeId, NodeId)

pub fn Node.is_built_on_first(self, count: Size) -> Bool {
  match self {
    :nothing | :accounts(_) => true
    :subtotal(inner) | :filtered(inner, _) => inner < count
    :combined(_, left, right) => left < count and right < count
  }
}

// The nodes whose accounts this one may count. What's after `except` isn't among them.
pub fn Node.contributors(self) -> List<NodeId> {
  claim every id: NodeId { result.has(id) == @is_fed_by(id) }

  match self {
    :nothing | :accounts(_) => []
    :subtotal(inner) | :filtered(inner, _) | :combined(:without, inner, _) => [inner]
    :combined(:plus | :minus, left, right) => [left, right]
  }
}

pub spec fn Node.is_fed_by(self, id: NodeId) -> Bool {
  match self {
    :nothing | :accounts(_) => false
    :subtotal(inner) | :filtered(inner, _) | :combined(:without, inner, _) => id == inner
    :combined(:plus | :minus, left, right) => id == left or id == right
  }
}

pub type Formulas { pub readonly nodes: List<Node> }
  claim every id, node in @nodes { node.is_built_on_first(id) }

pub fn Formulas.new() -> Formulas { Formulas { nodes: [] } }

pub fn Formulas.add(edit self, take node: Node) -> NodeId {
  require node.is_built_on_first(@nodes.size)
  claim result == (old @nodes).size and @nodes == old @nodes + [node]
  claim @extends(old self)

  @nodes.push(node)

  @nodes.size - 1
}

// The definition of a weight: how many times a formula counts one account in one department.
pub spec fn Formulas.weight(self, id: Int, account: Account, department: Department) -> Int {
  decreases max(id, 0)

  node = @nodes.get(id) else return 0
  match node {
    :nothing => 0
    :accounts(range) => if range.first <= account <= range.last { 1 } else { 0 }
    :subtotal(inner) => @weight(inner, account, department)
    :filtered(inner, filter) => {
      is_kept = filter.listed.has(department) != filter.is_negated
      if is_kept { @weight(inner, account, department) } else { 0 }
    }
    :combined(operator, left, right) => {
      operator.exact(@weight(left, account, department), @weight(right, account, department))
    }
  }
}

// It has all the earlier nodes, and they have the weights that they had.
pub spec fn Formulas.extends(self, earlier: Formulas) -> Bool {
  earlier.nodes.size <= @nodes.size and every id: NodeId, account: Account, department: Department {
    if id < earlier.nodes.size {
      @weight(id, account, department) == earlier.weight(id, account, department)
    }
  }
}

// Added twice and subtracted once is once.
pub proof fn twice_less_once(all: Formulas, once: NodeId, twice: NodeId, total: NodeId) {
  require all.nodes.get(twice) == :combined(:plus, once, once)
  require all.nodes.get(total) == :combined(:minus, twice, once)
  claim every account: Account, department: Department {
    all.weight(total, account, department) == all.weight(once, account, department)
  }
}

// What's excluded isn't counted, either way, and nothing else changes.
pub proof fn exclusion_only_removes(all: Formulas, kept: NodeId, excluded: NodeId, rest: NodeId) {
  require all.nodes.get(rest) == :combined(:without, kept, excluded)
  claim every account: Account, department: Department {
    is_excluded = all.weight(excluded, account, department) != 0
    all.weight(rest, account, department)
      == if is_excluded { 0 } else { all.weight(kept, account, department) }
  }
}

// Splitting a line by `in` and `not in` neither loses nor doubles anything.
pub proof fn filters_split_a_line(
  all: Formulas,
  whole: NodeId,
  inside: NodeId,
  outside: NodeId,
  listed: List<Department>,
) {
  require all.nodes.get(inside) == :filtered(whole, Filter { listed })
  require all.nodes.get(outside) == :filtered(whole, Filter { listed, is_negated: true })
  claim every account: Account, department: Department {
    all.weight(inside, account, department) + all.weight(outside, account, department)
      == all.weight(whole, account, department)
  }
}

// This node counts some account more times than an Int can hold.
pub data WeightOverflow { node: NodeId }

// Returns each node's coverage in one department. All the uses of a subtotal share one.
pub fn Formulas.expand(self, department: Department) -> List<Frozen<Coverage>> {
  claim if succeeds { result.size == @nodes.size }
  claim if succeeds {
    every id, covered in result {
      every account: Account { covered.weight(account) == @weight(id, account, department) }
    }
  }

  empty = Frozen.of(Coverage.empty())
  var expanded = List<Frozen<Coverage>>()
  for id, node in @nodes {
    next = match node {
      :nothing => empty
      :accounts(range) => Frozen.of(Coverage.of(range))
      :subtotal(inner) => expanded[inner]
      :filtered(inner, filter) => if filter.keeps(department) { expanded[inner] } else { empty }
      :combined(operator, left, right) => {
        combined = coverage.combine(operator, expanded[left], expanded[right])
          else fail WeightOverflow { node: id }
        Frozen.of(combined)
      }
    }

    expanded.push(next)
  }

  expanded
}

// Lists a side's nodes once each, depth first, going only through those that are wanted.
pub fn in_reading_order(
  nodes: [Node],
  side: NodeId,
  is_wanted: fn(NodeId) -> Bool,
) -> List<NodeId> {
  claim every id in result { is_wanted(id) and id < nodes.size }
  claim if is_wanted(side) { result.has(side) }
  claim every id in result {
    every inner: NodeId {
      if nodes[id].is_fed_by(inner) and is_wanted(inner) { result.has(inner) }
    }
  }

  var pending: List<NodeId> = [side], listed = Set<NodeId>()
  while pending.pop() is some(id) {
    invariant every done in listed { is_wanted(done) and done < nodes.size }
    invariant if is_wanted(side) { listed.has(side) or pending.has(side) }
    invariant every done in listed {
      every inner: NodeId {
        if nodes[done].is_fed_by(inner) and is_wanted(inner) {
          listed.has(inner) or pending.has(inner)
        }
      }
    }

    if is_wanted(id) and listed.add(id) { pending.append(nodes[id].contributors().reversed()) }
  }

  listed.keys()
}
