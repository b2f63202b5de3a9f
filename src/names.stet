// What lines, groups and departments have in common: a name is declared once, is looked up by its
// text, and can't depend on itself.
part of statement

// The declared names of one kind, each with its position among them.
type Names { text: Str, kind: Str, positions: Map<Text, Size> }

// It has just these names, in this order.
spec fn are_positions(positions: Map<Text, Size>, declared: [Name]) -> Bool {
  positions.size == declared.size and every at, entry in positions.entry_list() {
    entry.key == declared[at].text and entry.value == at
  }
}

fn Names.new(text: Str, kind: Str, declared: [Name]) -> Names {
  from text, kind
  claim if succeeds { are_positions(result.positions, declared) }

  var positions = Map<Text, Size>()
  for position, name in declared {
    if positions.has(name.text) {
      fail mistake(text, name, "there's already a {kind} named {spelled(name.text)}")
    }

    positions[name.text] = position
  }

  Names { text, kind, positions }
}

fn Names.position(self, name: Name) -> Size {
  @positions.get(name.text)
    else fail mistake(@text, name, "there's no {@kind} named {spelled(name.text)}")
}

// Orders lines or groups, given the positions of those that each one uses.
fn dependencies_first(text: Str, defined: [Name], used: [List<Int>]) -> List<u32> {
  claim if succeeds {
    every position in 0..used.size {
      any listed in result { listed == position }
    }
  }

  graph.Graph.of_lists(used).reverse_toposort() catch cycle {
    first = defined[cycle.nodes[0]]
    names = cycle.nodes.map(position => spelled(defined[position].text))
    fail mistake(text, first, "{names[0]} depends on itself: {names.join(" > ")} > {names[0]}")
  }
}

fn mistake(text: Str, name: Name, message: Str) -> scan.ParseError {
  scan.new(text).error_at(name.offset, message)
}
