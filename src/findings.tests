import ./model { Sample }

fn descriptions(loaded: Statement, nodes: [NodeId]) -> List<Text> {
  nodes.filter_map(id => loaded.origins[id].description)
}

fn line_numbers(loaded: Statement, nodes: [NodeId]) -> List<Int> {
  origins = nodes.map(id => loaded.origins[id])
  origins
    .filter(origin => origin.description is not none)
    .map(origin => origin.line_number)
    .sorted()
}

fn first_findings(loaded: Statement) -> List<Finding> { explain(loaded, loaded.differences())[0] }

test "a subtotal that's used twice shows both uses, with the signs that they have in their lines" {
  loaded = statement.read("""
    line Net = 1 - (Costs - 7 + Rent) + 5..6 except Rent
    line Costs = 4 + Rent
    line Rent = 5
    check Net = 1 - 4..5 + 6..7
    """)
  expect descriptions(loaded, first_findings(loaded)[0].left.sources)
    == ["Net subtracts Costs", "Costs adds Rent", "Rent adds 5", "Net subtracts Rent"]
}

test "2^60 routes are explained by naming each term once" {
  var text = "check L60 = 1  line L0 = 1\n"
  for level in 1..=60 { text.add("line L{level} = L{level - 1} + L{level - 1}\n") }

  loaded = statement.read(text)
  finding = first_findings(loaded)[0]
  expect finding.difference.span.left == 1 << 60
  expect descriptions(loaded, finding.left.sources).size == 121
}

// Collects what the model says for each pair in a region.
fn over_region(region: Difference, terms_at: fn(Int, Int) -> List<Int>) -> List<Int> {
  var found = Set<Int>()
  for account in region.span.accounts.first..=region.span.accounts.last {
    for department in region.departments { found.extend(terms_at(account, department)) }
  }

  found.keys().sorted()
}

test "a difference names just the terms that the model does" {
  sample = Sample.new(each(0..300))
  loaded = statement.read(sample.text)
  for finding in first_findings(loaded) {
    for (line, causes) in [(sample.left(), finding.left), (sample.right(), finding.right)] {
      expect line_numbers(loaded, causes.sources) == over_region(
        finding.difference,
        (account, department) => sample.sources(line, account, department),
      )
    }
  }
}
