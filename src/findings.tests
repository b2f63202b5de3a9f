import ./model { Pair, Sample }

fn descriptions(loaded: Statement, nodes: [NodeId]) -> List<Text> {
  nodes.filter_map(id => loaded.origins[id].description)
}

fn line_numbers(loaded: Statement, nodes: [NodeId]) -> List<Int> {
  origins = nodes.map(id => loaded.origins[id])
  origins
    .filter(origin => origin.description is not none)
    .map(origin => origin.line_number)
    .sorted()
}

fn first_findings(loaded: Statement) -> List<Finding> { explain(loaded, loaded.differences())[0] }

test "a subtotal that's used twice shows both uses, with the signs that they have in their lines" {
  loaded = statement.read("""
    line Net = 1 - (Costs - 7 + Rent) + 5..6 except Rent
    line Costs = 4 + Rent
    line Rent = 5
    check Net = 1 - 4..5 + 6..7
    """)
  expect descriptions(loaded, first_findings(loaded)[0].left.sources)
    == ["Net subtracts Costs", "Costs adds Rent", "Rent adds 5", "Net subtracts Rent"]
}

test "a filter or an exclusion is shown at its own line, and not where its term starts" {
  loaded = statement.read("""
    departments A, B
    line Total = (1..4
      + 5..9) in A
      except (5 in A)
      except (7 + 8)
    check Total = 1..9
    """)
  expect first_findings(loaded).map(finding => line_numbers(loaded, finding.left.barriers))
    == [[3], [4], [5]]
}

test "2^60 routes are explained by naming each term once" {
  var text = "check L60 = 1  line L0 = 1\n"
  for level in 1..=60 { text.add("line L{level} = L{level - 1} + L{level - 1}\n") }

  loaded = statement.read(text)
  finding = first_findings(loaded)[0]
  expect finding.difference.span.left == 1 << 60
  expect descriptions(loaded, finding.left.sources).size == 121
}

fn pairs_in(sample: Sample, region: Difference) -> List<Pair> {
  sample.pairs().filter(pair => {
    region.span.accounts.has(model.blocks[pair.block].first)
      and region.departments.has(pair.department)
  })
}

test "a difference names just the terms that the model does" {
  sample = Sample.new(each(0..300))
  loaded = statement.read(sample.text)
  for at, found in explain(loaded, loaded.differences()) {
    for finding in found {
      pairs = pairs_in(sample, finding.difference)
      left = (sample.checks[at].left, finding.difference.span.left, finding.left)
      right = (sample.checks[at].right, finding.difference.span.right, finding.right)
      for (side, weight, causes) in [left, right] {
        // A side that only names a line isn't listed as a term of its own.
        terms = if model.lone_operand(side) is some(:line(line)) {
          sample.lines[line]
        } else {
          side
        }

        sources = Set.of(pairs.flat_map(pair => sample.sources(terms, pair))).keys()
        expect line_numbers(loaded, causes.sources) == sources.sorted()

        barriers = Set.of(pairs.flat_map(pair => sample.barriers(terms, pair))).keys()
        expect line_numbers(loaded, causes.barriers)
          == if weight == 0 {
            barriers.map(barrier => barrier.place.line_number).sorted()
          } else {
            []
          }
      }
    }
  }
}

// The left side's nearest ranges in each difference.
fn neighbors(loaded: Statement) -> List<Text> {
  first_findings(loaded).map(finding => {
    found = [finding.left.gap.below, finding.left.gap.above].filter_map(node => node?.id)
    descriptions(loaded, found).join(" and ")
  })
}

test "a gap shows the nearest ranges that the side counts, and not those that it excludes" {
  loaded =
    statement.read("line A = 40..49 + B + 10..19 except 35  line B = 20..29  check A = 0..59")
  expect neighbors(loaded) == ["A adds 10..19", "B adds 20..29 and A adds 40..49", "A adds 40..49"]
}

test "a range serves a region if one department passes all the filters on one route" {
  (formula, nearest) = each(
    ("Low in A", "Low adds 3"),
    ("Low in C", "T adds 1"),
    ("(Low in A) in B", "T adds 1"),
    ("Low in C + Low not in B, C", "Low adds 3"),
    ("Low except 3", "Low adds 3"),
    ("Low in C + 3 + Low in A", "Low adds 3"),  // A tie goes to the first that any route reaches.
    ("Low + 3..5 in C", "Low adds 3"),
    ("Low + 5 in B except 5", ""),
  )
  loaded = statement.read("""
    departments A, B, C
    line Low = 3
    line T = 1 + {formula}
    check T = T + 5 in A, B
    """)
  expect neighbors(loaded) == [nearest]
}
