// Shortens a list's runs of numbered departments to ranges.
import bitset { BitSet }
import ./formulas { Department }
import ./grouping { Entry }

const shortest_run = 3

// What's printed between two commas of a list. A range has its first and last departments.
pub type Item = name(Entry) | range(Department, Department)

// `links` has each department from which a run may go on to the one that's declared next.
pub fn shorten(entries: [Entry], links: BitSet) -> List<Item> {
  var items = List<Item>(), start = 0
  for at, entry in entries {
    if entries.get(at + 1) is some(next) and are_linked(entry, next, links) { continue }

    linked = entries[start..at + 1]
    if linked.size >= shortest_run {
      items.push(:range(linked[0].department, entry.department))
    } else {
      for single in linked { items.push(:name(single)) }
    }

    start = at + 1
  }

  items
}

fn are_linked(entry: Entry, next: Entry, links: BitSet) -> Bool {
  entry.group is none
    and next.group is none
    and next.department == entry.department + 1
    and links.has(entry.department)
}
