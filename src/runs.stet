// Decides where a run of numbered departments may go on, and shortens a list's runs to ranges.
part proofs/runs

import bitset { BitSet }
import ./digits { is_less }
import ./formulas { Department }
import ./grouping { Entry, Groups }
import ./meaning
import ./numbering { Numbered, are_numbered }

const shortest_run = 3

// What's printed between two commas of a list. A range has its first and last departments.
pub type Item = name(Entry) | range(Department, Department)

// A range stands for what it would take in a filter. `names` are the declared departments'.
spec fn takes(names: [Text], first: Int, last: Int, department: Int) -> Bool {
  names.get(first) is some(low)
    and names.get(last) is some(high)
    and names.get(department) is some(name)
    and meaning.is_between(name, low, high)
}

spec fn Item.stands_for(self, department: Department, names: [Text], groups: Groups) -> Bool {
  match self {
    :name(entry) => groups.stands_for(entry, department)
    :range(first, last) => takes(names, first, last, department)
  }
}

// The range takes just the departments that were declared from its first to its last.
pub spec fn is_exact(names: [Text], first: Int, last: Int) -> Bool {
  0 <= first <= last < names.size and every department in 0..names.size {
    takes(names, first, last, department) == (first <= department <= last)
  }
}

pub spec fn are_links(links: BitSet, names: [Text]) -> Bool {
  every department: Department {
    if links.has(department) { is_exact(names, department, department + 1) }
  }
}

// The departments from which a run may go on to the one that's declared next. A range from one to
// the other has to take no third department, or it would misstate the list that it's printed in.
pub fn find_links(numbered: [Numbered]) -> BitSet {
  claim every names: List<Text> {
    if are_numbered(numbered, names) { are_links(result, names) }
  }

  var links = BitSet.new()
  for at in 1..numbered.size {
    invariant every names: List<Text> {
      if are_numbered(numbered, names) { are_links(links, names) }
    }

    (lower, higher) = (numbered[at - 1].department, numbered[at].department)
    if higher == lower + 1
        and has_unique_value(numbered, at - 1)
        and has_unique_value(numbered, at) {
      links.add(lower)
    }
  }

  links
}

// No other department has the value of `numbered[at]`, as 010 has that of 10.
fn has_unique_value(numbered: [Numbered], at: Size) -> Bool {
  number = numbered[at].number
  (at == 0 or is_less(numbered[at - 1].number, number))
    and (at + 1 == numbered.size or is_less(number, numbered[at + 1].number))
}

// `links` are the statement's, from `find_links`.
pub fn shorten(entries: [Entry], links: BitSet) -> List<Item> {
  // Each department is named as often as it was before, so none is gained, lost or repeated.
  claim every names: List<Text>, groups: Groups, department: Department {
    if are_links(links, names) {
      result.count(item => item.stands_for(department, names, groups))
        == entries.count(entry => groups.stands_for(entry, department))
    }
  }

  var items = List<Item>(), start = 0
  for at, entry in entries {
    invariant 0 <= start <= at and (start == at or at < entries.size)
    invariant every i in start..at { are_linked(entries[i], entries[i + 1], links) }
    invariant every names: List<Text>, groups: Groups, department: Department {
      if are_links(links, names) {
        items.count(item => item.stands_for(department, names, groups))
          == entries[..start].count(done => groups.stands_for(done, department))
      }
    }

    if entries.get(at + 1) is some(next) and are_linked(entry, next, links) { continue }

    linked = entries[start..at + 1]
    if linked.size >= shortest_run {
      prove every names: List<Text>, groups: Groups, department: Department {
        if are_links(links, names) {
          linked.count(single => groups.stands_for(single, department))
            == if takes(names, linked[0].department, entry.department, department) { 1 } else { 0 }
        }
      } by {
        if are_links(links, names) { run_is_exact(linked, links, names, groups, department) }
      }

      items.push(:range(linked[0].department, entry.department))
    } else {
      items.append(linked.map(single => Item.name(single)))
    }

    start = at + 1
  }

  items
}

fn are_linked(entry: Entry, next: Entry, links: BitSet) -> Bool {
  entry.group is none
    and next.group is none
    and next.department == entry.department + 1
    and links.has(entry.department)
}
