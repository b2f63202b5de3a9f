// A statement's groups, and how they shorten a list of departments.
import bitset { BitSet }
import ./formulas { Department }

pub data Group { name: Text, departments: BitSet }

pub type Groups {
  pub readonly all: List<Group>,  // in the order of their definitions
  by_preference: List<Size>,      // the positions of those that may shorten a list
}

pub fn Groups.new(take all: List<Group>) -> Groups {
  sizes = all.map(group => group.departments.count())
  var by_preference = List<Size>()
  for position, size in sizes {
    if size >= 2 { by_preference.push(position) }
  }

  by_preference.sort_by(position => -sizes[position])
  Groups { all, by_preference }
}

pub fn Groups.ungrouped(self, department_count: Size) -> BitSet {
  var departments = BitSet.new().complement(department_count)
  for group in @all { departments.remove_all(group.departments) }
  departments
}

// One name in a shortened list: a department's, or that of the group which stands in its place.
pub data Entry { department: Department, group: Size? = none }

pub fn Groups.shorten(self, departments: BitSet) -> List<Entry> {
  var entries = List<Entry>(), unnamed = copy departments
  for position in @by_preference {
    group = @all[position]
    if not unnamed.has_all(group.departments) { continue }

    first = group.departments.first_from(0) else panic("a group that shortens a list isn't empty")
    entries.push(Entry { department: first, group: position })
    unnamed.remove_all(group.departments)
  }

  for department in unnamed.list() { entries.push(Entry { department }) }
  entries.sort_by(entry => entry.department)
  entries
}
