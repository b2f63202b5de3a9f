// A statement's groups, and how they shorten a list of departments.
import bitset { BitSet }
import ./formulas { Department }

pub data Group { name: Text, departments: BitSet }

pub type Groups {
  pub readonly all: List<Group>,  // in the order of their definitions
  by_preference: List<Size>,      // the positions of those that may shorten a list
}

pub fn Groups.new(take all: List<Group>) -> Groups {
  claim identical(result.all, old all)

  sizes = all.map(group => group.departments.count())
  var by_preference = List<Size>()
  for position, size in sizes {
    if size >= 2 { by_preference.push(position) }
  }

  by_preference.sort_by(position => -sizes[position])
  Groups { all, by_preference }
}

pub spec fn Groups.has(self, name: Text, department: Department) -> Bool {
  any group in @all { group.name == name and group.departments.has(department) }
}

pub fn Groups.ungrouped(self, department_count: Size) -> BitSet {
  claim every department: Department {
    result.has(department)
      == (department < department_count
        and every group in @all { not group.departments.has(department) })
  }

  var departments = BitSet.new().complement(department_count)
  for group in @all { departments.remove_all(group.departments) }
  departments
}

// One name in a shortened list: a department's, or that of the group which stands in its place.
pub data Entry { department: Department, group: Size? = none }

pub spec fn Groups.stands_for(self, entry: Entry, department: Department) -> Bool {
  match entry.group {
    some(position) => @all.get(position) is some(group) and group.departments.has(department)
    none => entry.department == department
  }
}

pub fn Groups.shorten(self, departments: BitSet) -> List<Entry> {
  // Just one name stands for each of these departments, and none for any other.
  claim every department: Department {
    result.count(entry => @stands_for(entry, department))
      == if departments.has(department) { 1 } else { 0 }
  }

  var entries = List<Entry>(), unnamed = copy departments
  for position in @by_preference {
    invariant every department: Department {
      entries.count(entry => @stands_for(entry, department))
          + (if unnamed.has(department) { 1 } else { 0 })
        == if departments.has(department) { 1 } else { 0 }
    }

    group = @all[position]
    if not unnamed.has_all(group.departments) { continue }

    first = group.departments.first_from(0) else panic("a group that shortens a list isn't empty")
    entries.push(Entry { department: first, group: position })
    unnamed.remove_all(group.departments)
  }

  rest = unnamed.list()
  for at, single in rest {
    invariant every department: Department {
      entries.count(entry => @stands_for(entry, department))
          + (if rest[at..].has(department) { 1 } else { 0 })
        == if departments.has(department) { 1 } else { 0 }
    }

    entries.push(Entry { department: single })
  }

  entries.sort_by(entry => entry.department)
  entries
}
