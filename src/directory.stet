// Works out which departments a list reaches.
part of statement

type Directory {
  text: Str,
  departments: Names,
  numbered: List<Numbered>,  // in order of their values
  groups: Names,
  by_group: Map<Size, BitSet> = Map(),  // the departments of the group at each position
}

// A department whose name is all digits.
data Numbered { number: Text, department: Department }

fn Directory.new(text: Str, file: File) -> Directory {
  departments = Names.new(text, "department", file.departments)
  groups = Names.new(text, "group", file.groups.map(group => group.name))
  for group in file.groups {
    if departments.positions.has(group.name.text) {
      fail mistake(
        text,
        group.name,
        "there's already a department named {spelled(group.name.text)}",
      )
    }
  }

  var directory = Directory {
    text,
    departments,
    numbered: numbered_among(file.departments),
    groups,
  }

  directory.add_groups(file.groups)
  directory
}

fn numbered_among(departments: [Name]) -> List<Numbered> {
  var numbered = List<Numbered>()
  for department, name in departments {
    if is_number(name.text) { numbered.push(Numbered { number: name.text, department }) }
  }

  numbered.sort_with((a, b) => is_less(a.number, b.number))
  numbered
}

fn Directory.add_groups(edit self, groups: [GroupDefinition]) {
  used = groups.map(group => @groups_used(group.members))
  for position in dependencies_first(@text, groups.map(group => group.name), used) {
    @by_group[position] = @reached_by(groups[position].members)
  }
}

fn Directory.groups_used(self, members: [Member]) -> List<Int> {
  var used = List<Int>()
  for member in members {
    if member is :name(name) and @groups.positions.get(name.text) is some(group) {
      used.push(group)
    }
  }

  used
}

fn Directory.all_groups(self) -> List<Group> {
  @groups.positions.map((name, position) => Group { name, departments: @by_group[position] })
}

fn Directory.reached_by(self, members: [Member]) -> BitSet {
  var reached = BitSet.new()
  for member in members {
    match member {
      :name(name) => match @groups.positions.get(name.text) {
        some(group) => reached.add_all(@by_group[group])
        none => reached.add(@department(name))
      }
      :range(first, last) => reached.add_all(@between(first, last))
    }
  }

  reached
}

fn Directory.department(self, name: Name) -> Department {
  kind = if @groups.positions.is_empty() { "department" } else { "department or group" }
  @departments.positions.get(name.text)
    else fail mistake(@text, name, "there's no {kind} named {spelled(name.text)}")
}

fn Directory.between(self, first: Name, last: Name) -> BitSet {
  start = @numbered.partition_point(entry => is_less(entry.number, first.text))
  end = @numbered.partition_point(entry => not is_less(last.text, entry.number))
  if start >= end {
    fail mistake(@text, first, "there's no department in this range")
  }

  BitSet.of(@numbered[start..end].map(entry => entry.department))
}
