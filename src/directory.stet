// Works out which departments a list reaches.
part of statement

type Directory {
  text: Str,
  departments: Names,
  numbered: List<Numbered>,  // in order of their values
  groups: Names,
  by_group: Map<Size, BitSet> = Map(),  // the departments of the group at each position
}
  claim are_numbered(@numbered, @departments.positions.keys())
  claim every at, entry in @departments.positions.entry_list() { entry.value == at }
  claim every name, _ in @groups.positions { not @departments.positions.has(name) }

// The point is in the department that has this position.
spec fn Directory.places(self, point: Point, department: Department) -> Bool {
  point.department == @departments.positions.keys().get(department)
}

// The point is in this department, and is right about each group that's worked out so far.
spec fn Directory.agrees(self, point: Point, department: Department) -> Bool {
  @places(point, department)
    and (every name: Text {
      if point.groups.has(name) { @groups.positions.has(name) }
    })
    and every name, position in @groups.positions {
      if @by_group.get(position) is some(reached) {
        point.groups.has(name) == reached.has(department)
      }
    }
}

// It has just the file's departments and groups.
spec fn Directory.is_of(self, file: File) -> Bool {
  are_positions(@departments.positions, file.departments)
    and are_positions(@groups.positions, file.groups.map(group => group.name))
}

fn Directory.new(text: Str, file: File) -> Directory {
  claim if succeeds { result.is_of(file) }
  claim if succeeds {
    every point: Point, department: Department {
      if result.places(point, department) {
        result.agrees(point, department) == point.solves_groups(file.groups)
      }
    }
  }

  departments = Names.new(text, "department", file.departments)
  groups = Names.new(text, "group", file.groups.map(group => group.name))
  for group in file.groups {
    if departments.positions.has(group.name.text) {
      fail mistake(
        text,
        group.name,
        "there's already a department named {spelled(group.name.text)}",
      )
    }
  }

  var directory = Directory {
    text,
    departments,
    numbered: numbered_among(departments.positions.keys()),
    groups,
  }

  directory.add_groups(file.groups)
  directory
}

fn Directory.add_groups(edit self, groups: [GroupDefinition]) {
  proved require are_positions(@groups.positions, groups.map(group => group.name))
  proved require @by_group.is_empty()
  claim identical(@groups, old @groups) and identical(@departments, old @departments)
  claim if succeeds {
    every point: Point, department: Department {
      if @places(point, department) { @agrees(point, department) == point.solves_groups(groups) }
    }
  }

  used = groups.map(group => @groups_used(group.members))
  order = dependencies_first(@text, groups.map(group => group.name), used)
  for done, position in order {
    invariant every earlier in order[..done] { @by_group.has(earlier) }
    invariant every point: Point, department: Department {
      @agrees(point, department)
        == ((old self).agrees(point, department) and every at, group in groups {
          if @by_group.has(at) { point.satisfies_group(group) }
        })
    }

    @add_group(groups[position], position)
  }
}

fn Directory.add_group(edit self, group: GroupDefinition, position: Size) {
  require not @by_group.has(position)
  proved require @groups.positions.get(group.name.text) == position
  proved require every name, at in @groups.positions {
    if at == position { name == group.name.text }
  }

  claim identical(@groups, old @groups) and identical(@departments, old @departments)
  claim if succeeds {
    every at: Size {
      @by_group.has(at) == (at == position or (old @by_group).has(at))
    }
  }

  claim if succeeds {
    every point: Point, department: Department {
      @agrees(point, department)
        == ((old self).agrees(point, department) and point.satisfies_group(group))
    }
  }

  @by_group[position] = @reached_by(group.members)
}

fn Directory.groups_used(self, members: [Member]) -> List<Int> {
  var used = List<Int>()
  for member in members {
    if member is :name(name) and @groups.positions.get(name.text) is some(group) {
      used.push(group)
    }
  }

  used
}

fn Directory.all_groups(self) -> List<Group> {
  claim result.size == @groups.positions.size
  claim every at, entry in @groups.positions.entry_list() { result[at].name == entry.key }
  claim every point: Point, department: Department {
    if @places(point, department) {
      @agrees(point, department) == every name: Text {
        point.groups.has(name)
          == any group in result { group.name == name and group.departments.has(department) }
      }
    }
  }

  @groups.positions.map((name, position) => Group { name, departments: @by_group[position] })
}

fn Directory.reached_by(self, members: [Member]) -> BitSet {
  claim if succeeds {
    every point: Point, department: Department {
      if @agrees(point, department) { result.has(department) == point.is_in(members) }
    }
  }

  var reached = BitSet.new()
  for at, member in members {
    invariant every point: Point, department: Department {
      if @agrees(point, department) { reached.has(department) == point.is_in(members[..at]) }
    }

    match member {
      :name(name) => match @groups.positions.get(name.text) {
        some(group) => reached.add_all(@by_group[group])
        none => reached.add(@department(name))
      }
      :range(first, last) => reached.add_all(@between(first, last))
    }
  }

  reached
}

fn Directory.department(self, name: Name) -> Department {
  kind = if @groups.positions.is_empty() { "department" } else { "department or group" }
  @departments.positions.get(name.text)
    else fail mistake(@text, name, "there's no {kind} named {spelled(name.text)}")
}

fn Directory.between(self, first: Name, last: Name) -> BitSet {
  require is_number(first.text) and is_number(last.text)
  claim if succeeds {
    every department: Department {
      result.has(department)
        == (@departments.positions.keys().get(department) is some(name)
          and meaning.is_between(name, first.text, last.text))
    }
  }

  taken = numbered_between(@numbered, first.text, last.text)
  if taken.is_empty() {
    fail mistake(@text, first, "there's no department in this range")
  }

  BitSet.of(taken.map(entry => entry.department))
}
