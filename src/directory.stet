// Works out which departments a list reaches.
part of statement

type Directory {
  departments: Names,
  numbered: List<Numbered>,  // in order of their values
}

// A department whose name is all digits.
data Numbered { number: Text, department: Department }

fn Directory.new(text: Str, file: File) -> Directory {
  departments = Names.new(text, "department", file.departments)
  var numbered = List<Numbered>()
  for department, name in file.departments {
    if is_number(name.text) { numbered.push(Numbered { number: name.text, department }) }
  }

  numbered.sort_with((a, b) => is_less(a.number, b.number))
  Directory { departments, numbered }
}

fn Directory.reached_by(self, members: [Member]) -> BitSet {
  var reached = BitSet.new()
  for member in members {
    match member {
      :name(name) => reached.add(@departments.position(name))
      :range(first, last) => reached.add_all(@between(first, last))
    }
  }

  reached
}

fn Directory.between(self, first: Name, last: Name) -> BitSet {
  start = @numbered.partition_point(entry => is_less(entry.number, first.text))
  end = @numbered.partition_point(entry => not is_less(last.text, entry.number))
  if start >= end {
    fail mistake(@departments.text, first, "there's no department in this range")
  }

  BitSet.of(@numbered[start..end].map(entry => entry.department))
}
