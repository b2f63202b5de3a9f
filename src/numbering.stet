// The numbered departments in order of their values, which ranges and runs both go by.
import ./digits { is_less, is_number, is_numeral, value }
import ./formulas { Department }

// A department whose name is all digits.
pub data Numbered { number: Text, department: Department }

// These are all the numbered departments, in order of their values.
pub spec fn are_numbered(numbered: [Numbered], departments: [Text]) -> Bool {
  (every entry in numbered {
    is_numeral(entry.number) and departments.get(entry.department) == entry.number
  })
    and (every department, name in departments {
      if is_numeral(name) {
        any entry in numbered { entry.department == department }
      }
    })
    and every j, later in numbered {
      every i in 0..j { value(numbered[i].number) <= value(later.number) }
    }
}

pub fn numbered_among(departments: [Text]) -> List<Numbered> {
  claim are_numbered(result, departments)

  var numbered = List<Numbered>()
  for department, name in departments {
    if is_number(name) { numbered.push(Numbered { number: name, department }) }
  }

  numbered.sort_with((a, b) => is_less(a.number, b.number))
  numbered
}

// Those whose values lie between these two numbers, ends included.
pub fn numbered_between(numbered: [Numbered], first: Str, last: Str) -> [Numbered] {
  from numbered

  start = numbered.partition_point(entry => is_less(entry.number, first))
  end = numbered.partition_point(entry => not is_less(last, entry.number))
  if start < end { numbered[start..end] } else { [] }
}
