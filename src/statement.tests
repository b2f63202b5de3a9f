import random
import ./helpers { refusal }
import ./model { Sample }

fn holds(text: Str) -> Bool { read(text).differences()[0].is_empty() }

test "signs carry through parentheses and subtotals, in any order of lines" {
  expect holds("check A = 1 - (2) + 3  line A = 1 - B  line B = 2 - C  line C = 3")
  expect holds("check -(1 - (2) - (3) + 4 - (5)) = 2..3 + 5 - (1 + 4)")
  expect not holds("check -1 = 1")
}

test "a filter or an exclusion applies to the term before it" {
  expect holds("departments A, B  check 1 + 2 in A = 1 in B + 1..2 not in B")
  expect holds("check 1..5 + 1..9 except 1..5 except 9 = 1..8")
  expect holds("check (1..5 + 1..9) except Low = 6..9  line Low = -1..5")
}

test "what follows `except` is described as excluded, at its own place" {
  loaded = read("line L = -(1..9 - (2)) except\n3 except\n(5 - 4)")
  described = loaded.origins.filter_map(origin => {
    origin.description.map(words => "{origin.line_number}: {words}")
  })

  expect described == [
    "1: L subtracts 1..9",
    "1: L adds 2",
    "2: L excludes 3",
    "1: L takes (...) except 3",
    "3: L excludes 5",
    "3: L excludes 4",
    "2: L takes (...) except (...)",
  ]
}

test "a number's leading zeros mean nothing in an account, but they do in a department" {
  expect holds("check 0010..00019 = 10..19")
  expect not holds("departments 10, 010  check 1 in 10 = 1 in 010")
}

test "a range takes the numbered departments by their values, with both its ends" {
  declared = "departments 16, 15, 010, 100, 9a, \"10\", 5, 4, 00"
  expect holds("{declared}  check 1 in 5..15 = 1 in 5, 010, 10, 15")
  expect holds("{declared}  check 1 not in 0..0015, 10..10, 5 = 1 in 16, 100, 9a")
  expect holds("{declared}  check 1 in 100..199 - 4000 = 1 in 100 - (4000)")
}

test "a range of departments may have numbers of any length" {
  huge = "9".repeat(40)
  declared = "departments {huge}, 1{huge}, 2{huge}, 7"
  expect holds("{declared}  check 1 in 8..1{huge} = 1 in {huge}, 1{huge}")
  expect refusal(read, "{declared}\nline A = 1 in 2{huge}..1{huge}")
    == "2:15: this range ends before it starts"
}

test "a range has to take a department" {
  declared = each("", "departments 99, 200, 150a")
  expect refusal(read, "{declared}\nline A = 1 not in 100..199")
    == "2:19: there's no department in this range"
}

test "a line and a department may share a name, and names differ by their case" {
  expect holds("departments A, a  line A = 1 in A  line a = 1 in a  check A + a = 1")
}

test "a name has to be declared exactly once" {
  expect refusal(read, "line A = Payrol") == "1:10: there's no line named Payrol"
  expect refusal(read, "check 1 = 1 except \"No such\"")
    == "1:20: there's no line named \"No such\""
  expect refusal(read, "departments Sales\nline A = 1 not in sales")
    == "2:19: there's no department named sales"
  expect refusal(read, "line A = 1\nline \"A\" = 2") == "2:6: there's already a line named A"
  expect refusal(read, "departments A, B\ndepartments A")
    == "2:13: there's already a department named A"
  expect refusal(read, "departments \"R&D\", \"R&D\"")
    == "1:20: there's already a department named \"R&D\""
}

test "a line can't depend on itself" {
  expect refusal(read, "line A = A") == "1:6: A depends on itself: A > A"
  expect refusal(read, "line \"P&L\" = \"P&L\"")
    == "1:6: \"P&L\" depends on itself: \"P&L\" > \"P&L\""
  expect refusal(read, "line A = 1 + (B)\nline B = 2 except C\nline C = A")
    == "1:6: A depends on itself: A > B > C > A"
}

test "groups overlap and nest in any order, and a department that's reached twice counts once" {
  declared =
    "group All = East, West, A  group East = A, B  group West = B, 1..9  departments A, B, 5, C"
  expect holds("check 1 in All, East = 1 in A, B, 5  {declared}")
  expect holds("check 1 not in All = 1 in C  {declared}")
  expect holds("check 1 in East + 1 in West = 1 in All + 1 in B  {declared}")
}

test "`group` is still a name, and a group may have a line's name" {
  expect holds("departments A, group  line group = 1 in group  check 1 not in A = group")
  expect holds("departments A, B  line group = 1 in group  group group = A  check group = 1 in A")
  expect holds("departments A, group  group groups = group  check 1 in groups = 1 not in A")
}

test "a mistake in a group is refused with its place, though nothing uses the group" {
  (group, message) = each(
    ("group 7 = A", "2:7: a group's name can't be a number"),
    ("group \"7\" = A", "2:7: a group's name can't be a number"),
    ("group in = A", "2:7: expected the group's name"),
    ("group B = A", "2:7: there's already a department named B"),
    ("group G = A  group \"G\" = A", "2:20: there's already a group named G"),
    ("group G = A, g", "2:14: there's no department or group named g"),
    ("group G = A, L", "2:14: there's no department or group named L"),
    ("group G = 05", "2:11: there's no department or group named 05"),
    ("group G = A  line M = G", "2:23: there's no line named G"),
    ("group G = A, 9..1", "2:14: this range ends before it starts"),
    ("group G = A, 6..9", "2:14: there's no department in this range"),
    ("group G =", "3:1: expected a department"),
    ("group G = A, G", "2:7: G depends on itself: G > G"),
    ("group F = G  group G = H  group H = A, G", "2:20: G depends on itself: G > H > G"),
  )
  expect refusal(read, "departments A, 5  line L = 1\n{group}\ndepartments B") == message
}

// What may follow `except`, and whether it could mean some of the departments in the test below.
const exclusions: List<(Text, Bool)> = [
  ("HQ", true),
  ("\"HQ\"", true),
  ("9a", true),
  ("\"010\"", true),
  ("Plants", true),
  ("Rent", true),
  ("\"Far east\"", true),
  ("hq", false),
  ("10", true),
  ("0150", true),
  ("20", true),
  ("0..10", true),
  ("11 .. 149", true),
  ("150..999999999999999999", true),
  ("0..9", false),
  ("21..149", false),
  ("151..999999999999999999", false),
  ("(150)", false),
  ("(Rent)", false),
]

test "an exclusion is refused just where it follows its term's filter and could mean departments" {
  (before, after) = each(
    ("line L = ", ""),
    ("check ", " = 1"),
    ("check 1 = 2 in HQ - ", " + 3"),
    ("line L = -((", ") + 1) in HQ"),
    ("line L = 1 except (2 in HQ except (", "))"),
  )
  declared = """
    departments HQ, 150, 9a, 010, Rent, "{"0".repeat(30)}20", 1{"0".repeat(30)}
    group Plants = 100..199  group "Far east" = HQ
    line Rent = 1  line "Far east" = 2  line hq = 3
    """
  for (term, has_filter) in [
    ("1..9 in HQ", true),
    ("hq not in Plants, 5..15", true),
    ("(1 + 2) in HQ except 5 except (6)", true),
    ("1..9", false),
    ("(1..9 in HQ) except 5", false),
    ("1..9 except (5 in HQ)", false),
  ] {
    for (excluded, is_like_departments) in exclusions {
      found = refusal(read, "{before}{term} except # why\n  {excluded}{after}\n{declared}")
      if has_filter and is_like_departments {
        expect found.starts_with("2:3: ") and found.contains("could mean departments")
      } else if ["HQ", "\"HQ\"", "9a", "\"010\"", "Plants"].has(excluded) {
        expect found.starts_with("2:3: there's no line named ")
      } else {
        expect found == "accepted"
      }
    }
  }
}

test "a group that's reached by 2^100 routes is worked out once" {
  var text = "departments A, B  check 1 in G100 = 1 in A  group G0 = A\n"
  for level in 1..=100 { text.add("group G{level} = G{level - 1}, G{level - 1}\n") }
  expect holds(text)
}

// The two weights of each difference that has this pair.
fn weights_at(regions: [Difference], account: Account, department: Department) -> List<(Int, Int)> {
  regions
    .filter(region => region.span.accounts.has(account) and region.departments.has(department))
    .map(region => (region.span.left, region.span.right))
}

// The weight of each of a line's regions that has this pair.
fn counted_at(regions: [CountedRegion], account: Account, department: Department) -> List<Int> {
  regions
    .filter(region => region.accounts.has(account) and region.departments.has(department))
    .map(region => region.weight)
}

test "each pair is in just the regions that the model says, and never in two" {
  sample = Sample.new(each(0..300))
  loaded = read(sample.text)
  differences = loaded.differences()
  regions = loaded.regions(loaded.lines)
  for pair in sample.pairs() {
    block = model.blocks[pair.block]
    for account in [block.first, block.last] {
      for at, check in sample.checks {
        left = sample.weight(check.left, pair)
        right = sample.weight(check.right, pair)
        differing: List<(Int, Int)> = if left == right { [] } else { [(left, right)] }
        expect weights_at(differences[at], account, pair.department) == differing
      }

      for at, line in sample.line_order {
        weight = sample.weight(sample.lines[line], pair)
        counted: List<Int> = if weight == 0 { [] } else { [weight] }
        expect counted_at(regions[at], account, pair.department) == counted
      }
    }
  }
}

const spacings: List<Text> = [" ", "\t", "\n", "\r\n\r\n", "#\n", " # \"+ 1 check 1 = 2\r\n"]

// The token is a dash between two rising numbers, and neither is an end of a range.
fn is_like_range(tokens: [Str], at: Size) -> Bool {
  tokens[at] == "-"
    and tokens[at - 1].to_int() is some(first)
    and tokens[at + 1].to_int() is some(second)
    and first < second
    and tokens[at - 2] != ".."
    and tokens.get(at + 2) != ".."
}

test "white space and comments change nothing, unless they make a dash look like a range" (
  seed: u32,
) {
  text = Sample.new(seed).text
  var spaced = text
  for token in ["(", ")", ",", ".."] { spaced = spaced.replace(token, " {token} ") }

  var rng = random.new(seed), respaced = ""
  tokens = spaced.words().list()
  for at, token in tokens {
    if is_like_range(tokens, at) and not respaced.ends_with("\n") {
      expect read(respaced + tokens[at..].join(" ")) fails scan.ParseError(e)
        and e.offset == respaced.size
      respaced.add("\n")
    }

    respaced.add("{token}{spacings[rng.below(spacings.size)]}")
  }

  (plain, loaded) = (read(text), read(respaced))
  expect loaded.departments == plain.departments
  expect loaded.differences() == plain.differences()
  expect loaded.regions(loaded.lines) == plain.regions(plain.lines)
}

const all_the_syntax = """
  departments A, 20 # two
  line "B c" = -1..5 not in A except (2 in 20)
  group G = A, 2..20
  check ("B c" + 7) in A, 20, 1..30, G = 3
  """

test "a damaged file is checked or refused, with no panic" {
  at = each(0..all_the_syntax.size)
  before = all_the_syntax[..at]
  after = all_the_syntax[at + 1..]
  var damaged: List<Text> = [before, "{before}{after}"]
  for char in "\"()-+=,.#9é\n\r ".chars { damaged.push("{before}{char}{after}") }

  for text in damaged {
    loaded = read(text) catch e {
      expect e.offset <= text.size
      continue
    }

    expect loaded.differences().size == loaded.checks.size
  }
}
