import ./helpers { dash_advice, refusal }

test "a formula may run over several lines, with comments" {
  file =
    parse("line \"Net #1\" = 10..19 # sales\r\n  - Rückgaben in Sales, 200 except 15\ncheck 1 = 2")
  expect file.equations.size == 1
  expect file.definitions[0].name.text == "Net #1"

  terms = file.definitions[0].terms
  expect terms.map(term => term.is_subtracted) == [false, true]
  expect terms[0].operand == :accounts(Range { first: 10, last: 19 })
  expect terms[1].operand is :line(name) and name.text == "Rückgaben"
  expect terms[1].restrictions[0].condition is :only_in(members)
    and members.map(member => member.label()) == ["Sales", "200"]
  expect terms[1].restrictions[1].condition == :except(:accounts(Range { first: 15, last: 15 }), 68)
}

test "a name may begin with a keyword or a digit" {
  name = each("income", "notes", "lineage", "checké", "401k", "exceptional")
  expect parse("line A = 1 + {name}").definitions[0].terms[1].operand
    == :line(Name { text: name, offset: 13 })
}

test "what could be read in two ways is refused" {
  expect refusal(parse, "line A = 4000-4999") == "1:14: {dash_advice}"
  expect refusal(parse, "line A = 1 in 100-200") == "1:18: {dash_advice}"
  expect refusal(parse, "line A = 4000 - 4999") == "1:15: {dash_advice}"
  expect refusal(parse, "line A = 1..9 except 5 in Sales")
    == "1:24: add parentheses, to show what this filter applies to"
  expect refusal(parse, "line A = 1..9 except (5 in Sales)") == "accepted"
  expect refusal(parse, "line 4000 = 1") == "1:6: a line's name can't be a number"
  expect refusal(parse, "check 1 = 1 # fine\rcheck 1 = 2")
    == "1:19: a line has to end with LF or CR LF"
}

// What may be written beside a dash, and its value if it's an unquoted number.
const neighbors: List<(Text, Int?)> = [
  ("0", 0),
  ("9", 9),
  ("009", 9),
  ("10", 10),
  ("11", 11),
  ("9a", none),
  ("a9", none),
  ("\"10\"", none),
]

const spacings: List<Text> = ["", " ", "\t ", "\n", " # - 99..\r\n "]

test "a dash is refused just where it could be meant as a range, and otherwise subtracts" {
  lead = each(
    "",
    "-",
    "A + ",
    "A except ",
    "A in ",
    "A not in B, ",
    "0..",
    "A except 0 ..\n",
    "A in 0..",
    "A not in B, 0 ..\n",
  )
  tail = each("", " in B", " except 0..99", "..99", " # end\n.. 99")
  is_first_an_end = lead.contains("..")
  is_second_an_end = tail.contains("..") and not tail.contains("except")
  for (first, low) in neighbors {
    for (second, high) in neighbors {
      if (is_first_an_end and low is none) or (is_second_an_end and high is none) { continue }

      is_rising = low is some(from) and high is some(to) and from < to
      for before in spacings {
        for after in spacings {
          start = "line L = {lead}{first}{before}"
          text = "{start}-{after}{second}{tail}"
          is_like_range = is_rising and not (is_first_an_end or is_second_an_end)
          is_unspaced = low is not none and "{before}{after}{second}"[0].is_digit()
          if is_unspaced or (is_like_range and not before.contains("\n")) {
            rows = start.lines()
            expect refusal(parse, text)
              == "{rows.size}:{rows[rows.size - 1].size + 1}: {dash_advice}"
          } else {
            expect parse(text).definitions[0].terms.last() is some(term)
              and term.is_subtracted
              and term.offset == start.size + 1 + after.size
          }
        }
      }
    }
  }
}

test "a dash is refused outside a formula too, and before any other mistake in its number" {
  (before, after) = each(
    ("departments 100 ", "- 199"),
    ("group G = 100 ", "- 199"),
    ("group G = 1..100", "-199"),
    ("line 4000 ", "- 4999 = 1"),
    ("line A = 1{"0".repeat(18)} ", "- 2{"0".repeat(18)}"),
    ("line A = 1..1{"0".repeat(18)}", "-5"),
    ("line A = 9..1", "-5"),
    ("line A = 1 in 9..1", "-5"),
  )
  expect refusal(parse, "{before}{after}") == "1:{before.size + 1}: {dash_advice}"
}

test "a department's number is compared by its value, however long it is" {
  huge = "9".repeat(40)
  expect refusal(parse, "line A = 1 in {huge} - 5") == "accepted"
  expect refusal(parse, "line A = 1 in {"0".repeat(40)}4 - 5") == "1:57: {dash_advice}"
  expect refusal(parse, "line A = 1 in {huge} - 1{huge}") == "1:56: {dash_advice}"
}

test "a range of departments has two unquoted numbers, in order, and declares nothing" {
  expect refusal(parse, "line A = 1 in B, 10..009") == "1:18: this range ends before it starts"
  expect refusal(parse, "line A = 1 in 010..10, 9..010") == "accepted"
  expect refusal(parse, "line A = 1 in {each("\"1\"", "B", "1a")}..9") == "1:15: {expected_end}"
  expect refusal(parse, "line A = 1 in 1..{each("\"9\"", "B", "9a", "")}") == "1:18: {expected_end}"
  expect refusal(parse, "departments A, 100..199") == "1:19: `departments` takes no ranges"
}

test "a check can't hide in a comment, after what only looks like a line break" {
  line_break = each("\u{B}", "\u{85}", "\u{2028}", "\u{2029}")
  expect refusal(parse, "check 1 = 1 # fine{line_break}check 1 = 2")
    == "1:19: a line has to end with LF or CR LF"
}

test "a comment can't be made to look like a check" {
  disguised = each(
    "# next page\u{C}check 1 = 2",  // A form feed starts a new line or page.
    "#\u{8}check 1 = 2",            // A backspace hides the #.
    "#\u{1B}Echeck 1 = 2",          // This escape moves a terminal to the next line.
    "#\u{202E}2 = 1 kcehc",         // This is shown from right to left.
  )
  expect refusal(parse, "check 1 = 1\n{disguised}").starts_with("2:")
}

test "a comment may hold tabs and any language, and a character that's refused is named" {
  expect refusal(parse, "check 1 = 1\t#\tcafé\u{A0}€ 売上 הכנסות هزینه\u{200C}ها\r\n") == "accepted"
  expect refusal(parse, "check 1 = 1\n# é\u{202E}") == "2:4: remove the invisible character U+202E"
}

// It has a quoted name in each place that takes one.
const quoting = """
  departments "é a", B  # a "quoted" comment
  group "G#" = "é a"
  line "L 1" = 1 not in "G#" except "M"
  check "L 1" = (2 in B, "é a")
  """

test "an invisible character is accepted in a comment, and refused at its place in any name" {
  code = each("00AD", "200B", "2060", "FEFF")
  invisible = Char.of(u32(code.parse_digits(16) else panic("it's hex"))) else panic("it's a Char")
  rows = quoting.lines()
  for at, row in rows {
    for column in 0..=row.char_count() {
      before = row.char_list()[..column].map(char => "{char}").join("")
      var changed = copy rows
      marked = "{before}{invisible}{row[before.size..]}"
      changed[at] = marked
      found = refusal(parse, changed.join("\n"))
      if before.contains(" #") {
        expect found == "accepted"
      } else if before.count("\"") % 2 == 1 {
        expect found == "{at + 1}:{column + 1}: remove the invisible character U+{code}"
      } else {
        expect found != "accepted"
      }
    }
  }
}

test "a no-break space, a zero-width joiner or a Cyrillic letter is accepted in a name" {
  name = "Net{each("\u{A0}", "\u{200A}", "\u{200C}", "\u{200D}", "\u{2061}", "\u{430}")}"
  expect parse("line \"{name}\" = 1").definitions[0].name.text == name
}

test "a mistake is reported with its place" {
  expect refusal(parse, "line A = 9..1") == "1:10: this range ends before it starts"
  expect refusal(parse, "line A = 1..") == "1:13: {expected_account}"
  expect refusal(parse, "line A = 1000000000000000000") == "1:10: {expected_account}"
  expect refusal(parse, "line A = 99999999999999999999999") == "1:10: {expected_account}"
  expect refusal(parse, "line A = 1 +\nline B = 2")
    == "2:1: expected an account, a range or a line's name"
  expect refusal(parse, "line A = 1 not Sales") == "1:16: expected `in`"
  expect refusal(parse, "departments A,\ncheck 1 = 1") == "2:1: expected a department"
  expect refusal(parse, "line \"A = 1\n") == "1:12: expected a closing quote"
  expect refusal(parse, "line \" \" = 1") == "1:6: a name can't be blank"
  expect refusal(parse, "line A = (1") == "1:12: expected `)`"
  expect refusal(parse, "line A = 1\n  2").starts_with("2:3: expected `departments`")
  expect refusal(parse, "line A = 4000.10").starts_with("1:14: expected `departments`")
  expect refusal(parse, "line A = {"(".repeat(5000)}")
    .ends_with("the parentheses are nested too deeply")
}

fn nested(depth: Size) -> Text { "line A = {"(".repeat(depth)}1{")".repeat(depth)}" }

expect refusal(parse, nested(999)) == "accepted"
expect refusal(parse, nested(1000)).ends_with("the parentheses are nested too deeply")

expect spelled("Payroll") == "Payroll"
expect spelled("Net income") == "\"Net income\""
expect spelled("check") == "\"check\""
