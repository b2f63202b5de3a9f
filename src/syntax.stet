// Parses a statement file. README.md describes the language. Each `offset` is a byte position in
// the file.
part dashes, invisible

import scan { Scanner }
import unicode
import ./coverage { Account, Range }
import ./digits { is_less, is_number }

pub data Name { text: Text, offset: Size }

// An item in a list of departments. A name is a department's or a group's.
pub type Member = name(Name) | range(first: Name, last: Name)

fn Member.label(self) -> Text {
  match self {
    :name(name) => spelled(name.text)
    :range(first, last) => "{first.text}..{last.text}"
  }
}

pub type Operand = accounts(Range) | line(Name) | parenthesized(List<Term>)

// Returns the operand as it's written, unless it's in parentheses.
pub fn Operand.label(self) -> Text? {
  match self {
    :accounts(range) => "{range}"
    :line(name) => spelled(name.text)
    :parenthesized(_) => none
  }
}

// A filter or an exclusion.
pub data Restriction { offset: Size, condition: Condition }

pub type Condition =
  | only_in(List<Member>)
  | not_in(List<Member>)
  | except(Operand, operand_offset: Size)

pub fn Condition.label(self) -> Text {
  match self {
    :only_in(members) => "only in {listed(members)}"
    :not_in(members) => "not in {listed(members)}"
    :except(excluded, _) => "except {excluded.label() else "(...)"}"
  }
}

fn listed(members: [Member]) -> Text { members.map(member => member.label()).join(", ") }

pub data Term {
  offset: Size,
  is_subtracted: Bool,
  operand: Operand,
  restrictions: List<Restriction>,
}

pub data Definition { name: Name, terms: List<Term> }

pub data GroupDefinition { name: Name, members: List<Member> }

pub data Equation { offset: Size, left: List<Term>, right: List<Term> }

pub data File {
  departments: List<Name> = [],
  groups: List<GroupDefinition> = [],
  definitions: List<Definition> = [],
  equations: List<Equation> = [],
}

// `group` isn't reserved. It only starts a declaration where no name could stand.
const keywords: List<Text> = ["departments", "line", "check", "in", "not", "except"]

pub fn parse(text: Str) -> File {
  // Nothing in an accepted file can hide or move the text that its reader sees.
  claim if succeeds {
    every char in text.char_list() { char is '\t' | '\n' | '\r' or not char.is_unsafe_to_print() }
  }

  refuse_hidden_text(text)

  var input = scan.new(text, scan.Comments { line: "#" }), file = File {}
  while input.skip_to_token() is not none {
    parse_declaration(edit input, edit file) catch TooDeep(_) {
      fail input.error("the parentheses are nested too deeply")
    }
  }

  file
}

// Returns a name as it has to be written in a file.
pub fn spelled(name: Str) -> Text {
  is_bare = name.chars.all(is_word_char) and not keywords.has(name)
  if is_bare { name } else { "\"{name}\"" }
}

fn parse_declaration(edit input: Scanner, edit file: File) {
  offset = input.offset()
  if eat_keyword(edit input, "departments") {
    file.departments.append(parse_departments(edit input))
  } else if eat_keyword(edit input, "group") {
    name = parse_defined_name(edit input, "group")
    file.groups.push(GroupDefinition { name, members: parse_members(edit input) })
  } else if eat_keyword(edit input, "line") {
    name = parse_defined_name(edit input, "line")
    file.definitions.push(Definition { name, terms: parse_formula(edit input) })
  } else if eat_keyword(edit input, "check") {
    left = parse_formula(edit input)
    input.expect_token("=")
    file.equations.push(Equation { offset, left, right: parse_formula(edit input) })
  } else {
    fail input.error(
      "expected `departments`, `group`, `line` or `check`, or an operator before this"
    )
  }
}

// Parses the name of a line or a group, and the `=` after it.
fn parse_defined_name(edit input: Scanner, kind: Str) -> Name {
  name = parse_name(edit input, "the {kind}'s name")
  if is_number(name.text) {
    fail input.error_at(name.offset, "a {kind}'s name can't be a number")
  }

  input.expect_token("=")
  name
}

fn parse_formula(edit input: Scanner) -> List<Term> {
  max_depth 1000

  var terms = List<Term>()
  loop {
    is_subtracted = input.eat_token("-")
    has_sign = is_subtracted or input.eat_token("+")
    if not has_sign and not terms.is_empty() { return terms }

    offset = token_offset(edit input)
    refuse_misleading_dash(input)  // So the `-` of `4000 - 4999` is never taken for a sign.
    operand = parse_operand(edit input)
    terms.push(Term {
      offset,
      is_subtracted,
      operand,
      restrictions: parse_restrictions(edit input),
    })
  }
}

fn parse_restrictions(edit input: Scanner) -> List<Restriction> {
  var restrictions = List<Restriction>()
  var offset = token_offset(edit input)
  if eat_keyword(edit input, "in") {
    restrictions.push(Restriction { offset, condition: :only_in(parse_members(edit input)) })
  } else if eat_keyword(edit input, "not") {
    if not eat_keyword(edit input, "in") { fail input.error("expected `in`") }
    restrictions.push(Restriction { offset, condition: :not_in(parse_members(edit input)) })
  }

  loop {
    offset = token_offset(edit input)
    if not eat_keyword(edit input, "except") { break }

    operand_offset = token_offset(edit input)
    refuse_misleading_dash(input)
    excluded = parse_operand(edit input)
    restrictions.push(Restriction { offset, condition: :except(excluded, operand_offset) })
  }

  // Readers of `A except B in Sales` disagree about what the filter applies to.
  if next_word(input) is "in" | "not" {
    fail input.error("add parentheses, to show what this filter applies to")
  }

  restrictions
}

fn parse_operand(edit input: Scanner) -> Operand {
  if input.eat_token("(") {
    terms = parse_formula(edit input)
    input.expect_token(")")
    :parenthesized(terms)
  } else if is_number(next_word(input)) {
    :accounts(parse_range(edit input))
  } else {
    :line(parse_name(edit input, "an account, a range or a line's name"))
  }
}

const backward_range = "this range ends before it starts"

fn parse_range(edit input: Scanner) -> Range {
  start = eat_word(edit input)
  first = account_in(input, start)
  if not input.eat_token("..") { return Range { first, last: first } }

  end = parse_range_end(edit input)
  last = account_in(input, end)
  if first > last { fail input.error_at(start.offset, backward_range) }

  Range { first, last }
}

// Parses the word after `..`. A dash there can't be meant as a range, so it only needs a space.
fn parse_range_end(edit input: Scanner) -> Name {
  end = eat_word(edit input)
  if is_number(end.text) { refuse_unspaced_dash(input) }
  end
}

fn account_in(input: Scanner, word: Name) -> Account {
  read_account(word.text) else fail input.error_at(word.offset, expected_account)
}

pub const expected_account = "expected an account number of up to 18 digits"

pub fn read_account(digits: Str) -> Account? { Account.of(try digits.parse_digits(10)) }

fn parse_departments(edit input: Scanner) -> List<Name> {
  var names = List<Name>()
  loop {
    names.push(parse_name(edit input, "a department"))
    offset = token_offset(edit input)
    if input.eat("..") { fail input.error_at(offset, "`departments` takes no ranges") }
    if not input.eat_token(",") { return names }
  }
}

fn parse_members(edit input: Scanner) -> List<Member> {
  var members = List<Member>()
  loop {
    members.push(parse_member(edit input))
    if not input.eat_token(",") { return members }
  }
}

const expected_end = "a range of departments needs an unquoted number at each end"

fn parse_member(edit input: Scanner) -> Member {
  first = parse_name(edit input, "a department")
  if not input.eat_token("..") { return :name(first) }

  is_quoted = input.text[first.offset] == '"'
  if is_quoted or not is_number(first.text) { fail input.error_at(first.offset, expected_end) }

  last = parse_range_end(edit input)
  if not is_number(last.text) { fail input.error_at(last.offset, expected_end) }
  if is_less(last.text, first.text) { fail input.error_at(first.offset, backward_range) }

  :range(first, last)
}

fn parse_name(edit input: Scanner, wanted: Str) -> Name {
  offset = token_offset(edit input)
  if input.eat("\"") {
    text: Text = input.eat_chars_while(char => char != '"' and not char.is_unsafe_to_print())
    refuse_invisible_in_name(input, text, offset + 1)
    if not input.eat("\"") { fail input.error("expected a closing quote") }
    if text.is_blank() { fail input.error_at(offset, "a name can't be blank") }
    return Name { text, offset }
  }

  refuse_misleading_dash(input)  // A name may be a number, as in `in 100 - 199`.
  word = input.eat_chars_while(is_word_char)
  if word.is_empty() or keywords.has(word) { fail input.error_at(offset, "expected {wanted}") }

  Name { text: word, offset }
}

fn eat_word(edit input: Scanner) -> Name {
  offset = token_offset(edit input)
  Name { text: input.eat_chars_while(is_word_char), offset }
}

fn eat_keyword(edit input: Scanner, keyword: Str) -> Bool {
  _ = input.skip_to_token()
  next_word(input) == keyword and input.eat(keyword)
}

fn next_word(input: Scanner) -> Text {
  var ahead = copy input
  _ = ahead.skip_to_token()
  ahead.eat_chars_while(is_word_char)
}

fn token_offset(edit input: Scanner) -> Size {
  _ = input.skip_to_token()
  input.offset()
}

fn is_word_char(char: Char) -> Bool { unicode.is_letter(char) or char.is_digit() or char == '_' }
