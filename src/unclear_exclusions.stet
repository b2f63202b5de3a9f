// Refuses an exclusion that could be meant for departments. Whoever writes `in 100..199 except 150`
// may well not mean account 150.
part of statement

fn Directory.refuse_unclear_exclusions(self, file: File) {
  claim if succeeds and @is_of(file) { meaning.has_clear_exclusions(file) }

  for definition in file.definitions { @refuse_unclear_terms(definition.terms) }
  for equation in file.equations {
    @refuse_unclear_terms(equation.left)
    @refuse_unclear_terms(equation.right)
  }
}

fn Directory.refuse_unclear_terms(self, terms: [Term]) {
  claim every file: File {
    if succeeds and @is_of(file) { meaning.are_clear(terms, file) }
  }

  for term in terms { @refuse_unclear_term(term) }
}

fn Directory.refuse_unclear_term(self, term: Term) {
  claim every file: File {
    if succeeds and @is_of(file) { meaning.is_clear(term, file) }
  }

  if term.operand is :parenthesized(terms) { @refuse_unclear_terms(terms) }

  has_filter = term.restrictions.any(restriction => restriction.condition is not :except(..))
  for restriction in term.restrictions {
    :except(excluded, offset) = restriction.condition else continue
    if excluded is :parenthesized(terms) { @refuse_unclear_terms(terms) }
    if has_filter and @is_like_departments(excluded) {
      label = excluded.label() else panic("what's in parentheses is never like departments")
      fail scan.new(@text).error_at(
        offset,
        "{label} could mean departments here: use parentheses, as in `except ({label})`, to "
          + "exclude accounts, or write `(A in X) not in Y` to leave out departments",
      )
    }
  }
}

fn Directory.is_like_departments(self, operand: Operand) -> Bool {
  claim every file: File {
    if @is_of(file) { result == meaning.is_like_departments(operand, file) }
  }

  match operand {
    :accounts(range) => not numbered_between(@numbered, "{range.first}", "{range.last}").is_empty()
    :line(name) => @departments.positions.has(name.text) or @groups.positions.has(name.text)
    :parenthesized(_) => false
  }
}
