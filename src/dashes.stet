// Refuses a `-` that may not be meant to subtract. Whoever writes 4000-10 or 4000 - 4999 may well
// not mean one account minus another.
part of syntax

const decimal_digits = ascii_set("0123456789")

// Looks ahead from the start of a token, which doesn't end a range, for a number and such a dash.
fn refuse_misleading_dash(input: Scanner) {
  var ahead = copy input
  first = ahead.eat_while(decimal_digits)
  if first.is_empty() { return }

  refuse_unspaced_dash(ahead)
  dash = token_offset(edit ahead)
  if not ahead.eat("-") or ahead.text_since(input.offset()).has('\n') { return }

  _ = ahead.skip_to_token()
  second = ahead.eat_chars_while(is_word_char)
  is_rising = is_number(second) and is_less(first, second)
  if is_rising and not ahead.eat_token("..") { fail dash_mistake(input, dash) }
}

// The input is just past a number.
fn refuse_unspaced_dash(input: Scanner) {
  if input.rest.bytes is ['-', '0'..='9', ..] { fail dash_mistake(input, input.offset()) }
}

fn dash_mistake(input: Scanner, dash: Size) -> scan.ParseError {
  input.error_at(
    dash,
    "write `..` for a range, or put the second number in parentheses to subtract it",
  )
}
