// Numbers that are kept as their digits, since a department's may be too long for an Int.
part proofs/digits

pub spec fn is_numeral(word: [u8]) -> Bool { word.size > 0 and are_digits(word) }

pub spec fn are_digits(word: [u8]) -> Bool {
  every byte in word { '0' <= byte <= '9' }
}

pub spec fn value(number: [u8]) -> Int { value_of_digits(number, 10) }

pub fn is_number(word: Str) -> Bool {
  claim result == is_numeral(word)

  not word.is_empty() and word.bytes.all(byte => byte.is_digit())
}

pub fn is_less(first: Str, second: Str) -> Bool {
  claim if is_numeral(first) and is_numeral(second) { result == (value(first) < value(second)) }

  (a, b) = (significant(first), significant(second))
  proof order_by_value(a, b)
  if a.size == b.size { a < b } else { a.size < b.size }
}

fn significant(number: Str) -> Str {
  claim if is_numeral(number) { is_trimmed(result) and value(result) == value(number) }

  trimmed = number.trim_start_chars("0")
  proof zeros_add_nothing(number, number.size - trimmed.size)
  trimmed
}
