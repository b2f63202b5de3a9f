// Numbers that are kept as their digits, since a department's may be too long for an Int.

pub fn is_number(word: Str) -> Bool {
  not word.is_empty() and word.bytes.all(byte => byte.is_digit())
}

// Two numbers' keys compare as their values do.
fn sort_key(number: Str) -> (Size, Str) {
  significant = number.trim_start_chars("0")
  (significant.size, significant)
}

pub fn is_less(first: Str, second: Str) -> Bool { sort_key(first) < sort_key(second) }
