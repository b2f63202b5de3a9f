// The lemmas behind the claims of digits.stet.
part of digits

spec fn is_trimmed(number: [u8]) -> Bool {
  are_digits(number) and (number.size == 0 or number[0] != '0')
}

proof fn zeros_add_nothing(number: [u8], zeros: Int) {
  require 0 <= zeros <= number.size, every i in 0..zeros { number[i] == '0' }
  claim value(number[zeros..]) == value(number)
  decreases number.size

  if number.size > 0 {
    zeros_add_nothing(number[..number.size - 1], min(zeros, number.size - 1))
  }
}

proof fn shorter_is_less(a: [u8], b: [u8]) {
  require is_trimmed(a), is_trimmed(b), a.size < b.size
  claim value(a) < value(b)
  decreases b.size

  if b.size > 1 { shorter_is_less(a[..max(a.size - 1, 0)], b[..b.size - 1]) }
}

proof fn equal_sizes_sort_by_value(a: [u8], b: [u8]) {
  require are_digits(a), are_digits(b), a.size == b.size
  claim a.less(b) == (value(a) < value(b))
  claim (a == b) == (value(a) == value(b))
  decreases a.size

  if a.size > 0 {
    equal_sizes_sort_by_value(a[..a.size - 1], b[..b.size - 1])
    big_endian_order(a, b)
    big_endian_order(a[..a.size - 1], b[..b.size - 1])
  }
}

proof fn order_by_value(a: [u8], b: [u8]) {
  claim if is_trimmed(a) and is_trimmed(b) {
    (value(a) < value(b)) == if a.size == b.size { a.less(b) } else { a.size < b.size }
  }

  if is_trimmed(a) and is_trimmed(b) {
    if a.size == b.size { equal_sizes_sort_by_value(a, b) }

    // With no leading zeros, whichever has fewer digits is the smaller.
    if a.size < b.size { shorter_is_less(a, b) }
    if b.size < a.size { shorter_is_less(b, a) }
  }
}
