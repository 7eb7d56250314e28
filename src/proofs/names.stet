// Why the keys of numbers sort as the numbers do.
part of names

spec fn are_digits(bytes: [u8]) -> Bool {
  every byte in bytes { '0' <= byte <= '9' }
}

// It has no leading zero, so 0 has no digits at all.
spec fn is_trimmed(number: [u8]) -> Bool {
  are_digits(number) and (number.size == 0 or number[0] != '0')
}

proof fn zeros_add_nothing(number: [u8], zeros: Int) {
  require 0 <= zeros <= number.size, every at in 0..zeros { number[at] == '0' }
  decreases number.size
  claim value_of_digits(number[zeros..], 10) == value_of_digits(number, 10)

  if number.size > 0 {
    zeros_add_nothing(number[..number.size - 1], min(zeros, number.size - 1))
  }
}

proof fn shorter_is_less(one: [u8], other: [u8]) {
  require are_digits(one), is_trimmed(other), one.size < other.size
  decreases one.size
  claim value_of_digits(one, 10) < value_of_digits(other, 10)

  if one.size == 0 {
    valued_on(other, 10, 1)
  } else {
    shorter_is_less(one[..one.size - 1], other[..other.size - 1])
  }
}

proof fn equal_lengths_sort(one: [u8], other: [u8]) {
  require are_digits(one), are_digits(other), one.size == other.size
  decreases one.size
  claim one.less(other) == (value_of_digits(one, 10) < value_of_digits(other, 10))
  claim (one == other) == (value_of_digits(one, 10) == value_of_digits(other, 10))

  if one.size == 0 { return }
  last = one.size - 1
  equal_lengths_sort(one[..last], other[..last])
  if one[..last] != other[..last] { less_before(one, other, last) }
}

proof fn numbers_sort(one: [u8], other: [u8], rest: [u8], other_rest: [u8]) {
  require is_trimmed(one), is_trimmed(other)

  spec gap = value_of_digits(one, 10) - value_of_digits(other, 10)
  spec key = number_key(one) + rest
  spec other_key = number_key(other) + other_rest
  claim key.less(other_key) == (gap < 0 or (gap == 0 and rest.less(other_rest)))
  claim (key == other_key) == (gap == 0 and rest == other_rest)

  if one.size == other.size {
    equal_lengths_sort(one, other)
  } else {
    if one.size < other.size { shorter_is_less(one, other) } else { shorter_is_less(other, one) }
    less_past(key, other_key, min(one.size, other.size))
  }
}
