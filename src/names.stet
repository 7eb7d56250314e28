// The order of names, which is a dictionary's: hull comes before Zinc, and Deck 2 before Deck 10.
part proofs/names

const digits = ascii_set("0123456789")

// Names that tie in the dictionary go by their character codes.
pub spec fn may_precede(first: [u8], second: [u8]) -> Bool {
  compare(first, second) < 0 or (compare(first, second) == 0 and not second.less(first))
}

// This is negative if `one` comes first in the dictionary, and 0 if they tie.
pub spec fn compare(one: [u8], other: [u8]) -> Int {
  decreases one.size

  if one.size == 0 or other.size == 0 { return one.size - other.size }
  (run, other_run) = (one.skip(0, digits), other.skip(0, digits))
  if run > 0 and other_run > 0 {
    gap = value_of_digits(one[..run], 10) - value_of_digits(other[..other_run], 10)
    if gap != 0 { gap } else { compare(one[run..], other[other_run..]) }
  } else {
    gap = Int(one[0].lower_ascii()) - Int(other[0].lower_ascii())
    if gap != 0 { gap } else { compare(one[1..], other[1..]) }
  }
}

// Returns bytes that sort as the name does. Names that only differ in their capitals, or in zeros
// before a number, have the same key.
//
// A number is written as a 1 for each of its digits, a 0, and then the digits. So a longer number
// sorts later, and any number sorts among other characters as a digit does.
pub fn key_of(name: [u8]) -> List<u8> {
  claim result == key_from(name)

  var key = List<u8>(), at = 0
  key.reserve(2 * name.size)
  while at < name.size {
    invariant 0 <= at <= name.size and key + key_from(name[at..]) == key_from(name)

    if digits.has(name[at]) {
      start = name.skip(at, "0")
      at = name.skip(start, digits)
      key.grow_by(at - start, '1')
      key.push('0')
      key.extend(name[start..at])
    } else {
      key.push(name[at].lower_ascii())
      at += 1
    }
  }

  key
}

pub spec fn key_from(name: [u8]) -> [u8] {
  decreases name.size

  if name.size == 0 { return [] }
  run = name.skip(0, digits)
  if run == 0 { return [name[0].lower_ascii()] + key_from(name[1..]) }
  number_key(name[min(name.skip(0, "0"), run)..run]) + key_from(name[run..])
}

pub spec fn number_key(number: [u8]) -> [u8] { repeated_byte('1', number.size) + ['0'] + number }

// Sorting by keys gives the dictionary's order, with the same ties.
pub proof fn keys_sort_as_names(one: [u8], other: [u8]) {
  decreases one.size
  claim key_from(one).less(key_from(other)) == (compare(one, other) < 0)
  claim (key_from(one) == key_from(other)) == (compare(one, other) == 0)

  if one.size == 0 or other.size == 0 { return }
  (run, other_run) = (one.skip(0, digits), other.skip(0, digits))
  if run > 0 and other_run > 0 {
    (zeros, other_zeros) = (one.skip(0, "0"), other.skip(0, "0"))
    prove zeros <= run and other_zeros <= other_run
    zeros_add_nothing(one[..run], zeros)
    zeros_add_nothing(other[..other_run], other_zeros)
    keys_sort_as_names(one[run..], other[other_run..])
    numbers_sort(
      one[zeros..run],
      other[other_zeros..other_run],
      key_from(one[run..]),
      key_from(other[other_run..]),
    )
  } else {
    keys_sort_as_names(one[1..], other[1..])
  }
}
