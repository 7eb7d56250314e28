// The order of names, which is a dictionary's: hull comes before Zinc, and Deck 2 before Deck 10.

const digits = ascii_set("0123456789")

// Names that tie in the dictionary go by their character codes.
pub spec fn may_precede(first: [u8], second: [u8]) -> Bool {
  compare(first, second) < 0 or (compare(first, second) == 0 and not second.less(first))
}

// This is negative if `one` comes first in the dictionary, and 0 if they tie.
pub spec fn compare(one: [u8], other: [u8]) -> Int {
  decreases one.size

  if one.size == 0 or other.size == 0 { return one.size - other.size }
  (run, other_run) = (one.skip(0, digits), other.skip(0, digits))
  if run > 0 and other_run > 0 {
    gap = value_of_digits(one[..run], 10) - value_of_digits(other[..other_run], 10)
    if gap != 0 { gap } else { compare(one[run..], other[other_run..]) }
  } else {
    gap = Int(one[0].lower_ascii()) - Int(other[0].lower_ascii())
    if gap != 0 { gap } else { compare(one[1..], other[1..]) }
  }
}

// Returns bytes that sort as the name does. Names that only differ in their capitals, or in zeros
// before a number, have the same key.
//
// A number is written as a 1 for each of its digits, a 0, and then the digits. So a longer number
// sorts later, and any number sorts among other characters as a digit does.
pub fn key_of(name: [u8]) -> List<u8> {
  var key = List<u8>(), at = 0
  key.reserve(2 * name.size)
  while at < name.size {
    if digits.has(name[at]) {
      start = name.skip(at, "0")
      at = name.skip(start, digits)
      key.grow_by(at - start, '1')
      key.push('0')
      key.extend(name[start..at])
    } else {
      key.push(name[at].lower_ascii())
      at += 1
    }
  }

  key
}
