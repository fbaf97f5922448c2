// A header is the number in front of a list or a frame: a list's count of values, or a frame's size
// in bytes. Both are written in the shortest LEB128, and are at most 2^56. Nothing here fails,
// since a list and a frame each have their own name for a bad header.

part proofs/headers

import leb128

// The bytes start with a whole, valid header.
pub spec fn has_header(bytes: [u8]) -> Bool {
  number_in(bytes) <= 1 << 56 and bytes[..leb128.end(bytes, 0)] == leb128.encoding(number_in(bytes))
}

pub spec fn number_in(bytes: [u8]) -> Int { leb128.first(bytes) }

pub spec fn after_header(bytes: [u8]) -> [u8] { bytes[leb128.end(bytes, 0)..] }

// More bytes could make these the header of this number, which is above zero.
pub spec fn could_become(bytes: [u8], number: Int) -> Bool {
  0 < number <= 1 << 56
    and bytes.size < leb128.encoding(number).size
    and leb128.encoding(number).starts_with(bytes)
}

// Returns how many bytes a number's header takes.
pub inline fn width(number: Size) -> Size {
  claim result == leb128.encoding(number).size

  var taken: Size = 1, rest = number
  while rest >= 128 {
    taken += 1
    rest /= 128
  }

  taken
}

// Returns the header's number and the bytes after it, or none if it's invalid or unfinished.
pub inline fn split(bytes: [u8]) -> (Size, [u8])? {
  if bytes.first() is some(byte) and byte < 0x80 { return (Size(byte), bytes[1..]) }
  split_long(bytes)
}

fn split_long(bytes: [u8]) -> (Size, [u8])? {
  claim if result is some((_, rest)) { rest.size <= bytes.size }
  claim (result is not none) == has_header(bytes)
  claim if result is some((number, rest)) {
    number == number_in(bytes) and rest == after_header(bytes)
  }

  proof if number_in(bytes) <= 1 << 56 { unpadded_is_shortest(bytes) }
  var end = 0
  number = try Size.of(try leb128.read(bytes, edit end))

  // Padding would give a list a second encoding, and callers may compare or hash the bytes.
  if end > 1 and bytes[end - 1] == 0 { return none }
  (number, bytes[end..])
}

// If the bytes stop inside a header, returns the least number above zero that they could become.
pub fn least_completion(bytes: [u8]) -> Size? {
  claim if result is some(least) { could_become(bytes, least) }
  claim every number: Int {
    if could_become(bytes, number) { result is some(least) and least <= number }
  }

  // That one ends in the next byte, with a one, since a zero there would be padding.
  var least: Size = 1
  for at, byte in reverse bytes {
    invariant could_become(bytes[at..], least)
    invariant every number: Int {
      if could_become(bytes[at..], number) { least <= number }
    }

    if byte < 0x80 { return none }
    least = try Size.of(128 * u64(least) + (byte - 0x80))
  }

  least
}
