part of headers

proof fn unpadded_is_shortest(bytes: [u8]) {
  require number_in(bytes) <= 1 << 56

  spec end = leb128.end(bytes, 0)
  claim (bytes[..end] == leb128.encoding(number_in(bytes)))
    == (end == 1 or (end > 1 and bytes[end - 1] != 0))

  last_group_is_not_zero(number_in(bytes))
  if end == 1 or (end > 1 and bytes[end - 1] != 0) {
    ends_at_first_low_byte(bytes, 0)
    value_is_groups(bytes, end)
    groups_are_encoding(bytes[..end])
  }
}

proof fn last_group_is_not_zero(number: Int) {
  require number >= 0
  claim number == 0 or leb128.encoding(number).last() != 0
}

// Bytes that could still become a header aren't one yet.
pub proof fn unfinished_is_no_header(bytes: [u8], number: Int) {
  require could_become(bytes, number)
  claim not has_header(bytes)

  only_last_byte_is_low(number)
  if has_header(bytes) { ends_at_first_low_byte(bytes, 0) }
}

proof fn only_last_byte_is_low(number: Int) {
  require number >= 0
  claim every i in 0..leb128.encoding(number).size - 1 { leb128.encoding(number)[i] >= 128 }
}

proof fn ends_at_first_low_byte(bytes: [u8], from: Int) {
  require 0 <= from, leb128.end(bytes, from) > 0

  spec end = leb128.end(bytes, from)
  claim from < end and bytes[end - 1] < 128 and (end < 10 or bytes[9] <= 1)
  claim every i in from..end - 1 { bytes[i] >= 128 }
}

// The number whose groups of seven bits are in these bytes, lowest first.
spec fn groups_in(bytes: [u8]) -> Int {
  claim result >= 0

  if bytes.size == 0 { 0 } else { Int(bytes[0]) % 128 + 128 * groups_in(bytes[1..]) }
}

proof fn value_is_groups(bytes: [u8], size: Int) {
  require 0 < size <= min(9, bytes.size)
  claim leb128.value(bytes, size) == groups_in(bytes[..size]) by { cases size }
}

proof fn groups_are_encoding(bytes: [u8]) {
  require bytes.size > 0, bytes[bytes.size - 1] < 128, bytes.size == 1 or bytes[bytes.size - 1] != 0
  require every i in 0..bytes.size - 1 { bytes[i] >= 128 }
  claim bytes == leb128.encoding(groups_in(bytes))

  if bytes.size > 1 { groups_are_encoding(bytes[1..]) }
}
