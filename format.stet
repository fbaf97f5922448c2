// The format, in the words that the claims use. None of this is built, and it calls none of the
// package. proofs/format.stet has the lemmas about it.

part proofs/format

import leb128

pub type Length = Int where 1 <= it <= 4

// Writing a list.

// A list as one run of bytes.
pub spec fn encoding(values: [u32]) -> List<u8> {
  leb128.encoding(values.size) + control_of(values) + data_of(values)
}

// A list inside a message: its size in bytes, and then those bytes.
pub spec fn frame_of(values: [u32]) -> List<u8> {
  leb128.encoding(encoding(values).size) + encoding(values)
}

// The fewest whole bytes that hold a value, and at least one.
pub spec fn length_of(value: u32) -> Length {
  if value < 0x100 { 1 } else if value < 0x1_0000 { 2 } else if value < 0x100_0000 { 3 } else { 4 }
}

pub spec fn lengths_of(values: [u32]) -> List<Length> {
  opaque

  claim result.size == values.size
  claim every i in 0..values.size { result[i] == length_of(values[i]) }

  values.map(value => length_of(value))
}

// That many of its bytes, lowest first.
pub spec fn bytes_of(value: u32) -> List<u8> {
  claim result.size == length_of(value)

  all = [u8.wrap(value), u8.wrap(value >> 8), u8.wrap(value >> 16), u8.wrap(value >> 24)]
  all[..length_of(value)]
}

// The data stream.
pub spec fn data_of(values: [u32]) -> List<u8> {
  opaque

  claim values.size <= result.size <= 4 * values.size

  last = values.last() else return []
  data_of(values[..values.size - 1]) + bytes_of(last)
}

// The control stream. A byte has four lengths, less one, from its lowest bits up. What's left of
// the last byte is zero.
pub spec fn control_for(lengths: [Length]) -> List<u8> {
  opaque

  claim result.size == (lengths.size + 3) / 4
  claim every i in 0..result.size { result[i] == control_byte_for(lengths, i) }

  range_list(0, (lengths.size + 3) / 4).map(i => control_byte_for(lengths, i))
}

spec fn control_byte_for(lengths: [Length], i: Int) -> u8 {
  u8(
    code(lengths, 4 * i)
      + 4 * code(lengths, 4 * i + 1)
      + 16 * code(lengths, 4 * i + 2)
      + 64 * code(lengths, 4 * i + 3)
  )
}

spec fn code(lengths: [Length], position: Int) -> Int { (lengths.get(position) else 1) - 1 }

pub spec fn control_of(values: [u32]) -> List<u8> { control_for(lengths_of(values)) }

// Reading a control stream.

// The length that a control stream gives the value at a position. Past its end, a stream counts as
// zeros.
pub spec fn length_at(control: [u8], position: Int) -> Length {
  length_in(control.get(position / 4) else 0, position % 4)
}

// One of a control byte's four lengths.
pub spec fn length_in(byte: u8, lane: Int) -> Length {
  1 + match lane {
    0 => Int(byte) % 4
    1 => Int(byte) / 4 % 4
    2 => Int(byte) / 16 % 4
    else => Int(byte) / 64
  }
}

// The lengths at start..end.
pub spec fn lengths_at(control: [u8], start: Int, end: Int) -> List<Length> {
  opaque

  claim result.size == max(end - start, 0)
  claim every i in 0..result.size { result[i] == length_at(control, start + i) }

  range_list(start, end).map(position => length_at(control, position))
}

// There's no stray length after the first `count`, in what's left of their last byte.
pub spec fn ends_at(control: [u8], count: Int) -> Bool {
  every position in count..(count + 3) / 4 * 4 { length_at(control, position) == 1 }
}

// How many data bytes the values at start..end take.
pub spec fn size_at(control: [u8], start: Int, end: Int) -> Int {
  claim if start <= end { end - start <= result <= 4 * (end - start) }

  lengths_at(control, start, end).sum()
}

// Reading a data stream.

// The value that has this many bytes at an offset. Past its end, a stream counts as zeros.
pub spec fn value_at(data: [u8], offset: Int, length: Length) -> u32 {
  u32(
    byte_at(data, offset)
      + (if length > 1 { 0x100 * byte_at(data, offset + 1) } else { 0 })
      + (if length > 2 { 0x1_0000 * byte_at(data, offset + 2) } else { 0 })
      + (if length > 3 { 0x100_0000 * byte_at(data, offset + 3) } else { 0 })
  )
}

spec fn byte_at(data: [u8], offset: Int) -> Int { data.get(offset) else 0 }

// The values that have these lengths, at the start of some data.
pub spec fn values_in(lengths: [Length], data: [u8]) -> List<u32> {
  opaque

  claim result.size == lengths.size

  last = lengths.last() else return []
  before = lengths[..lengths.size - 1]
  values_in(before, data) + [value_at(data, before.sum(), last)]
}

// The values at start..end, given data that begins with the first of them.
pub spec fn values_at(control: [u8], start: Int, end: Int, data: [u8]) -> List<u32> {
  values_in(lengths_at(control, start, end), data)
}

// Telling whether two streams agree.

// The data is long enough for these lengths, and no value takes more bytes than it needs.
pub spec fn agree(lengths: [Length], data: [u8]) -> Bool {
  opaque

  lengths.sum() <= data.size and lengths_of(values_in(lengths, data)) == lengths
}

// The streams start with a list of `count` values. Both may run on.
pub spec fn start_with_list(count: Int, control: [u8], data: [u8]) -> Bool {
  ends_at(control, count) and agree(lengths_at(control, 0, count), data)
}

// The value at a position takes more bytes than it needs.
pub spec fn is_overlong(control: [u8], data: [u8], position: Int) -> Bool {
  opaque

  length = length_at(control, position)
  length_of(value_at(data, size_at(control, 0, position), length)) < length
}
