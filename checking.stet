// Decides whether two streams from outside agree. Everything else in the package relies on this.
import lanes { Lanes }
import masks
import cpu/simd512
import ./blocks
import ./groups
import ./lengths
import ./marks { Marks }

pub data Sizes { expected: Size, found: Size }

// Why a stream was rejected.
//
// - `bad_count`: the number of values can't be read, or is impossible.
// - `control_size`: there are too many or too few control bytes for that number.
// - `stray_length`: the last control byte has a length for a value past the end.
// - `data_size`: the lengths don't add up to the size of the data.
// - `overlong`: the value at this position takes more bytes than it needs.
pub type Damaged =
  | bad_count
  | control_size(Sizes)
  | stray_length
  | data_size(Sizes)
  | overlong(Size)

Damaged is Shown {
  fn text(self) -> Text {
    match self {
      :bad_count => "the number of values is missing or invalid"
      :control_size(sizes) =>
        "the count calls for {sizes.expected} control bytes, not {sizes.found}"
      :stray_length => "there's a length for a value past the end"
      :data_size(sizes) => "the lengths call for {sizes.expected} data bytes, not {sizes.found}"
      :overlong(position) => "the value at position {position} takes more bytes than it needs"
    }
  }
}

// Checks two streams that have to be exactly `count` values.
pub inline fn check(count: Size, control: [u8], data: [u8]) -> Marks fails Damaged {
  claim if succeeds { control.size == lengths.control_size(count) }

  expected = lengths.control_size(count)
  if control.size != expected { fail :control_size(Sizes { expected, found: control.size }) }
  if survey(count, control, data) is some(found) and found.data_size == data.size {
    return found.marks
  }

  fail find_damage(count, control, data)
}

// What checking a list finds out.
pub data Survey { data_size: Size, marks: Marks }

// Checks the values at the start of two streams that may run on.
pub inline fn check_prefix(count: Size, control: [u8], data: [u8]) -> Survey fails Damaged {
  require count <= 4 * control.size
  claim if succeeds { result.data_size <= data.size }

  survey(count, control, data)
    else fail find_damage(count, control, data.first_items(lengths.total(control, 0, count)))
}

inline fn survey(count: Size, control: [u8], data: [u8]) -> Survey? {
  require count <= 4 * control.size
  claim if result is some(found) { found.data_size <= data.size }

  if count <= blocks.value_count {
    return Survey { data_size: try measure_short(count, control, data), marks: marks.unknown }
  }

  if marks.are_kept_for(count) { return survey_in_parts(count, control, data) }
  Survey { data_size: try measure(count, control, data), marks: marks.unknown }
}

fn survey_in_parts(count: Size, control: [u8], data: [u8]) -> Survey? {
  require count <= 4 * control.size, marks.are_kept_for(count)
  claim if result is some(found) { found.data_size <= data.size }

  part = marks.part_size(count)
  var found = marks.unknown, offset: Size = 0
  for number in 0..3 {
    offset += try measure(part, control[number * (part / 4)..], data[offset..])
    found[number] = u32(offset)
  }

  offset += try measure(count - 3 * part, control[3 * (part / 4)..], data[offset..])
  Survey { data_size: offset, marks: found }
}

// The same as `measure`, for a list of one block. Its usual path has no registers to save.
simd fn measure_short(count: blocks.Count, control: [u8], data: [u8]) -> Size? {
  require count <= 4 * control.size
  claim if result is some(size) { size <= data.size }

  simd512.enable()
  if control.size >= blocks.group_count and data.size >= 64 {
    codes = blocks.first_codes(control.load_le64(0), (count + 3) & ~3)
    size = count + blocks.sum_of_codes(codes)
    data.prefetch(blocks.prefetch_distance)
    if blocks.first_codes(codes, count) == codes
        and not may_have_zero(Lanes<64>.load(data, 0), size) {
      return size
    }
  }

  measure(count, control, data)
}

// Does all of the checking in one pass. It returns the size of the values' data, or none if
// anything is wrong with them. The streams may run on.
simd fn measure(count: Size, control: [u8], data: [u8]) -> Size? {
  require count <= 4 * control.size
  claim if result is some(size) { size <= data.size }

  simd512.enable()
  var byte: Size = 0, rest = data, left = count
  while left > blocks.value_count {
    rest = rest[try measure_block(control.load_le64(byte), blocks.value_count, rest)..]
    byte += blocks.group_count
    left -= blocks.value_count
  }

  codes = blocks.first_codes(blocks.codes_at(control, byte), (left + 3) & ~3)
  if blocks.first_codes(codes, left) != codes { return none }
  data.size - rest.size + try measure_block(codes, left, rest)
}

// The codes after the first `count` are zero.
inline fn measure_block(codes: u64, count: blocks.Count, data: [u8]) -> Size? {
  claim if result is some(size) { size <= data.size }

  size = count + blocks.sum_of_codes(codes)
  data.prefetch(blocks.prefetch_distance)
  if data.size >= blocks.max_size {
    if may_have_zero(Lanes<64>.load(data, 0), size) and has_overlong(codes, data) { return none }
  } else {
    if size > data.size { return none }
    front = Lanes<64>.load_partial(data, 0, min(size, 64))
    if may_have_zero(front, size) and has_overlong(codes, blocks.padded(data)) { return none }
  }

  size
}

// Most blocks have no zero byte at all, and then it doesn't matter where their values end.
inline fn may_have_zero(front: [u8; 64], size: Size) -> Bool {
  masks.first_set_bit(masks.bitmask_x64(k => front[k] == 0)) < size
}

// Slices and joins copy bytes as they are, so they'd pass an overlong value on to other lists.
inline fn has_overlong(codes: u64, data: [u8]) -> Bool {
  require data.size >= blocks.max_size

  var lowest = [u8(0xff); groups.max_size], offset: Size = 0
  for group in 0..blocks.group_count {
    control = blocks.control_byte(codes, group)
    for k in 0..groups.max_size {
      lowest[k] = min(lowest[k], data[offset + k] | groups.may_be_zero[control][k])
    }

    offset += groups.sizes[control]
  }

  masks.bitmask_x16(k => lowest[k] == 0) != 0
}

// Names the first fault of streams that are known to have one.
fn find_damage(count: Size, control: [u8], data: [u8]) -> Damaged {
  require count <= 4 * control.size

  if count % 4 != 0 and control[count / 4] >> (2 * (count % 4)) != 0 { return :stray_length }

  expected = lengths.total(control, 0, count)
  if data.size != expected { return :data_size(Sizes { expected, found: data.size }) }
  :overlong(find_overlong(count, control, data) else panic("there's no other kind of damage"))
}

// Finds the first value that has several bytes, with a zero on top.
fn find_overlong(count: Size, control: [u8], data: [u8]) -> Size? {
  require count <= 4 * control.size

  // This passes over good blocks. The loop below finds the exact position.
  var start: Size = 0, offset: Size = 0
  while start + blocks.value_count <= count {
    offset += measure(blocks.value_count, control[start / 4..], data[offset..]) else break
    start += blocks.value_count
  }

  for position in start..count {
    length = lengths.get(control, position)
    offset += length
    if (length > 1) & (data[offset - 1] == 0) { return position }
  }

  none
}
