// Decides whether two streams from outside agree. Everything else in the package relies on this.

part proofs/checking

import lanes { Lanes }
import masks
import cpu/simd512
import ./blocks
import ./format { agree, ends_at, is_overlong, lengths_at, size_at, start_with_list }
import ./groups
import ./lengths
import ./marks { Marks }

pub data Sizes { expected: Size, found: Size }

// Why a stream was rejected.
//
// - `bad_count`: the number of values can't be read, or is impossible.
// - `control_size`: there are too many or too few control bytes for that number.
// - `stray_length`: the last control byte has a length for a value past the end.
// - `data_size`: the lengths don't add up to the size of the data.
// - `overlong`: the value at this position takes more bytes than it needs.
pub type Damaged =
  | bad_count
  | control_size(Sizes)
  | stray_length
  | data_size(Sizes)
  | overlong(Size)

Damaged is Shown {
  fn text(self) -> Text {
    match self {
      :bad_count => "the number of values is missing or invalid"
      :control_size(sizes) =>
        "the count calls for {sizes.expected} control bytes, not {sizes.found}"
      :stray_length => "there's a length for a value past the end"
      :data_size(sizes) => "the lengths call for {sizes.expected} data bytes, not {sizes.found}"
      :overlong(position) => "the value at position {position} takes more bytes than it needs"
    }
  }
}

// The streams have this fault, and none of those that are named before it.
pub spec fn is_first_fault(damage: Damaged, count: Int, control: [u8], data: [u8]) -> Bool {
  control_size = (count + 3) / 4
  if control.size != control_size {
    damage is :control_size(sizes)
      and sizes.expected == control_size
      and sizes.found == control.size
  } else {
    is_first_fault_of_values(damage, count, control, data)
  }
}

pub spec fn is_first_fault_of_values(
  damage: Damaged,
  count: Int,
  control: [u8],
  data: [u8],
) -> Bool {
  if not ends_at(control, count) { return damage is :stray_length }

  size = size_at(control, 0, count)
  if data.size != size {
    return damage is :data_size(sizes) and sizes.expected == size and sizes.found == data.size
  }

  damage is :overlong(position)
    and position < count
    and is_overlong(control, data, position)
    and every i in 0..position { not is_overlong(control, data, i) }
}

// Checks two streams that have to be exactly `count` values.
pub inline fn check(count: Size, control: [u8], data: [u8]) -> Marks fails Damaged {
  claim if succeeds { control.size == lengths.control_size(count) }
  claim succeeds
    == (control.size == (count + 3) / 4
      and data.size == size_at(control, 0, count)
      and start_with_list(count, control, data))
  claim if succeeds { marks.are_right(result, lengths_at(control, 0, count)) }
  claim if fails damage { is_first_fault(damage, count, control, data) }

  expected = lengths.control_size(count)
  if control.size != expected { fail :control_size(Sizes { expected, found: control.size }) }
  if survey(count, control, data) is some(found) and found.data_size == data.size {
    return found.marks
  }

  fail find_damage(count, control, data)
}

// What checking a list finds out.
pub data Survey { data_size: Size, marks: Marks }

pub spec fn Survey.is_right(self, count: Int, control: [u8]) -> Bool {
  @data_size == size_at(control, 0, count)
    and marks.are_right(@marks, lengths_at(control, 0, count))
}

// Checks the values at the start of two streams that may run on.
pub inline fn check_prefix(count: Size, control: [u8], data: [u8]) -> Survey fails Damaged {
  require count <= 4 * control.size
  claim if succeeds { result.data_size <= data.size }
  claim succeeds == start_with_list(count, control, data)
  claim if succeeds { result.is_right(count, control) }
  claim if fails damage {
    is_first_fault_of_values(
      damage,
      count,
      control,
      data[..min(size_at(control, 0, count), data.size)],
    )
  }

  proof agree_within_size(count, control, data)
  survey(count, control, data)
    else fail find_damage(count, control, data.first_items(lengths.total(control, 0, count)))
}

inline fn survey(count: Size, control: [u8], data: [u8]) -> Survey? {
  require count <= 4 * control.size
  claim if result is some(found) { found.data_size <= data.size }
  claim (result is not none) == start_with_list(count, control, data)
  claim if result is some(found) { found.is_right(count, control) }

  if count <= blocks.value_count {
    return Survey { data_size: try measure_short(count, control, data), marks: marks.unknown }
  }

  if marks.are_kept_for(count) { return survey_in_quarters(count, control, data) }
  Survey { data_size: try measure(count, control, data), marks: marks.unknown }
}

fn survey_in_quarters(count: Size, control: [u8], data: [u8]) -> Survey? {
  require count <= 4 * control.size, marks.are_kept_for(count)
  claim if result is some(found) { found.data_size <= data.size }
  claim (result is not none) == start_with_list(count, control, data)
  claim if result is some(found) { found.is_right(count, control) }

  quarter = marks.quarter_size(count)
  var found = marks.unknown, offset: Size = 0
  for number in 0..3 {
    invariant offset <= data.size and offset == size_at(control, 0, number * quarter)
    invariant agree(lengths_at(control, 0, number * quarter), data)
    invariant number < 1 or found[0] == size_at(control, 0, quarter)
    invariant number < 2 or found[1] == size_at(control, 0, 2 * quarter)
    invariant number < 3 or found[2] == size_at(control, 0, 3 * quarter)

    proof format.agree_up_to(control, number * quarter, quarter, data)
    proof format.start_agrees(control, number * quarter + quarter, count, data)
    offset += try measure(quarter, control[number * (quarter / 4)..], data[offset..])
    found[number] = u32(offset)
  }

  proof rest_stands_alone(count, control, 3 * quarter, data)
  prove every end in 0..=count {
    lengths_at(control, 0, count)[..end] == lengths_at(control, 0, end)
  }

  offset += try measure(count - 3 * quarter, control[3 * (quarter / 4)..], data[offset..])
  Survey { data_size: offset, marks: found }
}

// The same as `measure`, for a list of one block. Its usual path has no registers to save.
simd fn measure_short(count: blocks.Count, control: [u8], data: [u8]) -> Size? {
  require count <= 4 * control.size
  claim if result is some(size) { size <= data.size }
  claim (result is not none) == start_with_list(count, control, data)
  claim if result is some(size) { size == size_at(control, 0, count) }

  simd512.enable()
  if control.size >= blocks.group_count and data.size >= 64 {
    codes = blocks.first_codes(control.load_le64(0), (count + 3) & ~3)
    size = count + blocks.sum_of_codes(codes)
    proof blocks.load_has_lengths(control, 0)
    proof last_codes(control, count, codes)
    proof block_size(codes, count)
    proof no_zero_agrees(codes.le_bytes(), count, data)
    data.prefetch(blocks.prefetch_distance)
    if blocks.first_codes(codes, count) == codes
        and not may_have_zero(Lanes<64>.load(data, 0), size) {
      return size
    }
  }

  measure(count, control, data)
}

// Does all of the checking in one pass. It returns the size of the values' data, or none if
// anything is wrong with them. The streams may run on.
simd fn measure(count: Size, control: [u8], data: [u8]) -> Size? {
  require count <= 4 * control.size
  claim if result is some(size) { size <= data.size }
  claim (result is not none) == start_with_list(count, control, data)
  claim if result is some(size) { size == size_at(control, 0, count) }

  simd512.enable()
  var byte: Size = 0, rest = data, left = count
  while left > blocks.value_count {
    spec offset = size_at(control, 0, 4 * byte)

    invariant left == count - 4 * byte and offset <= data.size and rest == data[offset..]

    // The blocks so far have no fault.
    invariant agree(lengths_at(control, 0, 4 * byte), data)

    proof whole_codes(control, byte)
    proof format.agree_up_to(control, 4 * byte, blocks.value_count, data)
    proof format.start_agrees(control, 4 * byte + blocks.value_count, count, data)
    rest = rest[try measure_block(control.load_le64(byte), blocks.value_count, rest)..]
    byte += blocks.group_count
    left -= blocks.value_count
  }

  codes = blocks.first_codes(blocks.codes_at(control, byte), (left + 3) & ~3)
  proof rest_stands_alone(count, control, 4 * byte, data)
  proof last_codes(control[byte..], left, codes)
  if blocks.first_codes(codes, left) != codes { return none }
  data.size - rest.size + try measure_block(codes, left, rest)
}

inline fn measure_block(codes: u64, count: blocks.Count, data: [u8]) -> Size? {
  proved require blocks.first_codes(codes, count) == codes
  claim if result is some(size) { size <= data.size }
  claim (result is not none) == agree(lengths_at(codes.le_bytes(), 0, count), data)
  claim if result is some(size) { size == size_at(codes.le_bytes(), 0, count) }

  size = count + blocks.sum_of_codes(codes)
  proof block_size(codes, count)
  proof no_zero_agrees(codes.le_bytes(), count, data)
  data.prefetch(blocks.prefetch_distance)
  if data.size >= blocks.max_size {
    if may_have_zero(Lanes<64>.load(data, 0), size) and has_overlong(codes, data) { return none }
  } else {
    if size > data.size { return none }
    proof block_agrees(codes, count, blocks.padded(data))
    proof format.agree_on_same_data(
      lengths_at(codes.le_bytes(), 0, count),
      data,
      blocks.padded(data),
    )
    front = Lanes<64>.load_partial(data, 0, min(size, 64))
    if may_have_zero(front, size) and has_overlong(codes, blocks.padded(data)) { return none }
  }

  size
}

// Most blocks have no zero byte at all, and then it doesn't matter where their values end.
inline fn may_have_zero(front: [u8; 64], size: Size) -> Bool {
  claim result or (size <= 64 and every k in 0..size { front[k] != 0 })

  masks.first_set_bit(masks.bitmask_x64(k => front[k] == 0)) < size
}

// Slices and joins copy bytes as they are, so they'd pass an overlong value on to other lists.
inline fn has_overlong(codes: u64, data: [u8]) -> Bool {
  require data.size >= blocks.max_size
  claim result == has_overlong_before(codes.le_bytes(), data, blocks.value_count)

  var lowest = [u8(0xff); groups.max_size], offset: Size = 0
  for group in 0..blocks.group_count {
    invariant offset == size_at(codes.le_bytes(), 0, 4 * group)

    // A zero stays in `lowest` once any value has had one on top.
    invariant lowest.has(0) == has_overlong_before(codes.le_bytes(), data, 4 * group)

    control = blocks.control_byte(codes, group)
    spec before = lowest
    for k in 0..groups.max_size {
      lowest[k] = min(lowest[k], data[offset + k] | groups.may_be_zero[control][k])
    }

    proof checks_group(codes.le_bytes(), group, data, before, lowest)
    offset += groups.sizes[control]
  }

  masks.bitmask_x16(k => lowest[k] == 0) != 0
}

// Names the first fault of streams that are known to have one.
fn find_damage(count: Size, control: [u8], data: [u8]) -> Damaged {
  require count <= 4 * control.size
  proved require not start_with_list(count, control, data)
    or data.size != size_at(control, 0, count)
  claim is_first_fault_of_values(result, count, control, data)

  proof stray_bits(control, count)
  proof format.agree_by_values(control, count, data)
  if count % 4 != 0 and control[count / 4] >> (2 * (count % 4)) != 0 { return :stray_length }

  expected = lengths.total(control, 0, count)
  if data.size != expected { return :data_size(Sizes { expected, found: data.size }) }
  :overlong(find_overlong(count, control, data) else never)
}

// Finds the first value that has several bytes, with a zero on top.
fn find_overlong(count: Size, control: [u8], data: [u8]) -> Size? {
  require count <= 4 * control.size
  proved require size_at(control, 0, count) <= data.size
  claim every i in 0..(result else count) { not is_overlong(control, data, i) }
  claim if result is some(position) { position < count and is_overlong(control, data, position) }

  // This passes over good blocks. The loop below finds the exact position.
  var start: Size = 0, offset: Size = 0
  while start + blocks.value_count <= count {
    invariant offset <= data.size and offset == size_at(control, 0, start)
    invariant agree(lengths_at(control, 0, start), data)

    proof format.agree_up_to(control, start, blocks.value_count, data)
    offset += measure(blocks.value_count, control[start / 4..], data[offset..]) else break
    start += blocks.value_count
  }

  proof format.agree_by_values(control, start, data)
  for position in start..count {
    invariant offset == size_at(control, 0, position)

    proof format.overlong_is_zero_on_top(control, data, position)
    length = lengths.get(control, position)
    offset += length
    if (length > 1) & (data[offset - 1] == 0) { return position }
  }

  none
}
