// Turns the two streams back into values. The caller has already checked that they agree.

part proofs/reading

import lanes { Lanes }
import cpu/simd
import cpu/simd512
import ./blocks
import ./format { Length, length_in, lengths_at, nth_value, size_at, start_in, value_at, values_at }
import ./groups
import ./lengths

// What the first code of each control byte stands for. Using the whole byte as the index saves an
// instruction for each value, and sharing a record saves a register.
data FirstCodes { masks: [u32; 256], lengths: [Length; 256] }

const first_codes: FirstCodes = make_first_codes()

fn make_first_codes() -> FirstCodes {
  var by_control = FirstCodes { masks: [0; 256], lengths: [1; 256] }
  for control in 0..256 {
    length = lengths.get([u8(control)], 0)
    by_control.masks[control] = u32.max_value() >> (32 - 8 * length)
    by_control.lengths[control] = length
  }

  by_control
}

// Returns the value at the offset, and its length, which is the first in the control byte.
pub inline fn decode_one(control: u8, data: [u8], offset: Size) -> (u32, Length) {
  proved require offset + length_in(control, 0) <= data.size
  claim result.1 == length_in(control, 0) and result.0 == value_at(data, offset, result.1)

  bytes = if offset < data.size - 3 {
    data.load_le32(offset)
  } else {
    u32.wrap(data[offset..].load_le64_padded())
  }

  (bytes & first_codes.masks[control], first_codes.lengths[control])
}

// Fills `out` with the values from position `start` on, and returns how many data bytes they took.
// `data` begins at the first of them. Both streams may run on past the last, which is quicker.
pub inline fn decode(control: [u8], start: Size, data: [u8], edit out: [u32]) -> Size {
  require start + out.size <= 4 * control.size
  proved require size_at(control, start, start + out.size) <= data.size
  claim out == values_at(control, start, start + out.size, data)
  claim result == size_at(control, start, start + out.size)

  if start % 4 != 0 { return decode_from_mid_byte(control, start, data, edit out) }
  rest = control[start / 4..]
  proof format.control_dropped(control, start / 4, 0, out.size)
  if out.size <= blocks.value_count
      and rest.size >= blocks.group_count
      and data.size >= blocks.max_size {
    decode_short(rest, data, edit out)
    prove blocks.lengths_from(blocks.codes_at(rest, 0), out.size) == lengths_at(rest, 0, out.size)
    return blocks.size_of_first(rest.load_le64(0), out.size)
  }

  // Padding a whole block would cost one group more than it saves.
  if 0 < out.size <= 4 {
    prove lengths_at([rest[0]], 0, out.size) == lengths_at(rest, 0, out.size)
    return decode_singly(rest[0], data, edit out)
  }

  decode_blocks(rest, data, edit out)
}

fn decode_singly(control: u8, data: [u8], edit out: [u32]) -> Size {
  require out.size <= 4
  proved require size_at([control], 0, out.size) <= data.size
  claim out == values_at([control], 0, out.size, data)
  claim result == size_at([control], 0, out.size)

  proof format.starts_in_group([control], 0)
  proof format.each_nth_value([control], out.size, data)
  var offset: Size = 0
  for lane in 0..out.size {
    invariant offset == start_in(control, lane)
    invariant every i in 0..lane { out[i] == nth_value([control], data, i) }

    (value, length) = decode_one(control >> (2 * lane), data, offset)
    out[lane] = value
    offset += length
  }

  offset
}

simd fn decode_short(control: [u8], data: [u8], edit out: [u32]) {
  require control.size >= blocks.group_count, data.size >= blocks.max_size
  require out.size <= blocks.value_count
  claim out == values_at(control, 0, out.size, data)

  simd512.enable()
  decode_last_block(control, data, edit out)
}

fn decode_from_mid_byte(control: [u8], start: Size, data: [u8], edit out: [u32]) -> Size {
  require start + out.size <= 4 * control.size
  proved require size_at(control, start, start + out.size) <= data.size
  claim out == values_at(control, start, start + out.size, data)
  claim result == size_at(control, start, start + out.size)

  // Once they're shifted down, these codes are control bytes like any others.
  head = min(out.size, blocks.value_count - start % 4)
  codes = blocks.codes_from(control, start)
  proof blocks.bytes_are_control(codes)
  prove lengths_at(codes.le_bytes(), 0, head) == lengths_at(control, start, start + head)
  proof format.values_split(control, start, start + head, start + out.size, data)
  size = decode_blocks(codes.le_bytes(), data, edit out[..head])
  if head == out.size { return size }
  proof format.control_dropped(control, (start + head) / 4, 0, out.size - head)
  size + decode_blocks(control[(start + head) / 4..], data[size..], edit out[head..])
}

simd fn decode_blocks(control: [u8], data: [u8], edit out: [u32]) -> Size {
  require out.size <= 4 * control.size
  proved require size_at(control, 0, out.size) <= data.size
  claim out == values_at(control, 0, out.size, data)
  claim result == size_at(control, 0, out.size)

  simd512.enable()
  var byte: Size = 0, rest = data
  while 4 * byte + blocks.value_count < out.size {
    spec offset = size_at(control, 0, 4 * byte)

    invariant 4 * byte <= out.size and offset <= data.size and rest == data[offset..]
    invariant out[..4 * byte] == values_at(control, 0, 4 * byte, data)

    codes = control[byte..][..blocks.group_count]
    proof next_block(control, 4 * byte, blocks.value_count, out.size, data, codes)
    edit block = out[4 * byte..][..blocks.value_count]
    rest.prefetch(blocks.prefetch_distance)
    block.prefetch(512)
    block.prefetch(528)
    size = if rest.size >= blocks.max_size {
      decode_block(codes, rest, edit block)
    } else {
      decode_block(codes, blocks.padded(rest), edit block)
    }

    rest = rest[size..]
    byte += blocks.group_count
  }

  codes = blocks.codes_at(control, byte)
  spec left = out.size - 4 * byte
  proof blocks.bytes_are_control(codes)
  proof next_block(control, 4 * byte, left, out.size, data, control[byte..])
  proof next_block(control, 4 * byte, left, out.size, data, codes.le_bytes())
  prove blocks.lengths_from(codes, left) == lengths_at(codes.le_bytes(), 0, left)
  edit last = out[4 * byte..]
  if rest.size >= blocks.max_size and byte + blocks.group_count <= control.size {
    decode_last_block(control[byte..], rest, edit last)
  } else {
    decode_last_block(codes.le_bytes(), blocks.padded(rest), edit last)
  }

  data.size - rest.size + blocks.size_of_first(codes, last.size)
}

pub inline fn decode_block(control: [u8], data: [u8], edit out: [u32]) -> Size {
  require control.size == blocks.group_count, data.size >= blocks.max_size
  require out.size == blocks.value_count
  claim out == values_at(control, 0, out.size, data)
  claim result == size_at(control, 0, out.size)

  proof format.each_nth_value(control, out.size, data)
  var offset: Size = 0
  for group in 0..blocks.group_count {
    invariant offset <= groups.max_size * group and offset == size_at(control, 0, 4 * group)
    invariant every i in 0..4 * group { out[i] == nth_value(control, data, i) }

    code = control[group]
    spread = simd.shuffle_u8x16(Lanes<16>.load(data, offset), groups.spreads[code])
    proof spreads_group(control, group, data, spread)
    offset += groups.sizes[code]
    for lane in 0..4 { out[4 * group + lane] = spread.load_le32(4 * lane) }
  }

  offset
}

// Decodes a whole block, whatever follows the list, and stores only the values that `out` holds.
inline fn decode_last_block(control: [u8], data: [u8], edit out: [u32]) {
  require control.size >= blocks.group_count, data.size >= blocks.max_size
  require out.size <= blocks.value_count
  claim out == values_at(control, 0, out.size, data)

  proof format.each_nth_value(control, out.size, data)
  var offset: Size = 0
  split = min(out.size, 16)
  for half in 0..2 {
    invariant every i in 0..min(out.size, 16 * half) { out[i] == nth_value(control, data, i) }

    // Four groups share a row, so that one masked store does for them all.
    var packed = [u8(0); 64], picks = [u8(0); 64], values = [u32(0); 16]
    for group in 0..4 {
      invariant offset == size_at(control, 0, 16 * half + 4 * group)
      invariant every k in 0..16 * group {
        packed[k] == data[size_at(control, 0, 4 * (4 * half + k / 16)) + k % 16]
          and picks[k] == groups.spreads[control[4 * half + k / 16]][k % 16]
      }

      code = control[4 * half + group]
      proof format.starts_in_group(control, 4 * half + group)
      proof groups.size_is_right(code)
      for k in 0..16 { packed[16 * group + k] = data[offset + k] }
      for k in 0..16 { picks[16 * group + k] = groups.spreads[code][k] }
      offset += groups.sizes[code]
    }

    spread = simd.shuffle_u8x64(packed, picks)
    for k in 0..16 { values[k] = spread.load_le32(4 * k) }
    prove every k in 0..16 {
      spread.load_le32(4 * k) == nth_value(control, data, 16 * half + k)
    } by {
      spreads_group(control, 4 * half + k / 4, data, spread[k / 4 * 16..][..16])
    }

    (start, end) = if half == 0 { (0, split) } else { (split, out.size) }
    lanes.store_partial(edit out, start, end - start, values)
  }
}
