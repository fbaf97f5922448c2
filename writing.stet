// Turns values into the two streams, in one pass. Each step makes room for the most data that it
// could have, and then gives back what it didn't use. A list only grows without a call if that's by
// a constant of up to 128 bytes.

part proofs/writing

import lanes { Lanes }
import leb128
import masks
import cpu/filters
import cpu/simd
import cpu/simd512
import ./blocks { length_from }
import ./format { bytes_of, control_of, data_of, encoding, length_in, length_of, start_in }
import ./groups
import ./lengths

// Half of a block's values.
type Half = [u32; 16]

// How many bytes past the end of the data a writer asks for memory, so that its stores don't wait
// for the cache. That takes about a tenth off writing bench/load.stet's messages. Asking as far
// ahead as for the values, which take more bytes than their data, measured no quicker.
const output_prefetch_distance = 1024

// Adds a list to the end of a message.
pub simd fn append_list(values: [u32], edit out: List<u8>) {
  claim out == old out + encoding(values)

  simd512.enable()
  if values.size > blocks.value_count { return append_long_list(values, edit out) }

  prefetch(values)
  (low, high) = padded_halves(values)
  start = out.size
  out.grow_by(16, 0)
  out[start] = u8(values.size)
  codes = codes_of(low, high)
  out.store_le64(start + 1, codes)
  proof codes_are_control(codes, values)
  append_padded(low, high, values.size, edit out, start + 1 + lengths.control_size(values.size))
}

simd fn append_long_list(values: [u32], edit out: List<u8>) {
  claim out == old out + encoding(values)

  simd512.enable()
  control_size = lengths.control_size(values.size)
  if values.size < 128 {
    start = out.size
    out.grow_by(64, 0)
    out[start] = u8(values.size)
    out.truncate(start + 1 + control_size)
  } else {
    // Each value takes at least a byte. Guessing at more would move a list that had room enough.
    out.reserve(leb128.max_size + control_size + values.size + blocks.max_size)
    leb128.put(edit out, u64(values.size))
    out.grow_by(control_size, 0)
  }

  var unused = List<u8>()
  fill_streams(values, :together, out.size - control_size, edit unused, edit out)
}

// Adds values to two streams. `control` has no partly used byte.
pub simd fn append_streams(values: [u32], edit control: List<u8>, edit data: List<u8>) {
  claim control.size == old control.size + lengths.control_size(values.size)
  claim control == old control + control_of(values)
  claim data == old data + data_of(values)

  simd512.enable()
  start = control.size
  control.grow_by(lengths.control_size(values.size), 0)
  data.reserve(room_for(values.size))
  fill_streams(values, :apart, start, edit control, edit data)
}

// The two streams are either together in one list, control first, or in a list each.
type Layout = together | apart

// Fills in the values' control bytes from `start` on, and adds their data to `data`. The room for
// those bytes is the end of `control` if the streams are apart. If they're together, it's the end
// of `data`, and `control` isn't used. Each caller's layout is a constant, so choosing costs
// nothing.
inline fn fill_streams(
  values: [u32],
  layout: Layout,
  start: Size,
  edit control: List<u8>,
  edit data: List<u8>,
) {
  spec with_room = if layout is :apart { old control } else { old data }
  spec front = with_room[..start]

  proved require start + lengths.control_size(values.size)
    == if layout is :apart { control.size } else { data.size }
  claim if layout is :apart {
    control == front + control_of(values) and data == old data + data_of(values)
  } else {
    data == front + control_of(values) + data_of(values)
  }

  var byte = start, rest = values
  while rest.size > blocks.value_count {
    spec done = 4 * (byte - start)
    spec filled = if layout is :apart { control } else { data }

    invariant 0 <= done <= values.size and rest == values[done..] and old data.size <= data.size
    invariant filled[..byte] == front + control_of(values[..done])
    invariant data[old data.size..] == data_of(values[..done])
    invariant if layout is :apart {
      control.size == old control.size and data.starts_with(old data)
    }

    proof streams_grow(values, done, done + blocks.value_count)
    codes = append_block(rest, edit data)
    edit room = if layout is :apart { control } else { data }
    room.store_le64(byte, codes)
    byte += blocks.group_count
    rest = rest[blocks.value_count..]
  }

  proof streams_grow(values, values.size - rest.size, values.size)
  (low, high) = padded_halves(rest)
  codes = codes_of(low, high)
  proof codes_are_control(codes, rest)
  edit room = if layout is :apart { control } else { data }
  store_last_codes(codes, rest.size, edit room, byte)
  append_padded(low, high, rest.size, edit data, data.size)
}

// Returns how many data bytes the values will take.
pub simd fn data_size(values: [u32]) -> Size {
  claim result == data_of(values).size

  simd512.enable()
  var size: Size = 0, rest = values
  while rest.size > blocks.value_count {
    spec done = values.size - rest.size

    // `size` is the data of the blocks so far.
    invariant 0 <= done and rest == values[done..] and size == data_of(values[..done]).size

    proof format.data_splits(values, 0, done, done + blocks.value_count)
    size += block_data_size(rest[..blocks.value_count])
    rest = rest[blocks.value_count..]
  }

  proof format.data_splits(values, 0, values.size - rest.size, values.size)
  size + block_data_size(rest)
}

inline fn block_data_size(values: [u32]) -> Size {
  require values.size <= blocks.value_count
  claim result == data_of(values).size

  prefetch(values)
  (low, high) = padded_halves(values)
  codes = codes_of(low, high)
  prove blocks.lengths_from(codes, values.size) == format.lengths_of(values)
  proof format.streams_read_back(values)
  blocks.size_of_first(codes, values.size)
}

// A first guess at the room that's needed to write this many values, if most are small. It's only
// for lists that the package makes itself.
pub inline fn room_for(count: Size) -> Int { count + count / 2 + blocks.max_size }

// Adds the data of the first block of values, and returns their codes.
inline fn append_block(values: [u32], edit data: List<u8>) -> u64 {
  require values.size >= blocks.value_count
  claim result.le_bytes() == control_of(values[..blocks.value_count])
  claim data == old data + data_of(values[..blocks.value_count])

  prefetch(values)
  codes = codes_of(Lanes<16>.load(values, 0), Lanes<16>.load(values, 16))
  proof codes_are_control(codes, values[..blocks.value_count])
  start = data.size
  data.grow_by(blocks.max_size, 0)
  data.prefetch(start + output_prefetch_distance)
  edit room = data[start..]
  var offset: Size = 0
  for group in 0..blocks.group_count {
    invariant offset <= groups.max_size * group and room[..offset] == data_of(values[..4 * group])

    proof format.data_splits(values, 0, 4 * group, 4 * group + 4)
    code = blocks.control_byte(codes, group)
    lanes.store(edit room, offset, pack_group(values[4 * group..][..4], code))
    offset += groups.sizes[code]
  }

  data.truncate(start + offset)
  codes
}

// Returns a row that starts with the data of four values, given their control byte.
inline fn pack_group(values: [u32], control: u8) -> groups.Row {
  require values.size == 4
  proved require every lane in 0..4 { length_in(control, lane) == length_of(values[lane]) }
  claim result[..groups.sizes[control]] == data_of(values)

  var spread = [u8(0); groups.max_size]
  for lane in 0..4 { spread.store_le32(4 * lane, values[lane]) }
  packed = simd.shuffle_u8x16(spread, groups.packs[control])
  proof packs_data(values, control, spread, packed)
  packed
}

// A block's values take two cache lines.
inline fn prefetch(values: [u32]) {
  values.prefetch(blocks.prefetch_distance / 4)
  values.prefetch(blocks.prefetch_distance / 4 + 16)
}

// Fills up a list's last block with zeros.
inline fn padded_halves(values: [u32]) -> (Half, Half) {
  require values.size <= blocks.value_count
  claim (result.0 + result.1)[..values.size] == values
  claim every k in values.size..32 { (result.0 + result.1)[k] == 0 }

  split = min(values.size, 16)
  (
    Lanes<16>.load_partial(values, 0, split),
    Lanes<16>.load_partial(values, split, values.size - split),
  )
}

inline fn store_last_codes(codes: u64, count: blocks.Count, edit control: [u8], byte: Size) {
  spec size = lengths.control_size(count)
  require byte + lengths.control_size(count) <= control.size
  claim control == (old control)[..byte] + codes.le_bytes()[..size] + (old control)[byte + size..]

  var row = [u8(0); 16]
  row.store_le64(0, codes)
  lanes.store_partial(edit control, byte, lengths.control_size(count), row)
}

// Adds the data of a last block that has `count` values. With AVX-512, this is quicker than
// append_block's shuffles. Without it, it's slower, so it isn't used for the bulk of a list.
inline fn append_padded(
  low: Half,
  high: Half,
  count: blocks.Count,
  edit data: List<u8>,
  start: Size,
) {
  require start <= data.size
  proved require every k in count..32 { (low + high)[k] == 0 }
  claim data == (old data)[..start] + data_of((low + high)[..count])

  data.grow_by(blocks.max_size, 0)
  data.prefetch(start + output_prefetch_distance)
  end = write_half(high, edit data, write_half(low, edit data, start))

  // Each zero that fills up the block took one byte.
  proof padding_is_last(low, high, count)
  data.truncate(end - (blocks.value_count - count))
}

inline fn write_half(values: Half, edit data: [u8], start: Size) -> Size {
  require start + 64 <= data.size
  claim start + 16 <= result <= start + 64
  claim data[..result] == (old data)[..start] + data_of(values)

  // A byte is kept if it's the lowest, or if it or any above it isn't zero.
  var smeared = [u32(0); 16], bytes = [u8(0); 64], kept = [u8(0); 64]
  for k in 0..16 { smeared[k] = values[k] | (values[k] >> 8) | 1 }
  for k in 0..16 { kept.store_le32(4 * k, smeared[k] | (smeared[k] >> 16)) }
  for k in 0..16 { bytes.store_le32(4 * k, values[k]) }

  mask = masks.bitmask_x64(k => kept[k] != 0)
  prove every k in 0..64 { (kept[k] != 0) == (k % 4 < length_of(values[k / 4])) }
  proof selects_data(values, bytes, mask, 16)
  filters.append_selected_u8(bytes, mask, edit data, start)
}

inline fn codes_of(low: Half, high: Half) -> u64 {
  claim every k in 0..32 { length_from(result, k) == length_of((low + high)[k]) }

  u64(sixteen_codes(low)) | (u64(sixteen_codes(high)) << 32)
}

// Returns four control bytes. This is Stream VByte's way to get them with no branch or shift: it
// moves the two bits of each code to the tops of two bytes, where one instruction collects them.
inline fn sixteen_codes(values: Half) -> u32 {
  claim every k in 0..16 { length_from(result, k) == length_of(values[k]) }

  // Each byte becomes 0 or 1.
  var bytes = [u8(0); 64]
  for k in 0..16 { bytes.store_le32(4 * k, values[k]) }
  for k in 0..64 { bytes[k] = min(bytes[k], 1) }

  // Each half of a value becomes 0 if it's zero, 1 if it uses only its low byte, and otherwise
  // 0xff.
  var wide_halves = [u16(0); 32], halves = [u8(0); 32]
  for k in 0..32 { wide_halves[k] = bytes.load_le16(2 * k) }
  for k in 0..32 { halves[k] = u8(min(wide_halves[k], 0xff)) }

  //   length   both halves      signed minimum   saturating sum
  //   1        0x0000, 0x0001   the same         0x7f00, 0x7f01
  //   2        0x00ff           the same         0x7fff
  //   3        0x01..           0x0100, 0x0101   0x8000, 0x8001
  //   4        0xff..           the same         0xffff
  var sums = [u16(0); 16], flags = [u8(0); 32]
  for k in 0..16 {
    sums[k] = u16.wrap(min(i16.wrap(halves.load_le16(2 * k)), 0x0101)).saturating_add(0x7f00)
  }

  for k in 0..16 { flags.store_le16(2 * k, sums[k]) }
  prove every k in 0..16 {
    length_of(values[k]) == 1 + Int(flags[2 * k] >= 0x80) + 2 * Int(flags[2 * k + 1] >= 0x80)
  }

  masks.bitmask_x32(k => flags[k] >= 0x80)
}
