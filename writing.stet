// Turns values into the two streams. The control stream comes first, since it gives the exact size
// of the data, and so no buffer has to be allocated for the worst case.
import masks
import ./groups
import ./lengths

// How far past its data a store can reach. A shuffle writes 16 bytes, and a group has at least 4.
pub const slack = groups.max_size - 4

// Writes the values' codes from the start of `control`, with zeros in what's left of the last byte.
pub simd fn write_control(values: [u32], edit control: [u8]) {
  require control.size == lengths.control_size(values.size)

  blocks = values.size / 16
  for block in 0..blocks {
    control.store_le32(4 * block, sixteen_codes(values, 16 * block))
  }

  var codes: u32 = 0
  for i, value in values[16 * blocks..] { codes |= u32(lengths.needed_for(value) - 1) << (2 * i) }
  for i, edit byte in control[4 * blocks..] { byte = u8.wrap(codes >> (8 * i)) }
}

// Returns four control bytes. This is Stream VByte's way to get them with no branch or shift: it
// moves the two bits of each code to the tops of two bytes, where one instruction collects them.
inline fn sixteen_codes(values: [u32], start: Size) -> u32 {
  require start + 16 <= values.size

  // Each byte becomes 0 or 1.
  var bytes = [u8(0); 64]
  for k in 0..16 { bytes.store_le32(4 * k, values[start + k]) }
  for k in 0..64 { bytes[k] = min(bytes[k], 1) }

  // Each half of a value becomes 0 if it's zero, 1 if it uses only its low byte, and otherwise
  // 0xff.
  var wide_halves = [u16(0); 32], halves = [u8(0); 32]
  for k in 0..32 { wide_halves[k] = bytes.load_le16(2 * k) }
  for k in 0..32 { halves[k] = u8(min(wide_halves[k], 0xff)) }

  //   length   both halves      signed minimum   saturating sum
  //   1        0x0000, 0x0001   the same         0x7f00, 0x7f01
  //   2        0x00ff           the same         0x7fff
  //   3        0x01..           0x0100, 0x0101   0x8000, 0x8001
  //   4        0xff..           the same         0xffff
  var sums = [u16(0); 16], flags = [u8(0); 32]
  for k in 0..16 {
    sums[k] = u16.wrap(min(i16.wrap(halves.load_le16(2 * k)), 0x0101)).saturating_add(0x7f00)
  }

  for k in 0..16 { flags.store_le16(2 * k, sums[k]) }
  masks.bitmask_x32(k => flags[k] >= 0x80)
}

// Writes the values' bytes. `control` is what write_control made. The slack at the end of `data`
// is left holding anything.
pub simd fn write_data(values: [u32], control: [u8], edit data: [u8]) {
  require control.size == lengths.control_size(values.size)
  require data.size == lengths.total(control, 0, values.size) + slack

  whole = control[..values.size / 4]
  var group: Size = 0, offset: Size = 0
  while group + 4 <= whole.size and offset + 4 * groups.max_size <= data.size {
    for k in 0..4 {
      offset += write_group(values, group + k, whole[group + k], edit data, offset)
    }

    group += 4
  }

  for last in group..whole.size {
    offset += write_group(values, last, whole[last], edit data, offset)
  }

  for value in values[4 * whole.size..] {
    data.store_le32(offset, value)
    offset += lengths.needed_for(value)
  }
}

inline fn write_group(
  values: [u32],
  group: Size,
  control: u8,
  edit data: [u8],
  offset: Size,
) -> Size {
  require 4 * group + 4 <= values.size, offset + groups.max_size <= data.size

  var spread = [u8(0); groups.max_size]
  for lane in 0..4 { spread.store_le32(4 * lane, values[4 * group + lane]) }
  packed = groups.shuffle(spread, groups.packs[control])
  for k in 0..groups.max_size { data[offset + k] = packed[k] }
  groups.sizes[control]
}
