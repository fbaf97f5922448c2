part of reading

// A row that's been shuffled by a group's spread holds the group's values.
proof fn spreads_group(control: [u8], group: Int, data: [u8], row: [u8]) {
  spec offset = size_at(control, 0, 4 * group)

  require 0 <= group < control.size, offset + 16 <= data.size, row.size == 16
  require every k in 0..16 {
    pick = groups.spreads[control[group]][k]
    row[k] == if pick >= 0x80 { 0 } else { data[offset + pick % 16] }
  }

  claim size_at(control, 0, 4 * group + 4) == offset + groups.sizes[control[group]]
  claim every lane in 0..4 {
    row.load_le32(4 * lane) == nth_value(control, data, 4 * group + lane)
  } by {
    groups.spread_is_right(control[group], lane)
  }

  format.starts_in_group(control, group)
  groups.size_is_right(control[group])
}

// The `count` values after those that are done can be read from a copy of their control bytes, and
// from the rest of the data, padded or not.
pub proof fn next_block(control: [u8], done: Int, count: Int, end: Int, data: [u8], codes: [u8]) {
  require 0 <= done, 0 <= count <= 32, done + count <= end, size_at(control, 0, end) <= data.size
  require data.size <= 1 << 48
  require every i in 0..count {
    format.length_at(codes, i) == format.length_at(control, done + i)
  }

  spec offset = size_at(control, 0, done)
  claim size_at(control, 0, done + count) == offset + size_at(codes, 0, count)
  claim size_at(control, 0, done + count) <= data.size
  claim values_at(control, 0, done + count, data)
    == values_at(control, 0, done, data) + values_at(codes, 0, count, data[offset..])
  claim values_at(codes, 0, count, blocks.padded(data[offset..]))
    == values_at(codes, 0, count, data[offset..])

  format.values_split(control, 0, done, done + count, data)
  prove lengths_at(codes, 0, count) == lengths_at(control, done, done + count)
  format.same_data(lengths_at(codes, 0, count), data[offset..], blocks.padded(data[offset..]))
}
