part of writing

proof fn selects_data(values: Half, bytes: [u8; 64], mask: u64, count: Int) {
  require 0 <= count <= 16
  require every k in 0..64 { bytes[k] == u8.wrap(values[k / 4] >> (8 * (k % 4))) }
  require every k in 0..64 { has_bit(mask, k) == (k % 4 < length_of(values[k / 4])) }
  claim filters.selected(bytes, mask, 4 * count) == data_of(values[..count])

  if count > 0 {
    selects_data(values, bytes, mask, count - 1)
    format.data_splits(values, 0, count - 1, count)
    format.data_of_one(values[count - 1])
    prove values[count - 1..count] == [values[count - 1]]
    prove filters.selected(bytes, mask, 4 * count)
        == filters.selected(bytes, mask, 4 * count - 4) + bytes_of(values[count - 1]) by {
      unfold filters.selected(bytes, mask, 4 * count) 4
      cases length_of(values[count - 1])
    }
  }
}

proof fn packs_data(values: [u32], control: u8, spread: groups.Row, packed: groups.Row) {
  require values.size == 4
  require every lane in 0..4 { length_in(control, lane) == length_of(values[lane]) }
  require every k in 0..16 { spread[k] == u8.wrap(values[k / 4] >> (8 * (k % 4))) }
  require every k in 0..16 {
    if groups.packs[control][k] < 16 { packed[k] == spread[groups.packs[control][k]] }
  }

  claim packed[..groups.sizes[control]] == data_of(values)

  prove every lane in 0..4 {
    every byte in 0..length_in(control, lane) {
      packed[start_in(control, lane) + byte] == bytes_of(values[lane])[byte]
    }
  } by {
    groups.pack_is_right(control, lane, byte)
  }

  groups.size_is_right(control)
  format.data_of_four(values)
}

// A block's codes, with zeros after its values' own, start with those values' control stream.
proof fn codes_are_control(codes: u64, values: [u32]) {
  require values.size <= 32
  require every k in 0..32 { length_from(codes, k) == length_of(values.get(k) else 0) }
  claim codes.le_bytes()[..(values.size + 3) / 4] == control_of(values)

  format.only_control_spells(codes.le_bytes()[..(values.size + 3) / 4], format.lengths_of(values))
}

proof fn streams_grow(values: [u32], done: Int, end: Int) {
  require 0 <= done <= end <= values.size, done % 4 == 0
  claim control_of(values[..end]) == control_of(values[..done]) + control_of(values[done..end])
  claim data_of(values[..end]) == data_of(values[..done]) + data_of(values[done..end])
}

proof fn padding_is_last(low: Half, high: Half, count: Int) {
  require 0 <= count <= 32, every k in count..32 { (low + high)[k] == 0 }

  spec all = low + high
  claim data_of(low) + data_of(high) == data_of(all[..count]) + data_of(all[count..])
  claim data_of(all[count..]).size == 32 - count

  format.data_joins(low, high)
  format.data_splits(all, 0, count, 32)
  format.size_of_data(all[count..])
}
