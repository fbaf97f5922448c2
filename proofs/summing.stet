part of summing

proof fn three_bytes_at_most(control: [u8], data: [u8]) {
  require control.size == blocks.group_count, not has_four_byte_value(control.load_le64(0))
  claim every i in 0..32 { values_at(control, 0, 32, data)[i] < 0x100_0000 }

  blocks.load_has_lengths(control, 0)
  prove every lane in 0..32 { blocks.length_from(control.load_le64(0), lane) < 4 }
  format.each_nth_value(control, 32, data)
}

proof fn one_byte_each(control: [u8], data: [u8]) {
  require control.size == blocks.group_count, control.load_le64(0) == 0, data.size >= 32
  claim size_at(control, 0, 32) == 32
  claim values_at(control, 0, 32, data).sum() == data[..32].sum()

  format.each_nth_value(control, 32, data)
  prove every i in 0..32 { values_at(control, 0, 32, data)[i] == data[i] }
}
