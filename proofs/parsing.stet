part of groupvarint

proof fn unpadded_is_shortest(bytes: [u8]) {
  require count_in(bytes) <= 1 << 56

  spec end = leb128.end(bytes, 0)
  claim (bytes[..end] == leb128.encoding(count_in(bytes)))
    == (end == 1 or (end > 1 and bytes[end - 1] != 0))

  last_group_is_not_zero(count_in(bytes))
  if end == 1 or (end > 1 and bytes[end - 1] != 0) {
    ends_at_first_low_byte(bytes, 0)
    value_is_groups(bytes, end)
    groups_are_encoding(bytes[..end])
  }
}

proof fn last_group_is_not_zero(number: Int) {
  require number >= 0
  claim number == 0 or leb128.encoding(number).last() != 0
}

proof fn only_last_byte_is_low(number: Int) {
  require number >= 0
  claim every i in 0..leb128.encoding(number).size - 1 { leb128.encoding(number)[i] >= 128 }
}

proof fn ends_at_first_low_byte(bytes: [u8], from: Int) {
  require 0 <= from, leb128.end(bytes, from) > 0

  spec end = leb128.end(bytes, from)
  claim from < end and bytes[end - 1] < 128 and (end < 10 or bytes[9] <= 1)
  claim every i in from..end - 1 { bytes[i] >= 128 }
}

// The number whose groups of seven bits are in these bytes, lowest first.
spec fn groups_in(bytes: [u8]) -> Int {
  claim result >= 0

  if bytes.size == 0 { 0 } else { Int(bytes[0]) % 128 + 128 * groups_in(bytes[1..]) }
}

proof fn value_is_groups(bytes: [u8], size: Int) {
  require 0 < size <= min(9, bytes.size)
  claim leb128.value(bytes, size) == groups_in(bytes[..size]) by { cases size }
}

proof fn groups_are_encoding(bytes: [u8]) {
  require bytes.size > 0, bytes[bytes.size - 1] < 128, bytes.size == 1 or bytes[bytes.size - 1] != 0
  require every i in 0..bytes.size - 1 { bytes[i] >= 128 }
  claim bytes == leb128.encoding(groups_in(bytes))

  if bytes.size > 1 { groups_are_encoding(bytes[1..]) }
}

// The streams pass the checker, and start with these values.
spec fn hold(control: [u8], data: [u8], values: [u32]) -> Bool {
  format.start_with_list(values.size, control, data)
    and size_at(control, 0, values.size) == data_of(values).size
    and values_in(lengths_at(control, 0, values.size), data) == values
}

proof fn written_streams_hold(control: [u8], data: [u8], values: [u32]) {
  require control.starts_with(control_of(values)), data.starts_with(data_of(values))
  claim hold(control, data, values)

  own_control_bytes(values.size, control, data)
  format.control_spells(lengths_of(values))
  format.streams_read_back(values)
  format.values_read_back(values, data)
}

proof fn valid_streams_are_written(count: Int, control: [u8], data: [u8]) {
  require 0 <= count <= 4 * control.size, format.start_with_list(count, control, data)

  spec values = values_in(lengths_at(control, 0, count), data)
  claim control[..(count + 3) / 4] == control_of(values)
  claim data[..size_at(control, 0, count)] == data_of(values)

  format.agreed_are_written(lengths_at(control, 0, count), data)
  format.only_control_spells(control[..(count + 3) / 4], lengths_at(control, 0, count))
}

// What follows a list's own control bytes doesn't affect it.
proof fn own_control_bytes(count: Int, control: [u8], data: [u8]) {
  require 0 <= count <= 4 * control.size

  spec own = control[..(count + 3) / 4]
  claim every i in 0..4 * own.size { format.length_at(own, i) == format.length_at(control, i) }
  claim lengths_at(own, 0, count) == lengths_at(control, 0, count)
  claim format.start_with_list(count, own, data) == format.start_with_list(count, control, data)
}

// The bytes start with these values' count, and then with streams that hold them.
spec fn is_list_of(bytes: [u8], values: [u32]) -> Bool {
  streams = after_count(bytes)
  has_count(bytes)
    and count_in(bytes) == values.size
    and values.size <= 4 * streams.size
    and hold(streams, streams[(values.size + 3) / 4..], values)
}

proof fn encoding_is_list(bytes: [u8], values: [u32]) {
  require bytes.starts_with(encoding(values)), values.size <= 1 << 56
  claim is_list_of(bytes, values)

  streams = after_count(bytes)
  written_streams_hold(streams, streams[(values.size + 3) / 4..], values)
}

// A fault in the streams that run on is the fault of the list alone.
proof fn first_list_has_same_fault(bytes: [u8]) {
  require has_count(bytes), count_in(bytes) <= 4 * after_count(bytes).size

  spec count = count_in(bytes)
  spec streams = after_count(bytes)
  spec data = streams[(count + 3) / 4..].first_items(size_at(streams, 0, count))
  claim every damage: Damaged {
    if checking.is_first_fault_of_values(damage, count, streams, data) {
      is_first_fault(damage, first_list(bytes))
    }
  }

  own = streams[..(count + 3) / 4]
  own_control_bytes(count, streams, data)
  prove every i in 0..count {
    format.is_overlong(own, data, i) == format.is_overlong(streams, data, i)
  } by {
    prove lengths_at(own, 0, i) == lengths_at(streams, 0, i)
  }
}
