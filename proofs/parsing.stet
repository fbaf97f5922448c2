part of groupvarint

// The streams pass the checker, and start with these values.
spec fn hold(control: [u8], data: [u8], values: [u32]) -> Bool {
  format.start_with_list(values.size, control, data)
    and size_at(control, 0, values.size) == data_of(values).size
    and values_in(lengths_at(control, 0, values.size), data) == values
}

proof fn written_streams_hold(control: [u8], data: [u8], values: [u32]) {
  require control.starts_with(control_of(values)), data.starts_with(data_of(values))
  claim hold(control, data, values)

  own_control_bytes(values.size, control, data)
  format.control_spells(lengths_of(values))
  format.streams_read_back(values)
  format.values_read_back(values, data)
}

proof fn valid_streams_are_written(count: Int, control: [u8], data: [u8]) {
  require 0 <= count <= 4 * control.size, format.start_with_list(count, control, data)

  spec values = values_in(lengths_at(control, 0, count), data)
  claim control[..(count + 3) / 4] == control_of(values)
  claim data[..size_at(control, 0, count)] == data_of(values)

  format.agreed_are_written(lengths_at(control, 0, count), data)
  format.only_control_spells(control[..(count + 3) / 4], lengths_at(control, 0, count))
}

// What follows a list's own control bytes doesn't affect it.
proof fn own_control_bytes(count: Int, control: [u8], data: [u8]) {
  require 0 <= count <= 4 * control.size

  spec own = control[..(count + 3) / 4]
  claim every i in 0..4 * own.size { format.length_at(own, i) == format.length_at(control, i) }
  claim lengths_at(own, 0, count) == lengths_at(control, 0, count)
  claim format.start_with_list(count, own, data) == format.start_with_list(count, control, data)
}

// The bytes start with these values' count, and then with streams that hold them.
spec fn is_list_of(bytes: [u8], values: [u32]) -> Bool {
  streams = after_header(bytes)
  has_header(bytes)
    and number_in(bytes) == values.size
    and values.size <= 4 * streams.size
    and hold(streams, streams[(values.size + 3) / 4..], values)
}

proof fn encoding_is_list(bytes: [u8], values: [u32]) {
  require bytes.starts_with(encoding(values)), values.size <= 1 << 56
  claim is_list_of(bytes, values)

  streams = after_header(bytes)
  written_streams_hold(streams, streams[(values.size + 3) / 4..], values)
}

// A fault in the streams that run on is the fault of the list alone.
proof fn first_list_has_same_fault(bytes: [u8]) {
  require has_header(bytes), number_in(bytes) <= 4 * after_header(bytes).size

  spec count = number_in(bytes)
  spec streams = after_header(bytes)
  spec data = streams[(count + 3) / 4..].first_items(size_at(streams, 0, count))
  claim every damage: Damaged {
    if checking.is_first_fault_of_values(damage, count, streams, data) {
      is_first_fault(damage, first_list(bytes))
    }
  }

  own = streams[..(count + 3) / 4]
  own_control_bytes(count, streams, data)
  prove every i in 0..count {
    format.is_overlong(own, data, i) == format.is_overlong(streams, data, i)
  } by {
    prove lengths_at(own, 0, i) == lengths_at(streams, 0, i)
  }
}
