// Checks bytes from outside, and makes a View of them. A list has only one encoding, and anything
// else is rejected before any value is read.

part of groupvarint

// Checks all of two streams that are kept apart, and that should hold `count` values.
pub fn View.from_streams(count: Int, control: [u8], data: [u8]) -> View fails Damaged {
  claim never allocates
  claim if succeeds { result.size == count }
  claim if succeeds {
    control == control_of(result.items()) and data == data_of(result.items())
  }

  claim every values: List<u32> {
    if count == values.size and control == control_of(values) and data == data_of(values) {
      succeeds and result.items() == values
    }
  }

  claim if fails damage {
    if 0 <= count <= 1 << 56 {
      checking.is_first_fault(damage, count, control, data)
    } else {
      damage is :bad_count
    }
  }

  prove every values: List<u32> {
    if count == values.size and control == control_of(values) and data == data_of(values) {
      hold(control, data, values)
    }
  } by {
    written_streams_hold(control, data, values)
  }

  valid_count = Size.of(count) else fail :bad_count
  found = checking.check(valid_count, control, data)
  proof valid_streams_are_written(valid_count, control, data)
  View { size: valid_count, control, first: 0, data, data_size: data.size, marks: found }
}

// Checks all of the bytes, which have to be one encoded list and nothing more.
pub inline fn View.parse(bytes: [u8]) -> View fails Damaged {
  claim never allocates
  claim if fails damage { is_first_fault(damage, bytes) }
  claim if succeeds { bytes == encoding(result.items()) }
  claim every values: List<u32> {
    if bytes == encoding(values) { succeeds and result.items() == values }
  }

  prove every values: List<u32> {
    if bytes == encoding(values) { is_list_of(bytes, values) }
  } by {
    encoding_is_list(bytes, values)
  }

  (count, streams) = split_count(bytes)
  control_size = lengths.control_size(count)
  data = streams[control_size..]
  proof own_control_bytes(count, streams, data)
  found = checking.check(count, streams[..control_size], data)
  proof valid_streams_are_written(count, streams, data)
  View { size: count, control: streams, first: 0, data, data_size: data.size, marks: found }
}

// Checks the list that the bytes start with, and also returns the bytes that follow it. Only its
// lengths say where it ends, so if one is damaged this may return wrong values. A frame prevents
// that.
pub inline fn View.parse_prefix(bytes: [u8]) -> (View, [u8]) fails Damaged {
  claim never allocates
  claim if fails damage { is_first_fault(damage, first_list(bytes)) }
  claim if succeeds { bytes == encoding(result.0.items()) + result.1 }
  claim every values: List<u32> {
    if bytes.starts_with(encoding(values)) { succeeds and result.0.items() == values }
  }

  prove every values: List<u32> {
    if bytes.starts_with(encoding(values)) { is_list_of(bytes, values) }
  } by {
    encoding_is_list(bytes, values)
  }

  (count, streams) = split_count(bytes)
  data = streams[lengths.control_size(count)..]
  proof first_list_has_same_fault(bytes)
  found = checking.check_prefix(count, streams, data)
  proof valid_streams_are_written(count, streams, data)
  view = View {
    size: count,
    control: streams,
    first: 0,
    data,
    data_size: found.data_size,
    marks: found.marks,
  }

  (view, data[found.data_size..])
}

// Returns the count, and the bytes after it, which hold at least its control stream.
inline fn split_count(bytes: [u8]) -> (Size, [u8]) fails Damaged {
  claim if succeeds {
    result.0 <= 4 * result.1.size and result.1.size <= bytes.size
  }

  claim succeeds == (has_header(bytes) and number_in(bytes) <= 4 * after_header(bytes).size)
  claim if succeeds {
    result.0 == number_in(bytes) and result.1 == after_header(bytes)
  }

  claim if fails damage { is_first_fault(damage, bytes) }

  (count, rest) = headers.split(bytes) else fail :bad_count
  expected = lengths.control_size(count)
  if rest.size < expected { fail :control_size(Sizes { expected, found: rest.size }) }
  (count, rest)
}

// The bytes have this fault, and none of those that are named before it.
spec fn is_first_fault(damage: Damaged, bytes: [u8]) -> Bool {
  if not has_header(bytes) { return damage is :bad_count }

  streams = after_header(bytes)
  split = min((number_in(bytes) + 3) / 4, streams.size)
  checking.is_first_fault(damage, number_in(bytes), streams[..split], streams[split..])
}

// The bytes up to where their count and lengths say that the list ends, or all of them if they stop
// short of that.
spec fn first_list(bytes: [u8]) -> [u8] {
  if not has_header(bytes) or number_in(bytes) > 4 * after_header(bytes).size { return bytes }

  count = number_in(bytes)
  bytes.first_items(leb128.end(bytes, 0) + (count + 3) / 4 + size_at(after_header(bytes), 0, count))
}
