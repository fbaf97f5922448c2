// A frame is a list's size in bytes, and then the list. The size says where the list ends, so a
// damaged length can't take bytes from the rest of a message.

part of groupvarint

// Why no frame was found. A fault of the list inside a frame is a Damaged instead.
//
// - `bad_size`: its size is padded or above 2^56, or is unfinished and can only end up so.
// - `short`: fewer bytes follow the size than it calls for. The rest may be yet to arrive. A size
//   that's unfinished calls for the least that it could become, above zero, and none follow it.
pub type BadFrame = bad_size | short(Sizes)

BadFrame is Shown {
  fn text(self) -> Text {
    match self {
      :bad_size => "the frame's size is missing or invalid"
      :short(sizes) =>
        "the frame's size calls for at least {sizes.expected} bytes, not {sizes.found}"
    }
  }
}

// Adds a frame to the end of a message: the list's size in bytes, and then the encoded list.
// View.parse_frame reads it.
pub fn encode_frame_into(values: [u32], edit out: List<u8>) {
  claim out == old out + frame_of(values)

  put_frame_size(values.size, writing.data_size(values), edit out)
  encode_into(values, edit out)
}

// Adds what `encode_frame_into` would for these values, without decoding them.
pub fn View.write_frame(self, edit out: List<u8>) {
  claim out == old out + frame_of(@items())

  proof format.agreed_are_written(@lengths(), @data)
  put_frame_size(@size, @data_size, edit out)
  @write(edit out)
}

// Adds the size of a list that has this many values and data bytes.
inline fn put_frame_size(count: Size, data_size: Size, edit out: List<u8>) {
  claim out == old out + leb128.encoding(leb128.encoding(count).size + (count + 3) / 4 + data_size)

  leb128.put(edit out, u64(headers.width(count) + lengths.control_size(count) + data_size))
}

// Checks the frame that the bytes start with, and returns its list and the bytes that follow it.
pub inline fn View.parse_frame(bytes: [u8]) -> (View, [u8]) fails BadFrame | Damaged {
  claim never allocates
  claim if not has_header(bytes) {
    fails BadFrame.bad_size
      or (fails BadFrame.short(sizes) and could_become(bytes, sizes.expected) and sizes.found == 0)
  } else if after_header(bytes).size < number_in(bytes) {
    fails BadFrame.short(sizes)
      and sizes.expected == number_in(bytes)
      and sizes.found == after_header(bytes).size
  } else {
    succeeds
      or (fails Damaged(damage) and is_first_fault(damage, after_header(bytes)[..number_in(bytes)]))
  }

  // An unfinished size wants the least that it could become.
  claim every size: Int {
    if could_become(bytes, size) { fails BadFrame.short(sizes) and sizes.expected <= size }
  }

  claim if succeeds { bytes == frame_of(result.0.items()) + result.1 }
  claim every values: List<u32> {
    if bytes.starts_with(frame_of(values)) { succeeds and result.0.items() == values }
  }

  prove every size: Int {
    if could_become(bytes, size) { not has_header(bytes) }
  } by {
    headers.unfinished_is_no_header(bytes, size)
  }

  (size, rest) = headers.split(bytes) else {
    expected = headers.least_completion(bytes) else fail BadFrame.bad_size
    fail BadFrame.short(Sizes { expected, found: 0 })
  }

  if rest.size < size {
    fail BadFrame.short(Sizes { expected: size, found: rest.size })
  }

  (parse_within(rest, size), rest[size..])
}

// Has the same answer as parsing `bytes[..size]`. A list that's let run on into what follows can be
// read with whole loads, which halves the time of a short one.
inline fn parse_within(bytes: [u8], size: Size) -> View fails Damaged {
  require size <= bytes.size
  claim if fails damage { is_first_fault(damage, bytes[..size]) }
  claim if succeeds { bytes[..size] == encoding(result.items()) }
  claim every values: List<u32> {
    if bytes[..size] == encoding(values) { succeeds and result.items() == values }
  }

  // With no more than a block after it, a damaged count can't send this through the whole message.
  padded = bytes.first_items(size + blocks.max_size)
  (view, after) = View.parse_prefix(padded) catch _ { return View.parse(bytes[..size]) }
  if padded.size - after.size == size { view } else { View.parse(bytes[..size]) }
}
