// The rules of NOTES.md, said through the calls that a user makes. None of them names format.stet,
// so they'd catch a mistake there too. This file has no "pub module" line, so users can't import
// it.
import ./groupvarint { Packed, View }

// I get back exactly the values that I stored, in order.
pub fn values_come_back(values: [u32]) -> Bool {
  claim succeeds and result

  groupvarint.decode(groupvarint.encode(values)) == values
    and Packed.of(values).view().values() == values
}

// That's so in the middle of a message too, and the bytes around the list are left alone.
pub fn values_come_back_from_message(before: [u8], values: [u32], after: [u8]) -> Bool {
  claim succeeds and result

  var message = copy before
  groupvarint.encode_into(values, edit message)
  message.extend(after)
  (view, rest) = View.parse_prefix(message[before.size..])
  message[..before.size] == before and view.values() == values and rest == after
}

// Frames read back in order, and the bytes around them are left alone.
pub fn frames_come_back(before: [u8], first: [u32], second: [u32], after: [u8]) -> Bool {
  claim succeeds and result

  var message = copy before
  groupvarint.encode_frame_into(first, edit message)
  groupvarint.encode_frame_into(second, edit message)
  message.extend(after)
  (front, middle) = View.parse_frame(message[before.size..])
  (back, rest) = View.parse_frame(middle)
  message[..before.size] == before
    and front.values() == first
    and back.values() == second
    and rest == after
}

// A view has the same frame as its values.
pub fn view_frame_equals_encoding(before: [u8], view: View) -> Bool {
  claim result

  var written = copy before, encoded = copy before
  view.write_frame(edit written)
  groupvarint.encode_frame_into(view.values(), edit encoded)
  written == encoded
}

// Nothing is accepted as a frame but the bytes that would be written for its values.
pub fn only_written_frames_pass(bytes: [u8]) -> Bool {
  claim result

  (view, rest) = View.parse_frame(bytes) catch _ { return true }
  var message = List<u8>()
  groupvarint.encode_frame_into(view.values(), edit message)
  message.extend(rest)
  message == bytes
}

// However a list's bytes are changed in a frame, it never takes any of those that follow it, or
// leaves some of its own behind. It's rejected unless it's still a whole list by itself.
pub fn damage_stays_in_its_list(values: [u32], damaged: [u8], after: [u8]) -> Bool {
  claim result

  if damaged.size != groupvarint.encode(values).size { return true }
  var message = List<u8>()
  groupvarint.encode_frame_into(values, edit message)
  message.truncate(message.size - damaged.size)
  message.extend(damaged)
  message.extend(after)
  (view, rest) = View.parse_frame(message) catch _ { return true }
  rest == after and view.to_bytes() == damaged
}

// A value takes the fewest whole bytes that hold it, and at least one.
pub fn takes_fewest_bytes(before: [u32], value: u32) -> Bool {
  claim result

  var packed = Packed.of(before)
  start = packed.data.size
  packed.push(value)
  length = packed.data.size - start
  1 <= length <= 4
    and Int(value) < 1 << (8 * length)
    and (length == 1 or Int(value) >= 1 << (8 * (length - 1)))
}

// A batch has the same bytes as its values pushed singly, so those take the fewest too.
pub fn batch_equals_pushes(before: [u32], values: [u32]) -> Bool {
  claim result

  var batched = Packed.of(before), pushed = Packed.of(before)
  batched.extend(values)
  for at, value in values {
    invariant pushed.items() == before + values[..at]

    pushed.push(value)
  }

  batched == pushed
    and batched.view().to_bytes() == groupvarint.encode(before.list() + values.list())
}

// Skipping lands on the same value as decoding one at a time, from wherever a cursor is.
pub fn skipping_equals_stepping(cursor: groupvarint.Cursor, count: Size) -> Bool {
  claim result

  var skipper = copy cursor, stepper = copy cursor
  skipper.skip(count)
  for done in 0..count {
    invariant stepper.ahead() == cursor.ahead()[min(done, cursor.remaining())..]

    _ = stepper.next()
  }

  skipper.next() == stepper.next()
}

// No two runs of bytes give the same values, so damage can never pass for the list that was stored.
pub fn damage_is_never_harmless(values: [u32], bytes: [u8]) -> Bool {
  claim result

  decoded = groupvarint.decode(bytes) catch _ { return bytes != groupvarint.encode(values) }
  (decoded == values) == (bytes == groupvarint.encode(values))
}

// A list that's cut short, or that runs on, is always rejected.
pub fn only_whole_lists_pass(bytes: [u8], more: [u8]) -> Bool {
  claim result

  whole = bytes.list() + more.list()
  _ = groupvarint.decode(bytes) catch _ { return true }
  _ = groupvarint.decode(whole) catch _ { return true }

  // `whole` starts with both lists, and this can only find one there.
  _ = View.parse_prefix(whole) catch _ { return false }
  more.is_empty()
}

// A slice has the same bytes as its values, encoded afresh.
pub fn slice_equals_encoding(view: View, start: Size, end: Size) -> Bool {
  require start <= end <= view.size
  claim result

  slice = view.slice(start, end) else return false
  slice.to_bytes() == groupvarint.encode(view.values()[start..end])
}

// So does a join.
pub fn join_equals_encoding(front: View, back: View) -> Bool {
  claim result

  values = front.values() + back.values()
  joined = groupvarint.join([front, back])
  joined == Packed.of(values) and joined.view().to_bytes() == groupvarint.encode(values)
}
