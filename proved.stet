// The rules of NOTES.md, said through the calls that a user makes. None of them names format.stet,
// so they'd catch a mistake there too. This file has no "pub module" line, so users can't import
// it.
import ./gaps
import ./groupvarint { BadFrame, Packed, View }
import ./sorted

// I get back exactly the values that I stored, in order.
pub fn values_come_back(values: [u32]) -> Bool {
  claim succeeds and result

  groupvarint.decode(groupvarint.encode(values)) == values
    and Packed.of(values).view().values() == values
}

// That's so in the middle of a message too, and the bytes around the list are left alone.
pub fn values_come_back_from_message(before: [u8], values: [u32], after: [u8]) -> Bool {
  claim succeeds and result

  var message = copy before
  groupvarint.encode_into(values, edit message)
  message.extend(after)
  (view, rest) = View.parse_prefix(message[before.size..])
  message[..before.size] == before and view.values() == values and rest == after
}

// Frames read back in order, and the bytes around them are left alone.
pub fn frames_come_back(before: [u8], first: [u32], second: [u32], after: [u8]) -> Bool {
  claim succeeds and result

  var message = copy before
  groupvarint.encode_frame_into(first, edit message)
  groupvarint.encode_frame_into(second, edit message)
  message.extend(after)
  (front, middle) = View.parse_frame(message[before.size..])
  (back, rest) = View.parse_frame(middle)
  message[..before.size] == before
    and front.values() == first
    and back.values() == second
    and rest == after
}

// A good frame that's truncated anywhere is short. It asks for at least one more byte, and never
// for more than it still lacks.
pub fn truncated_frame_is_short(values: [u32], kept: Size) -> Bool {
  claim succeeds and result

  var frame = List<u8>()
  groupvarint.encode_frame_into(values, edit frame)
  if kept >= frame.size { return true }
  _ = View.parse_frame(frame[..kept]) catch BadFrame.short(sizes) {
    return 0 < sizes.expected - sizes.found <= frame.size - kept
  }

  false
}

// A view has the same frame as its values.
pub fn view_frame_equals_encoding(before: [u8], view: View) -> Bool {
  claim result

  var written = copy before, encoded = copy before
  view.write_frame(edit written)
  groupvarint.encode_frame_into(view.values(), edit encoded)
  written == encoded
}

// Nothing is accepted as a frame but the bytes that would be written for its values.
pub fn only_written_frames_pass(bytes: [u8]) -> Bool {
  claim result

  (view, rest) = View.parse_frame(bytes) catch _ { return true }
  var message = List<u8>()
  groupvarint.encode_frame_into(view.values(), edit message)
  message.extend(rest)
  message == bytes
}

// However a list's bytes are changed in a frame, it never takes any of those that follow it, or
// leaves some of its own behind. It's rejected unless it's still a whole list by itself.
pub fn damage_stays_in_its_list(values: [u32], damaged: [u8], after: [u8]) -> Bool {
  claim result

  if damaged.size != groupvarint.encode(values).size { return true }
  var message = List<u8>()
  groupvarint.encode_frame_into(values, edit message)
  message.truncate(message.size - damaged.size)
  message.extend(damaged)
  message.extend(after)
  (view, rest) = View.parse_frame(message) catch _ { return true }
  rest == after and view.to_bytes() == damaged
}

// A value takes the fewest whole bytes that hold it, and at least one.
pub fn takes_fewest_bytes(before: [u32], value: u32) -> Bool {
  claim result

  var packed = Packed.of(before)
  start = packed.data.size
  packed.push(value)
  length = packed.data.size - start
  1 <= length <= 4
    and Int(value) < 1 << (8 * length)
    and (length == 1 or Int(value) >= 1 << (8 * (length - 1)))
}

// A batch has the same bytes as its values pushed singly, so those take the fewest too.
pub fn batch_equals_pushes(before: [u32], values: [u32]) -> Bool {
  claim result

  var batched = Packed.of(before), pushed = Packed.of(before)
  batched.extend(values)
  for at, value in values {
    invariant pushed.items() == before + values[..at]

    pushed.push(value)
  }

  batched == pushed
    and batched.view().to_bytes() == groupvarint.encode(before.list() + values.list())
}

// Skipping lands on the same value as decoding one at a time, from wherever a cursor is.
pub fn skipping_equals_stepping(cursor: groupvarint.Cursor, count: Size) -> Bool {
  claim result

  var skipper = copy cursor, stepper = copy cursor
  skipper.skip(count)
  for done in 0..count {
    invariant stepper.ahead() == cursor.ahead()[min(done, cursor.remaining())..]

    _ = stepper.next()
  }

  skipper.next() == stepper.next()
}

// No two runs of bytes give the same values, so damage can never pass for the list that was stored.
pub fn damage_is_never_harmless(values: [u32], bytes: [u8]) -> Bool {
  claim result

  decoded = groupvarint.decode(bytes) catch _ { return bytes != groupvarint.encode(values) }
  (decoded == values) == (bytes == groupvarint.encode(values))
}

// A list that's truncated, or that runs on, is always rejected.
pub fn only_whole_lists_pass(bytes: [u8], more: [u8]) -> Bool {
  claim result

  whole = bytes.list() + more.list()
  _ = groupvarint.decode(bytes) catch _ { return true }
  _ = groupvarint.decode(whole) catch _ { return true }

  // `whole` starts with both lists, and this can only find one there.
  _ = View.parse_prefix(whole) catch _ { return false }
  more.is_empty()
}

// A slice has the same bytes as its values, encoded afresh.
pub fn slice_equals_encoding(view: View, start: Size, end: Size) -> Bool {
  require start <= end <= view.size
  claim result

  slice = view.slice(start, end) else return false
  slice.to_bytes() == groupvarint.encode(view.values()[start..end])
}

// So does a join.
pub fn join_equals_encoding(front: View, back: View) -> Bool {
  claim result

  values = front.values() + back.values()
  joined = groupvarint.join([front, back])
  joined == Packed.of(values) and joined.view().to_bytes() == groupvarint.encode(values)
}

// Sorted lists. Only the steps of these proofs name gaps.stet.

// A sorted list gives back exactly the values that I stored, and only values in order are taken.
pub fn sorted_values_come_back(values: [u32]) -> Bool {
  claim succeeds and result

  bytes = sorted.encode(values) catch _ { return not values.is_sorted() }
  proof gaps.gaps_add_up(0, values)
  values.is_sorted()
    and sorted.View.open(View.parse(bytes)).values() == values
    and sorted.Packed.of(values).view().values() == values
}

// That's so in a frame too, and a frame that's refused leaves the message alone.
pub fn sorted_frame_comes_back(before: [u8], values: [u32], after: [u8]) -> Bool {
  claim succeeds and result

  var message = copy before
  sorted.encode_frame_into(values, edit message) catch _ {
    return not values.is_sorted() and message == before
  }

  message.extend(after)
  proof gaps.gaps_add_up(0, values)
  (list, rest) = View.parse_frame(message[before.size..])
  view = sorted.View.open(list)
  proof gaps.gaps_add_up(0, view.items())
  message[..before.size] == before and view.values() == values and rest == after
}

// However I got a sorted list, its values never go down.
pub fn sorted_values_never_go_down(view: sorted.View, earlier: Size, later: Size) -> Bool {
  require earlier <= later < view.size
  claim result

  (view.get(earlier) else return false) <= (view.get(later) else return false)
}

// Whatever gaps I open, each value is the true sum of those up to it, and hasn't wrapped around.
pub fn opened_values_never_wrap(list: View, position: Size) -> u32? {
  require position < list.size
  claim (result is not none) == (list.items().sum() <= 4_294_967_295)
  claim if result is some(value) { value == list.items()[..position + 1].sum() }

  view = sorted.View.open(list) catch _ { return none }
  proof gaps.gaps_add_up(0, view.items())
  view.get(position)
}

// Skipping lands on the same value as reading one at a time.
pub fn sorted_skipping_equals_stepping(cursor: sorted.Cursor, count: Size) -> Bool {
  claim result

  var skipper = copy cursor, stepper = copy cursor
  skipper.skip(count)
  for done in 0..count {
    invariant stepper.ahead() == cursor.ahead()[min(done, cursor.remaining())..]

    _ = stepper.next()
  }

  skipper.next() == stepper.next()
}

// So does seeking, at the same position, and the value is then still to be read.
pub fn seeking_equals_stepping(cursor: sorted.Cursor, target: u32) -> Bool {
  claim result

  var seeker = copy cursor, stepper = copy cursor
  found = seeker.seek(target)
  loop {
    invariant stepper.has_only_passed_below(target, cursor)

    position = stepper.position
    value = stepper.next()
    if value is some(low) and low < target { continue }
    return found == value and seeker.position == position and seeker.next() == value
  }
}

// A sorted slice has the same bytes and the same frame as its values, written afresh.
pub fn sorted_slice_equals_encoding(view: sorted.View, start: Size, end: Size) -> Bool {
  require start <= end <= view.size
  claim succeeds and result

  slice = view.slice(start, end) else return false
  values = view.values()[start..end]
  var written = List<u8>(), encoded = List<u8>()
  slice.write_frame(edit written)
  sorted.encode_frame_into(values, edit encoded)
  written == encoded and slice.to_bytes() == sorted.encode(values)
}

// A cursor's `next_slice` has the same values and bytes as the slice at those positions, wherever a
// skip and a seek have left the cursor. It then goes on from that slice's end.
pub fn next_slice_equals_slice(view: sorted.View, skipped: Size, target: u32, count: Size) -> Bool {
  claim result

  var cursor = view.cursor()
  cursor.skip(skipped)
  _ = cursor.seek(target)
  start = cursor.position
  end = min(start + count, view.size)
  taken = cursor.next_slice(count)
  slice = view.slice(start, end) else return false
  taken.values() == slice.values()
    and taken.to_bytes() == slice.to_bytes()
    and cursor.position == end
    and cursor.next() == view.get(end)
}

// A join has the same bytes as its values written afresh, and fails just when and where writing
// those would.
pub fn sorted_join_equals_encoding(front: sorted.View, back: sorted.View) -> Bool {
  claim succeeds and result

  values = front.values() + back.values()
  joined = sorted.join([front, back]) catch refusal {
    _ = sorted.encode(values) catch fault { return fault.position == refusal.position }
    return false
  }

  joined.view().to_bytes() == sorted.encode(values)
}

// Whatever the offset, a shifted value is the true sum, and hasn't wrapped around. A shift is
// refused only if an end of the list wouldn't fit.
pub fn shifted_values_never_wrap(view: sorted.View, offset: Int, position: Size) -> u32? {
  require position < view.size
  claim (result is not none)
    == (view.items()[0] + offset >= 0 and view.items()[view.size - 1] + offset <= 4_294_967_295)
  claim if result is some(value) { value == view.items()[position] + offset }

  shifted = view.shift(offset) catch _ { return none }
  shifted.get(position)
}

// A shift has the same bytes as its values written afresh, and shifting it back gives the old
// bytes.
pub fn shift_equals_encoding(view: sorted.View, offset: Int) -> Bool {
  require offset > Int.min_value()
  claim succeeds and result

  before = view.to_bytes()
  shifted = view.shift(offset) catch _ { return true }
  shifted.to_bytes() == sorted.encode(shifted.values())
    and shifted.shift(-offset).to_bytes() == before
}
