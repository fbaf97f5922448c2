// Checks the package as it's really built, since the other tests run its vector code a lane at a
// time. The argument is the size of the longest list to try.
import groupvarint { BadFrame, Damaged, Packed, View }
import leb128
import random
import ./mismatch { Mismatch, ensure }

// This calls none of the package.
fn plain_encode(values: [u32]) -> List<u8> {
  var bytes = List<u8>()
  leb128.put(edit bytes, u64(values.size))
  control_start = bytes.size
  bytes.grow_by(values.size.ceil_div(4), 0)
  for i, value in values {
    length = max(1, value.bit_width().ceil_div(8))
    bytes[control_start + i / 4] += u8((length - 1) << (2 * (i % 4)))
    bytes.extend(value.le_bytes()[..length])
  }

  bytes
}

fn plain_frame(values: [u32]) -> List<u8> {
  list = plain_encode(values)
  var bytes = List<u8>()
  leb128.put(edit bytes, u64(list.size))
  bytes + list
}

fn check_list(size: Size, longest: Int, edit rng: random.Rng) {
  values = List.filled_by(size, _ => u32(rng.below(1 << (8 * rng.between(1, longest)))))
  var bytes = groupvarint.encode(values)
  ensure(bytes == plain_encode(values), "encoding {size} values")
  ensure(groupvarint.decode(bytes) == values, "decoding {size} values")

  view = View.parse(bytes)
  split = rng.below(size + 1)
  ensure(view.get(split) == values.get(split), "skipping to {split} of {size}")

  var cursor = view.cursor()
  front = cursor.next_slice(split)
  back = cursor.next_slice(size - split)
  ensure(back.values() == values[split..], "slicing at {split} of {size}")

  var swapped = Packed.of(values[split..])
  swapped.extend(values[..split])
  ensure(groupvarint.join([back, front]) == swapped, "joining at {split} of {size}")

  check_frames(values, back)

  if split < size and values[split] > 0xff {
    bytes_after = values[split + 1..].sum(value => max(1, value.bit_width().ceil_div(8)))
    bytes[bytes.size - bytes_after - 1] = 0
    ensure(overlong_position(bytes) == split, "a zero on top at {split} of {size}")
  }
}

// Frames the values, and then a slice that has the last of them.
fn check_frames(values: [u32], back: View) {
  back_values = values.last_items(back.size)
  var message = List<u8>()
  groupvarint.encode_frame_into(values, edit message)
  back.write_frame(edit message)
  ensure(message == plain_frame(values) + plain_frame(back_values), "framing {values.size} values")

  (first, middle) = View.parse_frame(message)
  (second, rest) = View.parse_frame(middle)
  ensure(first.values() == values, "reading a frame of {values.size} values")
  ensure(second.values() == back_values and rest.is_empty(), "reading a last frame of {back.size}")

  if values.is_empty() { return }
  var control_start = 0
  for _ in 0..2 { _ = leb128.read(message, edit control_start) }
  message[control_start] ^= 1
  _ = View.parse_frame(message) catch Damaged.data_size(_) { return }
  fail Mismatch { what: "a damaged length in a frame of {values.size} values" }
}

// Lists inside a message are read with whole loads that run on into the next one.
fn check_message(longest: Int, edit rng: random.Rng) {
  lists = List.filled_by(3000, n => {
    size = rng.below(if n % 100 == 0 { 10_000 } else { 80 })
    List.filled_by(size, _ => u32(rng.below(1 << rng.between(1, 8 * longest))))
  })

  var message = List<u8>(), copied = List<u8>()
  for values in lists { groupvarint.encode_into(values, edit message) }
  ensure(message == lists.flat_map(values => plain_encode(values)), "writing a message")

  var rest = message[..]
  for values in lists {
    (view, after) = View.parse_prefix(rest)
    ensure(view.values() == values and view.cursor().list() == values, "reading a message")
    check_moves(view, values, edit rng)

    var pushed = Packed.new()
    for value in values { pushed.push(value) }
    ensure(pushed == Packed.of(values) and pushed == groupvarint.join([view]), "pushing")
    view.write(edit copied)
    rest = after
  }

  ensure(copied == message, "copying a message")
}

fn check_moves(view: View, values: [u32], edit rng: random.Rng) {
  var cursor = view.cursor(), buffer = [u32(0); 130]
  while cursor.remaining() > 0 {
    (start, most) = (cursor.position, rng.below(1 << rng.below(8)))
    match rng.below(3) {
      0 => cursor.skip(most)
      1 => {
        count = cursor.read(edit buffer[..most])
        ensure(buffer[..count] == values[start..start + count], "reading a batch")
      }
      else => {
        slice = cursor.next_slice(most)
        ensure(
          slice.to_bytes() == plain_encode(values[start..cursor.position]),
          "taking the next slice",
        )
      }
    }

    expected = values.get(cursor.position)
    ensure(view.get(cursor.position) == expected and cursor.next() == expected, "moving a cursor")
  }
}

fn overlong_position(bytes: [u8]) -> Size? {
  _ = View.parse(bytes) catch :overlong(position) { return position }
  none
}

// Each of these steps is small, so this would take hours if one went over the whole list.
fn check_small_steps(steps: Size) {
  var packed = Packed.new(), joined = Packed.new(), message = List<u8>(), frames = List<u8>()
  for _ in 0..steps { packed.extend([1, 0x100, 0x1_0000, 0x100_0000, 0]) }

  var cursor = packed.view().cursor()
  while cursor.remaining() > 0 {
    slice = cursor.next_slice(5)
    joined.append(slice)
    slice.write(edit message)
    slice.write_frame(edit frames)
    groupvarint.encode_frame_into([], edit frames)
  }

  ensure(joined == packed and message.size == 14 * steps, "building a list in small steps")

  var rest = frames[..]
  for _ in 0..2 * steps { rest = View.parse_frame(rest).1 }
  ensure(frames.size == 17 * steps and rest.is_empty(), "reading many small frames")
}

// The frames arrive in pieces, and any failure but `short` ends the program.
fn check_arriving_frames(count: Size) {
  lists = List.filled_by(100, n => List.filled(101 + 37 * n % 100, u32(1)))
  var message = List<u8>(), waiting = List<u8>(), received = 0
  for n in 0..count { groupvarint.encode_frame_into(lists[n % 100], edit message) }
  for piece in message.chunks(1400) {
    waiting.extend(piece)
    var rest = waiting[..]
    loop {
      (view, after) = View.parse_frame(rest) catch BadFrame.short(_) { break }
      ensure(view.values() == lists[received % 100], "receiving frame {received}")
      received += 1
      rest = after
    }

    waiting.remove_range(0, waiting.size - rest.size)
  }

  ensure(received == count and waiting.is_empty(), "receiving every frame")
}

fn check_long_skip() {
  packed = Packed.of(List.filled_by(10_000_000, i => u32(i)))
  var cursor = packed.view().cursor()
  ensure(cursor.skip(9_999_999) == 9_999_999 and cursor.next() == 9_999_999, "a long skip")
}

// Each batch has 65,536 values in a row, so all but the first have values of just one length.
fn check_every_u32() {
  var values = List.filled(0x1_0000, u32(0)), decoded = List.filled(0x1_0000, u32(0))
  var bytes = List<u8>()
  for batch in 0..0x1_0000 {
    base = u32(batch) << 16
    for i, edit value in values { value = base | u32.wrap(i) }
    bytes.clear()
    groupvarint.encode_into(values, edit bytes)
    View.parse(bytes).decode_into(edit decoded)

    data_size = if batch == 0 {
      0x100 + 2 * 0xff00
    } else if batch < 0x100 {
      0x3_0000
    } else {
      0x4_0000
    }

    ensure(decoded == values and bytes.size == 3 + 0x4000 + data_size, "batch {batch}")
  }
}

fn main() -> u8 {
  largest = Env.args().first()?.to_int() else {
    Log.line("usage: stress SIZE")
    return 2
  }

  var rng = random.new(1)
  for size in 0..2000 {
    for longest in 1..=4 { check_list(size, longest, edit rng) }
  }

  for longest in 1..=4 { check_message(longest, edit rng) }
  check_list(largest, 4, edit rng)
  check_small_steps(1_000_000)
  check_arriving_frames(100_000)
  check_long_skip()
  check_every_u32()
  Console.print("ok")
  0
}
