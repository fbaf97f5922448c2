import random
import sim
import ../plain

fn framed(values: [u32]) -> List<u8> {
  var message = List<u8>()
  encode_frame_into(values, edit message)
  message
}

fn expect_frames(message: [u8], lists: [List<u32>], trailer: [u8] = []) {
  var rest = message
  for values in lists {
    (view, after) = View.parse_frame(rest)
    expect view.values() == values and after == rest[plain.frame(values).size..]
    rest = after
  }

  expect rest == trailer
}

test "frames in a message, worked by hand" {
  var message: List<u8> = [0xff]
  encode_frame_into([7, 300, 70_000, 9], edit message)
  encode_frame_into([], edit message)
  expect message == [0xff, 9, 4, 0x24, 7, 0x2c, 1, 0x70, 0x11, 1, 9, 1, 0]
  expect_frames(message[1..], [[7, 300, 70_000, 9], []])
}

test "a slice has the same frame as its values, worked by hand" {
  var message = List<u8>()
  (try Packed.of([7, 300, 70_000, 9]).view().slice(1, 3)).write_frame(edit message)
  expect message == [7, 2, 9, 0x2c, 1, 0x70, 0x11, 1] and message == framed([300, 70_000])
}

test "a slice's frame has none of its neighbors, and leaves what was there" (
  before: List<u8>,
  seed: Int,
  count: u16,
  margins: (u8, u8),
) {
  (start, end) = (Int(margins.0), Int(margins.0) + count % 400)
  values = plain.sample(seed, end + margins.1)
  packed = Packed.of(values)
  var message = copy before
  (try packed.view().slice(start, end)).write_frame(edit message)
  expect message == before + plain.frame(values[start..end])
}

test "a frame's size takes a second byte from 128 on" {
  (shorter, longer) = (List.filled(99, u32(1)) + [300], List.filled(101, u32(1)))
  expect framed(shorter).size == 128 and framed(shorter)[..2] == [0x7f, 0x64]
  expect framed(longer).size == 130 and framed(longer)[..3] == [0x80, 1, 0x65]
  expect_frames(framed(shorter) + framed(longer), [shorter, longer])
}

test "a frame's size takes a third byte from 16,384 on" {
  (shorter, longer) = (List.filled(13_103, u32(1)) + [300], List.filled(13_105, u32(1)))
  expect framed(shorter).size == 16_385 and framed(shorter)[..4] == [0xff, 0x7f, 0xb0, 0x66]
  expect framed(longer).size == 16_387 and framed(longer)[..5] == [0x80, 0x80, 1, 0xb1, 0x66]
  expect_frames(framed(shorter) + framed(longer), [shorter, longer])
}

test "a frame's size is right on both sides of each block, and of each byte of its count" {
  values = plain.sample(each(0..4), 16_384)
  for count in List.filled_by(135, i => i) + [16_383, 16_384] {
    expect framed(values[..count]) == plain.frame(values[..count])
  }
}

test "frames follow each other in a message" (samples: List<(Int, u8)>, trailer: List<u8>) {
  lists = samples.map(((seed, count)) => plain.sample(seed, count))
  var message = List<u8>()
  for values in lists { encode_frame_into(values, edit message) }
  expect message == lists.flat_map(values => plain.frame(values))
  expect_frames(message + trailer, lists, trailer)
}

test "a frame needs no more than 150 bytes of spare room either" {
  count = each(0, 1, 32, 33, 127, 128, 129, 1000, 20_000)
  values = List.filled(count, each(u32(1), 0x100, 0x100_0000))
  packed = Packed.of(values)
  var message = List<u8>()
  message.reserve_exact(plain.frame(values).size + 150)
  expect sim.bytes_allocated(() => encode_frame_into(values, edit message)) == 0

  message.clear()
  expect sim.bytes_allocated(() => packed.view().write_frame(edit message)) == 0
}

fn frame_reason(bytes: [u8]) -> Text {
  _ = View.parse_frame(bytes) catch fault { return "{fault}" }
  "accepted"
}

test frame_reason {
  [0x80, 0]       => "the frame's size is missing or invalid"
  [0x80]          => "the frame's size calls for at least 128 bytes, not 0"
  [9, 4, 0x24, 7] => "the frame's size calls for at least 9 bytes, not 3"
  [1, 9, 0, 0, 0] => "the count calls for 3 control bytes, not 0"
  [2, 1, 0, 7]    => "the lengths call for 1 data bytes, not 0"
}

test "a list in a message is rejected if one of its lengths is damaged" {
  var message = List<u8>()
  encode_frame_into([7, 8], edit message)
  encode_frame_into([9], edit message)
  message[2] ^= 0b01_00
  expect View.parse_frame(message) fails :data_size(Sizes { expected: 3, found: 2 })
}

test "no flipped bit of a length gets through a message" (seed: Int, count: u8, next: List<u32>) {
  values = plain.sample(seed, count)
  var message = List<u8>()
  encode_frame_into(values, edit message)
  control_end = message.size - plain.data(values).size
  encode_frame_into(next, edit message)
  for at in control_end - plain.control(values).size..control_end {
    for bit in 0..8 {
      message[at] ^= 1 << bit
      expect View.parse_frame(message) fails _
      message[at] ^= 1 << bit
    }
  }
}

test "a frame is rejected if its size and its lengths differ, either way" {
  var message: List<u8> = [4, 2, 0, 7, 8, 3, 1, 0, 9]
  expect_frames(message, [[7, 8], [9]])
  message[0] = 5
  expect View.parse_frame(message) fails :data_size(Sizes { expected: 2, found: 3 })

  message = [5, 2, 4, 7, 0x2c, 1, 3, 1, 0, 9]
  expect_frames(message, [[7, 300], [9]])
  message[2] = 0
  expect View.parse_frame(message) fails :data_size(Sizes { expected: 2, found: 3 })
}

test "a frame's list is judged as parse judges it, whatever follows" (
  seed: Int,
  count: u8,
  changes: List<(u8, u8)>,
  more: List<u8>,
) {
  var list = plain.encode(plain.sample(seed, count))
  for (at, byte) in changes { list[at % list.size] = byte }

  // The frame ends before, at or after the end of the list.
  bytes = list + more + List.filled(each(0, 200), u8(1))
  for size in 0..=min(bytes.size, list.size + 4) {
    expect frame_reason(plain.number(size) + bytes) == reason(bytes[..size])
  }
}

fn expect_first_fault(list: [u8], damage: Damaged) {
  expect decode(list) fails damage
  expect View.parse_frame(concat([plain.number(list.size), list, [1, 0]])) fails Damaged(damage)
}

test "a list with several faults names the first, alone or in a frame" {
  expect_first_fault([2, 0x55, 0], :stray_length)
  expect_first_fault([2, 5, 7, 0, 8], :data_size(Sizes { expected: 4, found: 3 }))
  expect_first_fault([2, 5, 7, 0, 8, 0], :overlong(0))
  expect_first_fault([2, 5, 7, 1, 8, 0], :overlong(1))
}

test "a whole frame whose list is unfinished is damaged, and not short" {
  expect View.parse_frame([1, 0x80, 3, 1, 0, 9]) fails :bad_count
  expect View.parse_frame([2, 0x81, 1]) fails :control_size(Sizes { expected: 33, found: 0 })
}

test "a frame's size can't be padded or above 2^56, or be bound to end up so" {
  expect View.parse_frame([0x80, 0]) fails :bad_size
  expect View.parse_frame([0x81, 0, 0]) fails :bad_size
  expect View.parse_frame([0x81, 0x80, 0x80, 0x80, 0x80, 0x80, 0x80, 0x80, 1]) fails :bad_size
  expect View.parse_frame(List.filled(each(9, 10, 20), u8(0xff)) + [1]) fails :bad_size
  expect View.parse_frame(List.filled(each(9, 10, 20), u8(0x80))) fails :bad_size
  expect View.parse_frame([u8(0x81)] + List.filled(7, u8(0x80))) fails :bad_size

  // This is a whole frame, of no bytes.
  expect View.parse_frame([0]) fails :bad_count
  expect View.parse_frame([0, 0]) fails :bad_count
}

test "a short frame says how many bytes it wants, whatever it holds so far" {
  bytes: List<u8> = each([9, 4, 0x24, 7], [9, 4, 0xff, 0xff])
  expect View.parse_frame(bytes) fails :short(Sizes { expected: 9, found: 3 })
  expect View.parse_frame(List.filled(8, u8(0x80)) + [1]) fails :short(Sizes {
    expected: 0x100_0000_0000_0000,
    found: 0,
  })
}

fn expect_wants(bytes: [u8], expected: Size) {
  expect View.parse_frame(bytes) fails :short(Sizes { expected, found: 0 })
}

test "an unfinished size wants the least that it could become, worked by hand" {
  expect_wants([], 1)
  expect_wants([0x80], 128)
  expect_wants([0xff], 255)
  expect_wants([0x80, 0x80], 16_384)
  expect_wants([0x85, 0x81], 16_517)
  expect_wants(List.filled(7, u8(0xff)), (1 << 50) - 1)
  expect_wants(List.filled(8, u8(0x80)), 1 << 56)
}

test "a frame that's truncated anywhere is short, worked by hand" {
  // The size takes 2 bytes, and the list 452.
  bytes = framed(List.filled(200, u32(300)))
  expect bytes.size == 454 and bytes[..3] == [0xc4, 3, 0xc8]
  expect_wants(bytes[..0], 1)
  expect_wants(bytes[..1], 196)
  for found in 0..452 {
    expect View.parse_frame(bytes[..2 + found]) fails :short(Sizes { expected: 452, found })
  }
}

test "a size of any length that's truncated anywhere wants the least that starts so" (seed: Int) {
  var rng = random.new(seed)
  for width in 0..=56 {
    size = rng.between(1 << max(width - 1, 0), 1 << width)
    bytes = plain.number(size)
    for kept in 0..bytes.size {
      // The least has a single byte more, and a zero there would be padding.
      expect_wants(bytes[..kept], size % 128.pow(kept) + 128.pow(kept))
    }
  }
}

test "a receiver that takes just what a short frame lacks ends with the whole frame" {
  values = List.filled(13_105, u32(1))
  frame = framed(values)
  var received = 0, taken = List<Int>()
  loop {
    _ = View.parse_frame(frame[..received]) catch BadFrame.short(sizes) {
      taken.push(sizes.expected - sizes.found)
      received += sizes.expected - sizes.found
      continue
    }

    break
  }

  expect taken == [1, 128, 16_258]
  expect_frames(frame[..received], [values])
}
