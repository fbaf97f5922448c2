import sim
import ./plain

fn expect_holds(packed: Packed, values: [u32]) {
  expect packed.size == values.size
  expect packed.control == plain.control(values)
  expect packed.data == plain.data(values)
  expect packed.view().values() == values
}

test "the two streams, worked by hand" {
  packed = Packed.of([0, 0x0201, 0x05_0403, 0x0908_0706, 0x100])
  expect packed.control == [0b11_10_01_00, 0b01]
  expect packed.data == [0, 1, 2, 3, 4, 5, 6, 7, 8, 9, 0, 1]
  expect_holds(Packed.new(), [])
}

type Edit = push(u32) | extend(Int, u8) | append_own_slice(u8, u8)

test "a list has the same bytes however it was built" (edits: List<Edit>) {
  var packed = Packed.new(), model = List<u32>()
  for step in edits {
    match step {
      :push(value) => {
        packed.push(value)
        model.push(value)
      }
      :extend(seed, count) => {
        packed.extend(plain.sample(seed, count))
        model.extend(plain.sample(seed, count))
      }
      :append_own_slice(from, count) => {
        start = min(Int(from), model.size)
        end = min(start + count, model.size)
        source = copy packed
        packed.append(try source.view().slice(start, end))
        model.append(copy model[start..end])
      }
    }
  }

  expect_holds(packed, model)
  expect packed == Packed.of(model)
}

test "a list as one run of bytes, worked by hand" {
  expect encode([]) == [0] and decode([0]) == []
  expect encode([7, 300]) == [2, 0b01_00, 7, 0x2c, 0x01]
  expect decode([2, 0b01_00, 7, 0x2c, 0x01]) == [7, 300]
  expect encode(List.filled(128, u32(0)))[..3] == [0x80, 1, 0]
}

test "decoding undoes encoding" (seed: Int, count: u8, more: List<u32>) {
  values = plain.sample(seed, count) + more
  expect encode(values) == plain.encode(values)
  expect decode(encode(values)) == values
}

test "a view that's written into a message leaves what was there" (
  before: List<u8>,
  seed: Int,
  count: u16,
  start: u8,
) {
  values = plain.sample(seed, Int(start) + count % 400)
  packed = Packed.of(values)
  var message = copy before
  (try packed.view().slice(start, values.size)).write(edit message)
  expect message == before + plain.encode(values[start..])
}

// The tests of frames use this too.
fn reason(bytes: [u8]) -> Text {
  _ = decode(bytes) catch damage { return "{damage}" }
  "accepted"
}

test reason {
  []             => "the number of values is missing or invalid"
  [9, 0, 0]      => "the count calls for 3 control bytes, not 2"
  [1, 0b0100, 7] => "there's a length for a value past the end"
  [1, 2, 7, 7]   => "the lengths call for 3 data bytes, not 2"
  [1, 1, 7, 0]   => "the value at position 0 takes more bytes than it needs"
}

test "a message needs no more than 150 bytes of room beyond what it's given" {
  count = each(0, 1, 32, 33, 127, 128, 129, 1000, 20_000)
  values = List.filled(count, each(u32(1), 0x100, 0x100_0000))
  packed = Packed.of(values)
  var message = List<u8>()
  message.reserve_exact(plain.encode(values).size + 150)
  expect sim.bytes_allocated(() => encode_into(values, edit message)) == 0

  message.clear()
  expect sim.bytes_allocated(() => packed.view().write(edit message)) == 0
}

test "a batch of small values makes room for 1.5 data bytes each, and 128 more" {
  count = each(0, 1, 32, 33, 128, 129, 1000, 20_000)
  values = List.filled(count, u32(1))

  // `reserve` rounds up to 16 bytes.
  data_room = (3 * count / 2 + 128).round_up(16)
  expect sim.bytes_allocated(() => _ = Packed.of(values)) == count.ceil_div(4) + data_room
}

test "every slice has the bytes of its values, encoded afresh" {
  values = plain.sample(each(0..4), 45)
  packed = Packed.of(values)
  for start in 0..=values.size {
    for end in start..=values.size {
      slice = try packed.view().slice(start, end)
      expect slice.values() == values[start..end]
      expect slice.to_bytes() == plain.encode(values[start..end])
    }
  }
}

test "a long list is read the same way on both sides of its marks" {
  values = plain.sample(0, each(4095, 4096, 4111))
  bytes = plain.encode(values) + [0xff]
  view = if each(true, false) {
    View.parse(bytes[..bytes.size - 1])
  } else {
    View.parse_prefix(bytes).0
  }

  // The marks are a quarter apart, and the nearest one changes halfway between them.
  positions = List.filled_by(45, i => 512 * (i / 5) + i % 5 - 2)
  for position in positions + [values.size - 1] {
    expect view.get(position) == values.get(position)
  }

  for (start, end) in [(0, 1024), (1023, 1025), (700, 701), (1537, 3585), (3072, values.size)] {
    slice = try view.slice(start, end)
    expect slice.to_bytes() == plain.encode(values[start..end])
    expect slice.get(slice.size - 1) == values[end - 1]
  }
}

test "a range that isn't in the list has no slice" {
  packed = Packed.of([1, 2, 3])
  (start, end) = each((-1, 2), (2, 1), (0, 4), (4, 4), (Int.min_value(), Int.max_value()))
  expect packed.view().slice(start, end) is none
}

test "lists join at every alignment of both" {
  values = plain.sample(0, 300)
  packed = Packed.of(values)
  size = each(0..=4)
  start = each(0..=4)
  for count in [0, 1, 2, 3, 4, 5, 6, 7, 8, 9, 28, 29, 30, 53, 54, 57, 58, 256, 257, 290] {
    joined = join([try packed.view().slice(0, size), try packed.view().slice(start, start + count)])
    expect_holds(joined, values[..size].list() + values[start..start + count].list())
  }
}

test "a list that's cut into pieces joins back up" (seed: Int, count: u8, sizes: List<u8>) {
  packed = Packed.of(plain.sample(seed, count))
  var cursor = packed.view().cursor(), pieces = List<View>()
  for size in sizes { pieces.push(cursor.next_slice(size % 16)) }
  pieces.push(cursor.next_slice(cursor.remaining()))
  expect join(pieces) == packed
  expect join([]) == Packed.new()
}
