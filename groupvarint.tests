import sim
import ./plain

test "a list as one run of bytes, worked by hand" {
  expect encode([]) == [0] and decode([0]) == []
  expect encode([7, 300]) == [2, 0b01_00, 7, 0x2c, 0x01]
  expect decode([2, 0b01_00, 7, 0x2c, 0x01]) == [7, 300]
  expect encode(List.filled(128, u32(0)))[..3] == [0x80, 1, 0]
}

test "decoding undoes encoding" (seed: Int, count: u8, more: List<u32>) {
  values = plain.sample(seed, count) + more
  expect encode(values) == plain.encode(values)
  expect decode(encode(values)) == values
}

test "a view that's written into a message leaves what was there" (
  before: List<u8>,
  seed: Int,
  count: u16,
  start: u8,
) {
  values = plain.sample(seed, Int(start) + count % 400)
  packed = Packed.of(values)
  var message = copy before
  (try packed.view().slice(start, values.size)).write(edit message)
  expect message == before + plain.encode(values[start..])
}

// The tests of frames use this too.
fn reason(bytes: [u8]) -> Text {
  _ = decode(bytes) catch damage { return "{damage}" }
  "accepted"
}

test reason {
  []             => "the number of values is missing or invalid"
  [9, 0, 0]      => "the count calls for 3 control bytes, not 2"
  [1, 0b0100, 7] => "there's a length for a value past the end"
  [1, 2, 7, 7]   => "the lengths call for 3 data bytes, not 2"
  [1, 1, 7, 0]   => "the value at position 0 takes more bytes than it needs"
}

test "a message needs no more than 150 bytes of room beyond what it's given" {
  count = each(0, 1, 32, 33, 127, 128, 129, 1000, 20_000)
  values = List.filled(count, each(u32(1), 0x100, 0x100_0000))
  packed = Packed.of(values)
  var message = List<u8>()
  message.reserve_exact(plain.encode(values).size + 150)
  expect sim.bytes_allocated(() => encode_into(values, edit message)) == 0

  message.clear()
  expect sim.bytes_allocated(() => packed.view().write(edit message)) == 0
}

test "every slice has the bytes of its values, encoded afresh" {
  values = plain.sample(each(0..4), 45)
  packed = Packed.of(values)
  for start in 0..=values.size {
    for end in start..=values.size {
      slice = try packed.view().slice(start, end)
      expect slice.values() == values[start..end]
      expect slice.to_bytes() == plain.encode(values[start..end])
    }
  }
}

test "a long list is read the same way on both sides of its marks" {
  values = plain.sample(0, each(4095, 4096, 4111))
  bytes = plain.encode(values) + [0xff]
  view = if each(true, false) {
    View.parse(bytes[..bytes.size - 1])
  } else {
    View.parse_prefix(bytes).0
  }

  // The marks are a quarter apart, and the nearest one changes halfway between them.
  positions = List.filled_by(45, i => 512 * (i / 5) + i % 5 - 2)
  for position in positions + [values.size - 1] {
    expect view.get(position) == values.get(position)
  }

  for (start, end) in [(0, 1024), (1023, 1025), (700, 701), (1537, 3585), (3072, values.size)] {
    slice = try view.slice(start, end)
    expect slice.to_bytes() == plain.encode(values[start..end])
    expect slice.get(slice.size - 1) == values[end - 1]
  }
}

test "a range that isn't in the list has no slice" {
  packed = Packed.of([1, 2, 3])
  (start, end) = each((-1, 2), (2, 1), (0, 4), (4, 4), (Int.min_value(), Int.max_value()))
  expect packed.view().slice(start, end) is none
}
