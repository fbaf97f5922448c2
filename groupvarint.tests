import sim
import ./plain

test "a list as one run of bytes, worked by hand" {
  expect encode([]) == [0] and decode([0]) == []
  expect encode([7, 300]) == [2, 0b01_00, 7, 0x2c, 0x01]
  expect decode([2, 0b01_00, 7, 0x2c, 0x01]) == [7, 300]
  expect encode(List.filled(128, u32(0)))[..3] == [0x80, 1, 0]
}

test "decoding undoes encoding" (seed: Int, count: u8, more: List<u32>) {
  values = plain.sample(seed, count) + more
  expect encode(values) == plain.encode(values)
  expect decode(encode(values)) == values
}

// The tests of frames use this too.
fn reason(bytes: [u8]) -> Text {
  _ = decode(bytes) catch damage { return "{damage}" }
  "accepted"
}

test reason {
  []             => "the number of values is missing or invalid"
  [9, 0, 0]      => "the count calls for 3 control bytes, not 2"
  [1, 0b0100, 7] => "there's a length for a value past the end"
  [1, 2, 7, 7]   => "the lengths call for 3 data bytes, not 2"
  [1, 1, 7, 0]   => "the value at position 0 takes more bytes than it needs"
}

test "a message needs no more than 150 bytes of room beyond what it's given" {
  count = each(0, 1, 32, 33, 127, 128, 129, 1000, 20_000)
  values = List.filled(count, each(u32(1), 0x100, 0x100_0000))
  packed = Packed.of(values)
  var message = List<u8>()
  message.reserve_exact(plain.encode(values).size + 150)
  expect sim.bytes_allocated(() => encode_into(values, edit message)) == 0

  message.clear()
  expect sim.bytes_allocated(() => packed.view().write(edit message)) == 0
}
