import ../plain

test "streams that were stored apart read back" (seed: Int, count: u8) {
  values = plain.sample(seed, count)
  expect View.from_streams(count, plain.control(values), plain.data(values)).values() == values
}

test "streams that disagree give no view" {
  expect View.from_streams(2, [0b01_00], [7, 0]) fails :data_size(_)
  expect View.from_streams(each(-1, Int.min_value(), Int.max_value()), [], []) fails :bad_count
  expect View.from_streams(1 << 56, [], []) fails :control_size(_)
}

test "bytes that are truncated or run on are rejected" {
  bytes = encode(plain.sample(0, 130))
  for size in 0..bytes.size {
    expect decode(bytes[..size]) fails _
    expect View.parse_prefix(bytes[..size]) fails _
  }

  expect decode(bytes + [0]) fails :data_size(_)
}

test "a bad count is rejected before anything is allocated for it" {
  expect decode([]) fails :bad_count
  expect decode([0x80]) fails :bad_count
  expect decode([0x80, 0]) fails :bad_count
  expect decode(List.filled(9, u8(0xff)) + [1]) fails :bad_count
  expect decode(List.filled(7, u8(0xff)) + [0x7f, 0, 0]) fails :control_size(Sizes {
    expected: 0x40_0000_0000_0000,
    found: 2,
  })
}

fn expect_only_encoding(bytes: [u8]) {
  values = decode(bytes) catch _ { return }
  expect plain.encode(values) == bytes
}

test "whatever is accepted is the one encoding of its values" (bytes: List<u8>, seed: Int) {
  expect_only_encoding(bytes)

  // Random bytes are almost never accepted, but a real list with a few of them at its end often is.
  var changed = plain.encode(plain.sample(seed, 40))
  changed.last_items(min(bytes.size, 8)).copy_from(bytes.first_items(8))
  expect_only_encoding(changed)
}

test "lists follow each other in a message" (lists: List<List<u32>>, trailer: List<u8>) {
  var message = List<u8>()
  for values in lists { encode_into(values, edit message) }
  message.extend(trailer)

  var rest = message[..]
  for values in lists {
    (view, after) = View.parse_prefix(rest)
    expect view.values() == values
    rest = after
  }

  expect rest == trailer
}

test "a list in a message is rejected for its own first fault, whatever follows it" {
  after = List.filled(each(0, 1, 200), u8(each(0, 0xff)))
  expect View.parse_prefix(concat([[0x81, 0, 0, 7], after])) fails :bad_count
  expect View.parse_prefix(concat([[1, 0b01_01, 7, 0], after])) fails :stray_length
  expect View.parse_prefix(concat([[3, 0b01_01_00, 7, 8, 0, 9, 0], after])) fails :overlong(1)
}

test "a message that ends inside a list says what is short, and by how much" {
  // The count takes 2 bytes, the control stream 50, and the data 400.
  bytes = encode(List.filled(200, u32(300)))
  for size in 0..2 { expect View.parse_prefix(bytes[..size]) fails :bad_count }
  for found in 0..50 {
    expect View.parse_prefix(bytes[..2 + found]) fails :control_size(Sizes { expected: 50, found })
  }

  for found in 0..400 {
    expect View.parse_prefix(bytes[..52 + found]) fails :data_size(Sizes { expected: 400, found })
  }
}

test "a wrong length is noticed in a list's own bytes, but not always in a message" {
  var list = encode([7, 8])
  next = encode([9])

  // The second value now seems to take two bytes.
  list[1] = 0b01_00
  expect View.parse(list) fails :data_size(Sizes { expected: 3, found: 2 })

  message = list + next
  (view, rest) = View.parse_prefix(message)
  expect view.values() == [7, 0x0108] and rest == next[1..]
}
