import ./plain

// The lists start with bytes that have to stay, and with dirty room after those, so that a byte
// that isn't written is noticed.
fn dirty_list() -> List<u8> {
  var bytes = List.filled(300, u8(0xa5))
  bytes.truncate(3)
  bytes
}

fn expect_plain_streams(values: [u32]) {
  var control = dirty_list(), data = dirty_list(), message = dirty_list()
  append_streams(values, edit control, edit data)
  expect control == dirty_list() + plain.control(values)
  expect data == dirty_list() + plain.data(values)

  append_list(values, edit message)
  expect message == dirty_list() + plain.encode(values)
}

test "every group gets its control byte and the right shuffle" {
  expect_plain_streams(plain.every_group())
}

test "zero bytes inside a value don't change its length" {
  // These are all the values whose bytes are each 0, 1, 0x80 or 0xff.
  bytes = [0, 1, 0x80, 0xff]
  values = List.filled_by(256, i => {
    u32([0, 1, 2, 3].sum(place => bytes[i / 4.pow(place) % 4] * 256.pow(place)))
  })

  // A list's last block has code of its own.
  expect_plain_streams(values)
  for block in values.chunks(32) { expect_plain_streams(block) }
}

test "every count up to a few blocks is written exactly" {
  values = plain.sample(each(0..4), 135)
  for count in 0..=values.size { expect_plain_streams(values[..count]) }
}

test "any values are written as the plain version writes them" (
  seed: Int,
  count: u8,
  more: List<u32>,
) {
  expect_plain_streams(more + plain.sample(seed, count))
}
