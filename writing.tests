import ./plain

// The buffers start out dirty, so that a byte that isn't written is noticed.
fn expect_plain_streams(values: [u32]) {
  var control = List.filled(plain.control(values).size, u8(0xa5))
  write_control(values, edit control)
  expect control == plain.control(values)

  var data = List.filled(plain.data(values).size + slack, u8(0xa5))
  write_data(values, control, edit data)
  expect data[..data.size - slack] == plain.data(values)
}

test "every group gets its control byte and the right shuffle" {
  expect_plain_streams(plain.every_group())
}

test "zero bytes inside a value don't change its length" {
  // These are all the values whose bytes are each 0, 1, 0x80 or 0xff.
  bytes = [0, 1, 0x80, 0xff]
  expect_plain_streams(List.filled_by(256, i => {
    u32([0, 1, 2, 3].sum(place => bytes[i / 4.pow(place) % 4] * 256.pow(place)))
  }))
}

test "every count up to a few blocks is written exactly" {
  values = plain.sample(each(0..4), 90)
  for count in 0..=values.size { expect_plain_streams(values[..count]) }
}

test "any values are written as the plain version writes them" (
  seed: Int,
  count: u8,
  more: List<u32>,
) {
  expect_plain_streams(more + plain.sample(seed, count))
}
