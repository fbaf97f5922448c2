import ./plain

fn expect_range_decodes(values: [u32], start: Size, end: Size) {
  var out = List.filled(end - start, u32(0xdead_beef))
  used = decode(plain.control(values), start, plain.data(values[start..]), edit out)
  expect out == values[start..end]
  expect used == plain.data(values[start..end]).size
}

test "every control byte selects the right shuffle" {
  // The padding keeps the last groups in the main loop.
  values = plain.every_group() + List.filled(64, u32(0))
  expect_range_decodes(values, 0, 1024)
}

test "every control byte decodes as the last of the data" {
  group = each(0..256)
  values = List.filled(4, u32.max_value()) + plain.every_group()[4 * group..][..4].list()
  expect_range_decodes(values, 0, 8)
}

test "a range decodes wherever it starts and ends" {
  values = plain.sample(each(0..4), 90)
  for start in 0..=5 {
    for end in start..=values.size { expect_range_decodes(values, start, end) }
  }
}

test "what follows the streams changes nothing" (seed: Int, count: u8, junk: u8) {
  values = plain.sample(seed, count)
  after = List.filled(200, junk)
  var out = List.filled(count, u32(0xdead_beef))
  used = decode(plain.control(values) + after, 0, plain.data(values) + after, edit out)
  expect out == values and used == plain.data(values).size
}

test "any range decodes to its values" (seed: Int, before: u8, count: u8, after: u8) {
  values = plain.sample(seed, Int(before) + count + after)
  expect_range_decodes(values, before, Int(before) + count)
}
