import ./groupvarint { View }
import ./plain

// It has to take every block that it may, or a far seek would be right but slow.
fn expect_blocks(values: [u32], count: Size, limit: u32, after: [u8]) {
  var taken = 0
  while taken + 32 <= count
      and values[..taken + 32].all(value => value < 0x100_0000)
      and values[..taken + 32].sum(value => Int(value)) <= limit {
    taken += 32
  }

  // `leading_blocks` may only be given streams that have been checked, as a cursor's have.
  bytes = plain.encode(values) + after.list()
  var cursor = View.parse_prefix(bytes).0.cursor()
  expect cursor.add_up_blocks(count, limit) == values[..taken].sum(value => Int(value))
  expect cursor.position == taken and (copy cursor).list() == values[taken..]
}

test "whole blocks are added up, whatever follows them" (seed: Int, count: u8, limit: u32) {
  after = List.filled(each(0, 200), u8(0xff))
  expect_blocks(plain.sample(seed, 256), count, each(limit, u32.max_value()), after)
}

test "a block is taken if it reaches the limit, and not if it passes it" {
  value = each(u32(1), 0xff, 0x100, 0xffff, 0xff_ffff)
  expect_blocks(List.filled(256, value), 256, 128 * value - each(u32(0), 1), [])
}

test "one wide value is noticed in any lane of a block" {
  wide = each(u32(0x100), 0x1_0000, 0x100_0000, 0xffff_ffff)
  for lane in 0..32 {
    var values = List.filled(128, u32(0xff))
    values[32 + lane] = wide
    expect_blocks(values, values.size, u32.max_value(), [])
  }
}
