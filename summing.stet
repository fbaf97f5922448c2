// Adds up values without storing them, which is how a sorted list passes over its gaps.

part proofs/summing

import lanes { Lanes }
import cpu/simd
import cpu/simd512
import ./blocks
import ./format { size_at, values_at }
import ./reading

// Some values at the start of a list: how many, the data bytes that they take, and their sum.
pub data Run { count: Size, size: Size, sum: u32 }

// Adds up whole blocks, of at most `count` values, for as long as their sum is at most `limit`. It
// also stops at a block that has a four-byte value, of which a sorted list has at most 255.
pub simd fn leading_blocks(control: [u8], data: [u8], count: Size, limit: u32) -> Run {
  require count <= 4 * control.size
  proved require size_at(control, 0, count) <= data.size
  claim result.count <= count and result.size == size_at(control, 0, result.count)
  claim result.sum <= limit and result.sum == values_at(control, 0, result.count, data).sum()

  simd512.enable()
  var byte: Size = 0, rest = data, left = limit
  while 4 * byte + blocks.value_count <= count {
    spec offset = size_at(control, 0, 4 * byte)

    invariant 4 * byte <= count and offset <= data.size and rest == data[offset..]

    // The blocks so far have been taken off the limit.
    invariant left == limit - values_at(control, 0, 4 * byte, data).sum()

    codes = control[byte..][..blocks.group_count]
    proof reading.next_block(control, 4 * byte, blocks.value_count, count, data, codes)
    if has_four_byte_value(codes.load_le64(0)) { break }
    rest.prefetch(blocks.prefetch_distance)
    (sum, size) = if rest.size >= blocks.max_size {
      sum_block(codes, rest)
    } else {
      sum_block(codes, blocks.padded(rest))
    }

    if sum > left { break }
    left -= sum
    rest = rest[size..]
    byte += blocks.group_count
  }

  Run { count: 4 * byte, size: data.size - rest.size, sum: limit - left }
}

inline fn has_four_byte_value(codes: u64) -> Bool {
  codes & (codes >> 1) & 0x5555_5555_5555_5555 != 0
}

// Returns the sum of a block's values, and how many data bytes they take.
inline fn sum_block(control: [u8], data: [u8]) -> (u32, Size) {
  require control.size == blocks.group_count, data.size >= blocks.max_size
  proved require not has_four_byte_value(control.load_le64(0))
  claim result.0 == values_at(control, 0, blocks.value_count, data).sum()
  claim result.1 == size_at(control, 0, blocks.value_count)

  // In a dense list, most blocks have only one-byte values, and need no shuffles.
  if control.load_le64(0) == 0 {
    proof one_byte_each(control, data)
    eights = simd.sum_abs_diff_u8x32(Lanes<32>.load(data, 0), [u8(0); 32])
    prove every k in 0..5 { eights[..k].sum() == data[..8 * k].sum() }
    return (u32(eights[0] + eights[1] + eights[2] + eights[3]), blocks.value_count)
  }

  // With three bytes at most, these can't wrap, and a guard would slow the loop down.
  var values = [u32(0); blocks.value_count], sums = [u32(0); 4]
  size = reading.decode_block(control, data, edit values)
  proof three_bytes_at_most(control, data)
  for group in 0..blocks.group_count {
    invariant every lane in 0..4 { sums[lane] <= group * 0x100_0000 }
    invariant sums[0] + sums[1] + sums[2] + sums[3] == values[..4 * group].sum()

    for lane in 0..4 { sums[lane] +%= values[4 * group + lane] }
  }

  (sums[0] +% sums[1] +% sums[2] +% sums[3], size)
}
