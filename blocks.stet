// A block is the 32 values whose codes fill a u64. Vector code does a whole block even when a list
// ends partway through it, since that costs less than a mispredicted branch on how much is left.

part proofs/blocks

import lanes { Lanes }
import ./format { Length, length_at, length_in }
import ./groups

pub const group_count = 8
pub const value_count = 4 * group_count

// The most data that a block can have.
pub const max_size = groups.max_size * group_count

pub type Count = Int where 0 <= it <= value_count

// How many bytes ahead of its work a loop asks for memory.
pub const prefetch_distance = 2048

const code_masks: [u64; value_count + 1] = make_code_masks()

// The length that one of a block's codes stands for.
pub spec fn length_from(codes: u64, lane: Int) -> Length {
  if 0 <= lane < value_count { 1 + Int((codes >> (2 * lane)) & 3) } else { 1 }
}

// The lengths that a block's first codes stand for.
pub spec fn lengths_from(codes: u64, count: Int) -> List<Length> {
  opaque

  claim result.size == max(count, 0)
  claim every lane in 0..count { result[lane] == length_from(codes, lane) }

  range_list(0, count).map(lane => length_from(codes, lane))
}

// Returns the codes from a control byte on. Any that are past the end of the stream are zero.
pub inline fn codes_at(control: [u8], byte: Size) -> u64 {
  require byte <= control.size
  claim every lane in 0..value_count {
    length_from(result, lane) == length_at(control, 4 * byte + lane)
  }

  if byte + 8 <= control.size { return control.load_le64(byte) }
  control[byte..].load_le64_padded()
}

// How many codes `codes_from` is sure to return.
pub const codes_per_load = value_count - 3

// Returns the codes from a position on, which may be partway through a byte.
pub inline fn codes_from(control: [u8], position: Size) -> u64 {
  require position <= 4 * control.size
  claim every lane in 0..value_count - position % 4 {
    length_from(result, lane) == length_at(control, position + lane)
  }

  codes_at(control, position / 4) >> (2 * (position % 4))
}

// Keeps the first codes, and makes the others zero.
pub inline fn first_codes(codes: u64, count: Count) -> u64 {
  claim every lane in 0..value_count {
    length_from(result, lane) == if lane < count { length_from(codes, lane) } else { 1 }
  }

  codes & code_masks[count]
}

// Adds up the codes. The high bit of each is worth two, so it's counted twice.
pub inline fn sum_of_codes(codes: u64) -> Int {
  claim 0 <= result <= 3 * value_count
  claim value_count + result == lengths_from(codes, value_count).sum()

  codes.count_ones() + (codes & 0xaaaa_aaaa_aaaa_aaaa).count_ones()
}

// Returns how many data bytes a block's first values take.
pub inline fn size_of_first(codes: u64, count: Count) -> Size {
  claim count <= result <= max_size
  claim result == lengths_from(codes, count).sum()

  proof sum_of_first(codes, first_codes(codes, count), count)
  count + sum_of_codes(first_codes(codes, count))
}

// Returns the control byte of one of a block's groups.
pub inline fn control_byte(codes: u64, group: Int) -> u8 {
  require 0 <= group < group_count
  claim every lane in 0..4 {
    length_in(result, lane) == length_from(codes, 4 * group + lane)
  }

  u8.wrap(codes >> (8 * group))
}

// Returns as many bytes as a block can have, with zeros for those that `data` lacks.
pub inline fn padded(data: [u8]) -> [u8; max_size] {
  claim every k in 0..max_size { result[k] == (data.get(k) else 0) }

  split = min(data.size, 64)
  low = Lanes<64>.load_partial(data, 0, split)
  high = Lanes<64>.load_partial(data, split, min(data.size - split, 64))

  var bytes = [u8(0); max_size]
  for k in 0..64 { bytes[k] = low[k] }
  for k in 0..64 { bytes[64 + k] = high[k] }
  bytes
}

fn make_code_masks() -> [u64; value_count + 1] {
  var by_count = [u64.max_value(); value_count + 1]
  for count in 0..value_count { by_count[count] = (u64(1) << (2 * count)) - 1 }
  by_count
}
