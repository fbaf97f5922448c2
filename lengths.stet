// The control stream, which has a two-bit code for each value: its length in bytes, less one. Each
// byte holds four codes, starting from its lowest bits. Nothing here looks at the data stream.

part proofs/lengths

import lanes { Lanes }
import cpu/simd
import cpu/simd512
import ./blocks
import ./format {
  Length, code_sum, control_for, ends_at, length_at, length_of, lengths_at, size_at,
}

// Returns the fewest whole bytes that hold the value.
pub inline fn needed_for(value: u32) -> Length {
  // No bit is lost.
  claim Int(value) < 1 << (8 * result)

  // No byte is wasted.
  claim result == 1 or Int(value) >= 1 << (8 * (result - 1))

  claim result == length_of(value)

  by_leading_zeros[value.leading_zeros()]
}

const by_leading_zeros: [Length; 33] = [
  4, 4, 4, 4, 4, 4, 4, 4,
  3, 3, 3, 3, 3, 3, 3, 3,
  2, 2, 2, 2, 2, 2, 2, 2,
  1, 1, 1, 1, 1, 1, 1, 1, 1,
]

// Returns how many control bytes that many values take.
pub inline fn control_size(count: Size) -> Size {
  claim count <= 4 * result < count + 4

  (count + 3) / 4
}

pub inline fn get(control: [u8], position: Size) -> Length {
  require position < 4 * control.size
  claim result == length_at(control, position)

  Int((control[position / 4] >> (2 * (position % 4))) & 3) + 1
}

// Adds a length to a stream that has `size` of them.
pub inline fn push(edit control: List<u8>, size: Size, length: Length) {
  require control.size == control_size(size)
  proved require ends_at(control, size)
  claim control.size == control_size(size + 1)
  claim every i in 0..4 * control.size {
    length_at(control, i) == if i == size { length } else { length_at(old control, i) }
  }

  if size % 4 == 0 { control.push(0) }
  control[size / 4] |= u8(length - 1) << (2 * (size % 4))
}

// How far past its end a control stream grows for a moment, while lengths are added to it.
pub const slack = 8

// Adds `count` lengths from position `start` of another stream, to one that has `size` of them.
pub inline fn extend(edit control: List<u8>, size: Size, from: [u8], start: Size, count: Size) {
  require control.size == control_size(size), start + count <= 4 * from.size
  proved require ends_at(control, size)
  claim control.size == control_size(size + count)
  claim control
    == control_for(lengths_at(old control, 0, size) + lengths_at(from, start, start + count))

  if count > blocks.codes_per_load {
    extend_by_many(edit control, size, from, start, count)
  } else {
    extend_by_few(edit control, size, from, start, count)
  }

  proof format.only_control_spells(
    control,
    lengths_at(old control, 0, size) + lengths_at(from, start, start + count),
  )
}

inline fn extend_by_few(edit control: List<u8>, size: Size, from: [u8], start: Size, count: Size) {
  require control.size == control_size(size), start + count <= 4 * from.size
  require count <= blocks.codes_per_load
  proved require ends_at(control, size)
  claim control.size == control_size(size + count)
  claim is_extended(control, old control, size, from, start, count)

  codes = blocks.first_codes(blocks.codes_from(from, start), count)
  control.grow_by(slack, 0)
  word = u64(control[size / 4]) | (codes << (2 * (size % 4)))
  prove every lane in size % 4..4 { format.length_in(control[size / 4], lane) == 1 } by {
    prove length_at(old control, size / 4 * 4 + lane) == 1
  }

  proof merges_codes(control[size / 4], codes, size % 4)
  control.store_le64(size / 4, word)
  proof blocks.load_has_lengths(control, size / 4)
  prove control.load_le64(size / 4) == word
  prove every i in 0..size / 4 * 4 { length_at(control, i) == length_at(old control, i) }
  prove every i in size / 4 * 4..size / 4 * 4 + 32 {
    length_at(control, i) == blocks.length_from(word, i - size / 4 * 4)
  }

  control.truncate(control_size(size + count))
}

fn extend_by_many(edit control: List<u8>, size: Size, from: [u8], start: Size, count: Size) {
  require control.size == control_size(size), start + count <= 4 * from.size
  require count > blocks.codes_per_load
  proved require ends_at(control, size)
  claim control.size == control_size(size + count)
  claim is_extended(control, old control, size, from, start, count)

  // This ends on a whole byte.
  var done: Size = 28 - size % 4
  extend_by_few(edit control, size, from, start, done)
  if count > 256 {
    whole = (count - done) / 4
    control.grow_by(whole, 0)
    copy_whole_bytes(from, start + done, edit control.last_items(whole))
    done += 4 * whole
  }

  while count - done > blocks.codes_per_load {
    // Each pass adds seven whole bytes to what's been copied.
    invariant is_extended(control, old control, size, from, start, done)

    spec before = control
    codes = blocks.codes_from(from, start + done)
    control.put_le64(codes)
    control.truncate(control.size - 1)
    proof blocks.bytes_are_control(codes)
    proof adds_bytes(before, codes.le_bytes()[..7], old control, size, from, start, done)
    done += 28
  }

  extend_by_few(edit control, size + done, from, start + done, count - done)
}

// Fills `out` with the codes from position `start` on, which may be partway through a byte.
simd fn copy_whole_bytes(from: [u8], start: Size, edit out: [u8]) {
  require start + 4 * out.size <= 4 * from.size
  claim every i in 0..4 * out.size { length_at(out, i) == length_at(from, start + i) }

  if out.is_empty() { return }
  low = from[start / 4..][..out.size]
  if start % 4 == 0 { return out.copy_from(low) }

  high = from[start / 4 + 1..][..out.size]
  shift = 2 * (start % 4)
  for i in 0..out.size { out[i] = straddling(low[i], high[i], shift) }
  prove every i in 0..4 * out.size { length_at(out, i) == length_at(from, start + i) } by {
    straddles(low[i / 4], high[i / 4], start % 4, i % 4)
  }
}

// Returns the byte that starts `shift` bits into the first of two.
inline fn straddling(low: u8, high: u8, shift: Int) -> u8 {
  require 0 <= shift < 8

  u8.wrap((u16(low) | (u16(high) << 8)) >> shift)
}

// Returns how many data bytes the values at start..end take.
pub inline fn total(control: [u8], start: Size, end: Size) -> Size {
  require start <= end <= 4 * control.size
  claim result == size_at(control, start, end)

  count = end - start
  if count > blocks.codes_per_load { return total_of_many(control, start, end) }
  codes = blocks.codes_from(control, start)
  prove blocks.lengths_from(codes, count) == lengths_at(control, start, end)
  blocks.size_of_first(codes, count)
}

simd fn total_of_many(control: [u8], start: Size, end: Size) -> Size {
  require start < end <= 4 * control.size
  claim result == size_at(control, start, end)

  // Whole control bytes are added up, and then the codes outside the range are taken off.
  bytes = control[start / 4..control_size(end)]
  before = blocks.first_codes(bytes[0], start % 4)
  after = u64(bytes[bytes.size - 1]) >> (2 * ((end + 3) % 4) + 2)

  var sums = [u64(0); 8], rest = bytes
  while rest.size > 64 {
    invariant sums.sum() + rest.sum(byte => code_sum(byte)) == bytes.sum(byte => code_sum(byte))
    invariant every k in 0..8 { sums[k] <= 2 * (bytes.size - rest.size) }

    add_codes(Lanes<64>.load(rest, 0), edit sums)
    rest = rest[64..]
  }

  add_codes(Lanes<64>.load_partial(rest, 0, rest.size), edit sums)
  var sum: u64 = 0
  for k in 0..8 {
    invariant sum == sums[..k].sum() and sum <= k << 52

    sum += sums[k]
  }

  prove sum == bytes.sum(byte => code_sum(byte))
  proof size_by_whole_bytes(control, start, end, before | (after << 8))
  end - start + Int(sum) - blocks.sum_of_codes(before | (after << 8))
}

// The two codes in half of a byte add up to at most 6. One table adds them to 6 and the other takes
// them from it, so the difference between a byte's two lookups is the sum of its four codes.
const six_plus_codes: [u8; 64] = make_half_byte_table(1)
const six_minus_codes: [u8; 64] = make_half_byte_table(-1)

// A shuffle needs its table again in each 16 bytes of a row.
fn make_half_byte_table(sign: Int) -> [u8; 64] {
  require sign == 1 or sign == -1

  var by_half = [u8(0); 64]
  for k in 0..64 { by_half[k] = u8(6 + sign * (k % 4 + k % 16 / 4)) }
  by_half
}

inline fn add_codes(row: [u8; 64], edit sums: [u64; 8]) {
  proved require every k in 0..8 { sums[k] < 1 << 60 }
  claim every k in 0..8 { sums[k] <= (old sums)[k] + 96 }
  claim sums.sum() == (old sums).sum() + row.sum(byte => code_sum(byte))

  var low = [u8(0); 64], high = [u8(0); 64]
  for k in 0..64 { (low[k], high[k]) = (row[k] & 15, row[k] >> 4) }
  plus = simd.shuffle_u8x64(six_plus_codes, low)
  minus = simd.shuffle_u8x64(six_minus_codes, high)
  prove every k in 0..64 { plus[k] == 6 + row[k] % 4 + row[k] / 4 % 4 }
  prove every k in 0..64 { minus[k] == 6 - row[k] / 16 % 4 - row[k] / 64 }

  // This is what the two tables are for.
  prove every k in 0..64 { Int(plus[k]) - minus[k] == code_sum(row[k]) }
  eights = simd512.sum_abs_diff_u8x64(plus, minus)
  proof sums_of_eights(row, eights)
  for k in 0..8 { sums[k] += eights[k] }
}
