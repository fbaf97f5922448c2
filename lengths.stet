// The control stream, which has a two-bit code for each value: its length in bytes, less one. Each
// byte holds four codes, starting from its lowest bits. Nothing here looks at the data stream.
import ./blocks

pub type Code = Int where 0 <= it <= 3
pub type Length = Int where 1 <= it <= 4

// Returns the fewest whole bytes that hold the value.
pub inline fn needed_for(value: u32) -> Length {
  // No bit is lost.
  claim Int(value) < 1 << (8 * result)

  // No byte is wasted.
  claim result == 1 or Int(value) >= 1 << (8 * (result - 1))

  1 + Int(value > 0xff) + Int(value > 0xffff) + Int(value > 0xff_ffff)
}

// Returns how many control bytes that many values take.
pub inline fn control_size(count: Size) -> Size {
  claim count <= 4 * result < count + 4

  (count + 3) / 4
}

pub inline fn get(control: [u8], position: Size) -> Length {
  require position < 4 * control.size

  Int((control[position / 4] >> (2 * (position % 4))) & 3) + 1
}

// Adds a length to a stream that has `size` of them.
pub inline fn push(edit control: List<u8>, size: Size, length: Length) {
  require control.size == control_size(size)

  if size % 4 == 0 { control.push(0) }
  control[size / 4] |= u8(length - 1) << (2 * (size % 4))
}

// Adds `count` lengths from position `start` of another stream, to one that has `size` of them.
pub fn extend(edit control: List<u8>, size: Size, from: [u8], start: Size, count: Size) {
  require control.size == control_size(size), start + count <= 4 * from.size
  claim control.size == control_size(size + count)

  head = min(count, size.round_up(4) - size)
  for i in 0..head { push(edit control, size + i, get(from, start + i)) }

  whole = (count - head) / 4
  control.grow_by(whole, 0)
  copy_whole_bytes(from, start + head, edit control.last_items(whole))

  for i in head + 4 * whole..count { push(edit control, size + i, get(from, start + i)) }
}

// Fills `out` with the codes from position `start` on, which may be partway through a byte.
simd fn copy_whole_bytes(from: [u8], start: Size, edit out: [u8]) {
  require start + 4 * out.size <= 4 * from.size

  if out.is_empty() { return }
  low = from[start / 4..][..out.size]
  if start % 4 == 0 { return out.copy_from(low) }

  high = from[start / 4 + 1..][..out.size]
  shift = 2 * (start % 4)
  for i in 0..out.size {
    out[i] = u8.wrap((u16(low[i]) | (u16(high[i]) << 8)) >> shift)
  }
}

// Returns how many data bytes the values at start..end take.
pub fn total(control: [u8], start: Size, end: Size) -> Size {
  require start <= end <= 4 * control.size
  tested claim result
    == range_list(start, end).sum(i => Int(control[i / 4] >> (2 * (i % 4))) % 4 + 1)

  // Whole control bytes are added up, and then the two ends are corrected.
  codes = sum_of_codes(control[start / 4..end / 4])
  end - start + codes + sum_earlier_in_byte(control, end) - sum_earlier_in_byte(control, start)
}

// Adds up the codes that come before the position in its own control byte.
inline fn sum_earlier_in_byte(control: [u8], position: Size) -> Int {
  if position % 4 == 0 { return 0 }
  blocks.sum_of_codes(u64(control[position / 4]) & ((u64(1) << (2 * (position % 4))) - 1))
}

simd fn sum_of_codes(control: [u8]) -> Int {
  var sum = 0
  words = control.size / 8
  for word in 0..words { sum += blocks.sum_of_codes(control.load_le64(8 * word)) }
  sum + blocks.sum_of_codes(control[8 * words..].load_le64_padded())
}
