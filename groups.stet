// A group is the four values that share a control byte. These tables are indexed by that byte.

part proofs/groups

import ./format { length_in, start_in }
import ./lengths

// The most data that a group can have, which is also the size of its four u32s and of one vector.
pub const max_size = 16

pub type Row = [u8; max_size]
pub type GroupSize = Int where 4 <= it <= max_size

// A shuffle writes a zero wherever its pick has this bit.
const zero_pick: u8 = 0x80

pub const sizes: [GroupSize; 256] = make_sizes()

// The shuffles that spread a group's data out into four little-endian u32s.
pub const spreads: [Row; 256] = make_spreads()

// The opposite shuffles, which pack four u32s down to a group's data.
pub const packs: [Row; 256] = make_packs()

// Has 0xff at each byte that may be zero, which is all but the top one of a value with several.
pub const may_be_zero: [Row; 256] = make_may_be_zero()

fn make_sizes() -> [GroupSize; 256] {
  var by_control: [GroupSize; 256] = [4; 256]
  for control in 0..256 { by_control[control] = lengths.total([u8(control)], 0, 4) }
  by_control
}

fn make_spreads() -> [Row; 256] {
  var by_control = [[zero_pick; max_size]; 256]
  for control in 0..256 {
    each_byte(u8(control), (packed, spread) => by_control[control][spread] = u8(packed))
  }

  by_control
}

fn make_packs() -> [Row; 256] {
  var by_control = [[zero_pick; max_size]; 256]
  for control in 0..256 {
    each_byte(u8(control), (packed, spread) => by_control[control][packed] = u8(spread))
  }

  by_control
}

fn make_may_be_zero() -> [Row; 256] {
  var by_control = [[u8(0xff); max_size]; 256]
  for control in 0..256 {
    var end = 0
    for lane in 0..4 {
      length = lengths.get([u8(control)], lane)
      end += length
      if length > 1 { by_control[control][end - 1] = 0 }
    }
  }

  by_control
}

// Calls visit for each byte of a group, with its place in the data and its place in four u32s.
fn each_byte(control: u8, visit: fn(Int, Int)) {
  var packed = 0
  for lane in 0..4 {
    for byte in 0..lengths.get([control], lane) {
      visit(packed, 4 * lane + byte)
      packed += 1
    }
  }
}
