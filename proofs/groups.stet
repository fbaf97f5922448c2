part of groups

// What each table holds, for every control byte.

pub proof fn size_is_right(control: u8) { claim sizes[control] == start_in(control, 4) }

pub proof fn spread_is_right(control: u8, lane: Int) {
  require 0 <= lane < 4
  claim every byte in 0..4 {
    spreads[control][4 * lane + byte]
      == if byte < length_in(control, lane) { start_in(control, lane) + byte } else { zero_pick }
  }
}

// Byte k of a group is the top one of a value that has several.
spec fn is_top(control: u8, k: Int, lane: Int) -> Bool {
  length_in(control, lane) > 1 and k == start_in(control, lane + 1) - 1
}

pub proof fn may_be_zero_is_right(control: u8, k: Int) {
  require 0 <= k < max_size

  spec is_any_top =
    is_top(control, k, 0) or is_top(control, k, 1) or is_top(control, k, 2) or is_top(control, k, 3)
  claim may_be_zero[control][k] == if is_any_top { 0 } else { 0xff }
}

pub proof fn pack_is_right(control: u8, lane: Int, byte: Int) {
  require 0 <= lane < 4, 0 <= byte < length_in(control, lane)
  claim packs[control][start_in(control, lane) + byte] == 4 * lane + byte
}
