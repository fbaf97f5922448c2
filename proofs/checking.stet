part of checking

proof fn agree_within_size(count: Size, control: [u8], data: [u8]) {
  spec lengths = lengths_at(control, 0, count)
  claim agree(lengths, data[..min(lengths.sum(), data.size)]) == agree(lengths, data)
}

// What's left of a list whose first values agree can be checked as a list of its own.
proof fn rest_stands_alone(count: Int, control: [u8], done: Int, data: [u8]) {
  require 0 <= done <= count <= 4 * control.size, done % 4 == 0
  require size_at(control, 0, done) <= data.size, agree(lengths_at(control, 0, done), data)

  spec offset = size_at(control, 0, done)
  claim size_at(control, 0, count) == offset + size_at(control[done / 4..], 0, count - done)
  claim start_with_list(count, control, data)
    == start_with_list(count - done, control[done / 4..], data[offset..])

  format.agree_up_to(control, done, count - done, data)
  prove every i in done..count + 4 {
    format.length_at(control, i) == format.length_at(control[done / 4..], i - done)
  }
}

proof fn whole_codes(control: [u8], byte: Size) {
  require byte + 8 <= control.size
  claim lengths_at(control.load_le64(byte).le_bytes(), 0, 32) == lengths_at(control[byte..], 0, 32)
}

// `codes` has a last block's whole control bytes, and zeros after them.
proof fn last_codes(control: [u8], count: blocks.Count, codes: u64) {
  require every lane in 0..32 {
    blocks.length_from(codes, lane)
      == if lane < (count + 3) / 4 * 4 { format.length_at(control, lane) } else { 1 }
  }

  claim lengths_at(codes.le_bytes(), 0, count) == lengths_at(control, 0, count)
  claim (blocks.first_codes(codes, count) == codes) == ends_at(control, count)

  if ends_at(control, count) { blocks.same_lengths(blocks.first_codes(codes, count), codes) }
}

proof fn block_size(codes: u64, count: blocks.Count) {
  claim if blocks.first_codes(codes, count) == codes {
    count + blocks.sum_of_codes(codes) == size_at(codes.le_bytes(), 0, count)
  }

  blocks.bytes_are_control(codes)
  blocks.sum_of_first(codes, blocks.first_codes(codes, count), count)
  prove blocks.lengths_from(codes, count) == lengths_at(codes.le_bytes(), 0, count)
}

proof fn no_zero_agrees(control: [u8], count: Int, data: [u8]) {
  require 0 <= count

  spec size = size_at(control, 0, count)
  claim if size <= data.size and every k in 0..size { data[k] != 0 } {
    agree(lengths_at(control, 0, count), data)
  } by {
    format.agree_by_values(control, count, data)
  }
}

spec fn has_overlong_before(control: [u8], data: [u8], end: Int) -> Bool {
  any i in 0..end { is_overlong(control, data, i) }
}

proof fn block_agrees(codes: u64, count: blocks.Count, data: [u8]) {
  require blocks.first_codes(codes, count) == codes

  spec control = codes.le_bytes()
  claim agree(lengths_at(control, 0, count), data)
    == (size_at(control, 0, count) <= data.size and not has_overlong_before(control, data, 32))

  blocks.bytes_are_control(codes)
  format.agree_by_values(control, count, data)
  prove every i in count..32 { not is_overlong(control, data, i) }
}

// One pass of has_overlong's loop.
proof fn checks_group(
  control: [u8],
  group: Int,
  data: [u8],
  before: groups.Row,
  after: groups.Row,
) {
  spec offset = size_at(control, 0, 4 * group)

  require 0 <= group < control.size, offset + 16 <= data.size
  require every k in 0..16 {
    after[k] == min(before[k], data[offset + k] | groups.may_be_zero[control[group]][k])
  }

  require before.has(0) == has_overlong_before(control, data, 4 * group)

  claim after.has(0) == has_overlong_before(control, data, 4 * group + 4)
  claim size_at(control, 0, 4 * group + 4) == offset + groups.sizes[control[group]]

  byte = control[group]
  format.starts_in_group(control, group)
  groups.size_is_right(byte)
  prove every lane in 0..4 {
    is_overlong(control, data, 4 * group + lane)
      == (format.length_in(byte, lane) > 1
        and data[offset + format.start_in(byte, lane + 1) - 1] == 0)
  }

  prove every i in 4 * group..4 * group + 4 {
    if is_overlong(control, data, i) { after.has(0) }
  } by {
    top = format.start_in(byte, i - 4 * group + 1) - 1
    groups.may_be_zero_is_right(byte, top)
    prove after[top] == 0
  }

  prove every k in 0..16 {
    if after[k] == 0 and before[k] != 0 {
      is_overlong(control, data, 4 * group)
        or is_overlong(control, data, 4 * group + 1)
        or is_overlong(control, data, 4 * group + 2)
        or is_overlong(control, data, 4 * group + 3)
    }
  } by {
    groups.may_be_zero_is_right(byte, k)
  }
}

proof fn stray_bits(control: [u8], count: Size) {
  require count <= 4 * control.size
  claim ends_at(control, count) == (count % 4 == 0 or control[count / 4] >> (2 * (count % 4)) == 0)

  prove ends_at(control, count)
    == (count % 4 == 0
      or (format.length_at(control, count) == 1
        and (count % 4 == 3 or format.length_at(control, count + 1) == 1)
        and (count % 4 >= 2 or format.length_at(control, count + 2) == 1)))
}
