part of lengths

// `outside` has the codes that share a byte with the range, but aren't in it.
proof fn size_by_whole_bytes(control: [u8], start: Size, end: Size, outside: u64) {
  require start < end <= 4 * control.size
  require outside
    == blocks.first_codes(control[start / 4], start % 4)
      | ((u64(control[(end - 1) / 4]) >> (2 * ((end + 3) % 4) + 2)) << 8)

  claim size_at(control, start, end) + blocks.sum_of_codes(outside)
    == end - start + control[start / 4..(end + 3) / 4].sum(byte => code_sum(byte))

  first = start / 4 * 4
  last = (end + 3) / 4 * 4
  format.size_of_groups(control, start / 4, (end + 3) / 4)
  format.lengths_split(control, first, start, last)
  format.lengths_split(control, start, end, last)
  before = blocks.first_codes(control[start / 4], start % 4)
  after = u64(control[(end - 1) / 4]) >> (2 * ((end + 3) % 4) + 2)
  codes_before(control, start)
  codes_after(control, end)
  sum_of_two_bytes(before, after)
}

proof fn codes_before(control: [u8], start: Size) {
  require start < 4 * control.size

  spec before = blocks.first_codes(control[start / 4], start % 4)
  claim before < 256
  claim size_at(control, start / 4 * 4, start) == start % 4 + code_sum(u8.wrap(before)) by {
    cases start % 4
  }
}

proof fn codes_after(control: [u8], end: Size) {
  require 0 < end <= 4 * control.size

  spec after = u64(control[(end - 1) / 4]) >> (2 * ((end + 3) % 4) + 2)
  spec last = (end + 3) / 4 * 4
  claim size_at(control, end, last) == last - end + code_sum(u8.wrap(after)) by { cases end % 4 }
}

proof fn sum_of_two_bytes(low: u64, high: u64) {
  require low < 256, high < 256
  claim blocks.sum_of_codes(low | (high << 8)) == code_sum(u8(low)) + code_sum(u8(high))
}

spec fn sum_of_eight(row: [u8], at: Int) -> Int {
  require 0 <= at, at + 8 <= row.size

  code_sum(row[at])
    + code_sum(row[at + 1])
    + code_sum(row[at + 2])
    + code_sum(row[at + 3])
    + code_sum(row[at + 4])
    + code_sum(row[at + 5])
    + code_sum(row[at + 6])
    + code_sum(row[at + 7])
}

proof fn sums_of_eights(row: [u8], eights: [u64; 8]) {
  require row.size == 64, every k in 0..8 { eights[k] == sum_of_eight(row, 8 * k) }
  claim eights.sum() == row.sum(byte => code_sum(byte))

  prove every k in 0..9 {
    eights[..k].sum() == row[..8 * k].sum(byte => code_sum(byte))
  }
}
