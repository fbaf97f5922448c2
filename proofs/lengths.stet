part of lengths

// `outside` has the codes that share a byte with the range, but aren't in it.
proof fn size_by_whole_bytes(control: [u8], start: Size, end: Size, outside: u64) {
  require start < end <= 4 * control.size
  require outside
    == blocks.first_codes(control[start / 4], start % 4)
      | ((u64(control[(end - 1) / 4]) >> (2 * ((end + 3) % 4) + 2)) << 8)

  claim size_at(control, start, end) + blocks.sum_of_codes(outside)
    == end - start + control[start / 4..(end + 3) / 4].sum(byte => code_sum(byte))

  first = start / 4 * 4
  last = (end + 3) / 4 * 4
  format.size_of_groups(control, start / 4, (end + 3) / 4)
  format.lengths_split(control, first, start, last)
  format.lengths_split(control, start, end, last)
  before = blocks.first_codes(control[start / 4], start % 4)
  after = u64(control[(end - 1) / 4]) >> (2 * ((end + 3) % 4) + 2)
  codes_before(control, start)
  codes_after(control, end)
  sum_of_two_bytes(before, after)
}

proof fn codes_before(control: [u8], start: Size) {
  require start < 4 * control.size

  spec before = blocks.first_codes(control[start / 4], start % 4)
  claim before < 256
  claim size_at(control, start / 4 * 4, start) == start % 4 + code_sum(u8.wrap(before)) by {
    cases start % 4
  }
}

proof fn codes_after(control: [u8], end: Size) {
  require 0 < end <= 4 * control.size

  spec after = u64(control[(end - 1) / 4]) >> (2 * ((end + 3) % 4) + 2)
  spec last = (end + 3) / 4 * 4
  claim size_at(control, end, last) == last - end + code_sum(u8.wrap(after)) by { cases end % 4 }
}

proof fn sum_of_two_bytes(low: u64, high: u64) {
  require low < 256, high < 256
  claim blocks.sum_of_codes(low | (high << 8)) == code_sum(u8(low)) + code_sum(u8(high))
}

spec fn sum_of_eight(row: [u8], at: Int) -> Int {
  require 0 <= at, at + 8 <= row.size

  code_sum(row[at])
    + code_sum(row[at + 1])
    + code_sum(row[at + 2])
    + code_sum(row[at + 3])
    + code_sum(row[at + 4])
    + code_sum(row[at + 5])
    + code_sum(row[at + 6])
    + code_sum(row[at + 7])
}

proof fn sums_of_eights(row: [u8], eights: [u64; 8]) {
  require row.size == 64, every k in 0..8 { eights[k] == sum_of_eight(row, 8 * k) }
  claim eights.sum() == row.sum(byte => code_sum(byte))

  prove every k in 0..9 {
    eights[..k].sum() == row[..8 * k].sum(byte => code_sum(byte))
  }
}

// `control` has the first `size` lengths of `before`, then `count` of `from`, and then only zeros.
spec fn is_extended(
  control: [u8],
  before: [u8],
  size: Int,
  from: [u8],
  start: Int,
  count: Int,
) -> Bool {
  every i in 0..4 * control.size {
    length_at(control, i)
      == if i < size {
        length_at(before, i)
      } else if i < size + count {
        length_at(from, start + i - size)
      } else {
        1
      }
  }
}

proof fn merges_codes(last: u8, codes: u64, used: Int) {
  require 0 <= used < 4, every lane in used..4 { format.length_in(last, lane) == 1 }

  spec word = u64(last) | (codes <<% (2 * used))
  claim every lane in 0..32 {
    blocks.length_from(word, lane)
      == if lane < used {
        format.length_in(last, lane)
      } else {
        blocks.length_from(codes, lane - used)
      }
  }

  prove Int(last) < 1 << (2 * used)
}

proof fn straddles(low: u8, high: u8, used: Int, lane: Int) {
  require 0 <= used < 4, 0 <= lane < 4
  claim format.length_in(straddling(low, high, 2 * used), lane)
    == if used + lane < 4 {
      format.length_in(low, used + lane)
    } else {
      format.length_in(high, used + lane - 4)
    }
}

proof fn adds_bytes(
  control: [u8],
  more: [u8],
  before: [u8],
  size: Int,
  from: [u8],
  start: Int,
  done: Int,
) {
  require 0 <= done, size + done == 4 * control.size
  require is_extended(control, before, size, from, start, done)
  require every i in 0..4 * more.size { length_at(more, i) == length_at(from, start + done + i) }
  claim is_extended(control + more, before, size, from, start, done + 4 * more.size)
}
