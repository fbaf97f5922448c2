part of format

pub proof fn lengths_split(control: [u8], start: Int, middle: Int, end: Int) {
  require start <= middle <= end
  claim lengths_at(control, start, end)
    == lengths_at(control, start, middle) + lengths_at(control, middle, end)
  claim size_at(control, start, end)
    == size_at(control, start, middle) + size_at(control, middle, end)
}

// What a control byte's four codes add up to.
pub spec fn code_sum(byte: u8) -> Int {
  opaque

  claim 0 <= result <= 12

  length_in(byte, 0) + length_in(byte, 1) + length_in(byte, 2) + length_in(byte, 3) - 4
}

pub proof fn size_of_group(control: [u8], byte: Int) {
  require 0 <= byte < control.size
  claim size_at(control, 4 * byte, 4 * byte + 4) == 4 + code_sum(control[byte])
}

pub proof fn size_of_groups(control: [u8], start: Int, end: Int) {
  require 0 <= start <= end <= control.size
  decreases end - start
  claim size_at(control, 4 * start, 4 * end)
    == 4 * (end - start) + control[start..end].sum(byte => code_sum(byte))

  if start < end {
    size_of_groups(control, start, end - 1)
    size_of_group(control, end - 1)
    lengths_split(control, 4 * start, 4 * end - 4, 4 * end)
  }
}
