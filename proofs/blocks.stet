part of blocks

// Each code that's been made zero still stands for one byte.
pub proof fn sum_of_first(codes: u64, first: u64, count: Int) {
  require 0 <= count <= value_count
  require every lane in 0..value_count {
    length_from(first, lane) == if lane < count { length_from(codes, lane) } else { 1 }
  }

  claim lengths_from(first, value_count).sum()
    == lengths_from(codes, count).sum() + value_count - count

  prove lengths_from(first, value_count)[count..].sum() == value_count - count
}

pub proof fn bytes_are_control(codes: u64) {
  claim every lane in 0..value_count {
    length_at(codes.le_bytes(), lane) == length_from(codes, lane)
  }
}

pub proof fn same_lengths(a: u64, b: u64) {
  require every lane in 0..32 { length_from(a, lane) == length_from(b, lane) }
  claim a == b
}

pub proof fn load_has_lengths(control: [u8], byte: Size) {
  require byte + 8 <= control.size
  claim every lane in 0..value_count {
    length_from(control.load_le64(byte), lane) == length_at(control, 4 * byte + lane)
  }
}
