part of blocks

// Each code that's been made zero still stands for one byte.
pub proof fn sum_of_first(codes: u64, first: u64, count: Int) {
  require 0 <= count <= value_count
  require every lane in 0..value_count {
    length_from(first, lane) == if lane < count { length_from(codes, lane) } else { 1 }
  }

  claim lengths_from(first, value_count).sum()
    == lengths_from(codes, count).sum() + value_count - count

  prove lengths_from(first, value_count)[..count] == lengths_from(codes, count)
  prove lengths_from(first, value_count)[count..].sum() == value_count - count
}

pub proof fn bytes_are_control(codes: u64) {
  claim every lane in 0..value_count {
    length_at(codes.le_bytes(), lane) == length_from(codes, lane)
  }
}
