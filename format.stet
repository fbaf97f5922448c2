// The format, in the words that the claims use. None of this is built, and it calls none of the
// package. proofs/format.stet has the lemmas about it.

part proofs/format

pub type Length = Int where 1 <= it <= 4

// Reading a control stream.

// The length that a control stream gives the value at a position. Past its end, a stream counts as
// zeros.
pub spec fn length_at(control: [u8], position: Int) -> Length {
  length_in(control.get(position / 4) else 0, position % 4)
}

// One of a control byte's four lengths.
pub spec fn length_in(byte: u8, lane: Int) -> Length {
  1 + match lane {
    0 => Int(byte) % 4
    1 => Int(byte) / 4 % 4
    2 => Int(byte) / 16 % 4
    else => Int(byte) / 64
  }
}

// The lengths at start..end.
pub spec fn lengths_at(control: [u8], start: Int, end: Int) -> List<Length> {
  opaque

  claim result.size == max(end - start, 0)
  claim every i in 0..result.size { result[i] == length_at(control, start + i) }

  range_list(start, end).map(position => length_at(control, position))
}

// How many data bytes the values at start..end take.
pub spec fn size_at(control: [u8], start: Int, end: Int) -> Int {
  claim if start <= end { end - start <= result <= 4 * (end - start) }

  lengths_at(control, start, end).sum()
}
