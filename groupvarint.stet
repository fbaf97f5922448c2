// Stores each u32 in the fewest whole bytes that hold it, from one to four.
//
// A list is two streams, laid out as in Stream VByte:
//
//   control   two bits for each value, which are its length less one. A byte holds four of these,
//             starting from its lowest bits. What's left of the last byte is zero
//   data      each value's bytes, lowest first
//
// As a single run of bytes, it's the number of values in LEB128, then control, and then data. A
// frame puts the size of that run in front of it, also in LEB128.
//
// A Packed owns a list and can grow. A View reads one without copying it, and a Cursor moves
// through a View. Each of those has a file in parts/, as do parsing and frames.

pub module

// No bytes and no values can crash the package, or hang it. This covers every module that it
// imports.
must not panic
must terminate

part parts/packed, parts/view, parts/cursor, parts/parsing, parts/frames, parts/for_sorted
part proofs/groupvarint, proofs/parsing

import lanes { Lanes }
import leb128
import cpu/simd512
import ./blocks
import ./checking
import ./format {
  Length, agree, control_of, data_of, encoding, frame_of, lengths_at, lengths_of, size_at,
  values_in,
}
import ./headers { after_header, could_become, has_header, number_in }
import ./lengths
import ./marks { Marks, Place }
import ./reading
import ./summing
import ./writing

pub type Damaged = checking.Damaged
pub type Sizes = checking.Sizes

pub fn encode(values: [u32]) -> List<u8> {
  claim result == encoding(values)

  var bytes = List<u8>()
  bytes.reserve(writing.room_for(values.size))
  encode_into(values, edit bytes)
  bytes.shrink_to_fit()
  bytes
}

// Adds the encoded list to the end of a message, without its size. If the message could be damaged,
// use encode_frame_into.
pub fn encode_into(values: [u32], edit out: List<u8>) {
  claim out == old out + encoding(values)

  writing.append_list(values, edit out)
}

pub fn decode(bytes: [u8]) -> List<u32> fails Damaged {
  // A small input can't stand for a huge list. Four values take at least five bytes.
  claim if succeeds { 5 * result.size <= 4 * bytes.size }

  claim if fails damage { is_first_fault(damage, bytes) }

  // It accepts the encoding of any values, and nothing else.
  claim if succeeds { bytes == encoding(result) }
  claim every values: List<u32> {
    if bytes == encoding(values) { succeeds and result == values }
  }

  View.parse(bytes).values()
}
