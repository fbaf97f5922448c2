// Lists whose values never go down, such as an index's document numbers. One is stored as exactly
// the plain list of its gaps: its first value, and then each value less the one before. Every call
// here takes and gives true values.

pub module

must not panic
must terminate

import ./format { encoding, frame_of }
import ./gaps { first_falls_at, gaps_of, rises_from }
import ./groupvarint

// A value is less than the one before it. This is the position that the first such value would
// have had in the whole list.
pub data OutOfOrder { position: Size }

OutOfOrder is Shown {
  fn text(self) -> Text {
    "the value at position {@position} is less than the one before it"
  }
}

pub fn encode(values: [u32]) -> List<u8> fails OutOfOrder {
  claim succeeds == values.is_sorted()
  claim if succeeds { result == encoding(gaps_of(0, values)) }
  claim if fails fault { first_falls_at(fault.position, 0, values) }

  groupvarint.encode(find_gaps(0, values))
}

// Adds a frame to the end of a message. If it fails, the message is as it was.
pub fn encode_frame_into(values: [u32], edit out: List<u8>) fails OutOfOrder {
  claim succeeds == values.is_sorted()
  claim out == if succeeds { old out + frame_of(gaps_of(0, values)) } else { old out }
  claim if fails fault { first_falls_at(fault.position, 0, values) }

  groupvarint.encode_frame_into(find_gaps(0, values), edit out)
}

// Returns the gaps of values that are to follow `start`.
fn find_gaps(start: u32, values: [u32]) -> List<u32> fails OutOfOrder {
  claim succeeds == rises_from(start, values)
  claim if succeeds { result == gaps_of(start, values) }
  claim if fails fault { first_falls_at(fault.position, start, values) }

  var found = List.filled(values.size, u32(0)), previous = start
  for position, value in values {
    if value < previous { fail OutOfOrder { position } }
    found[position] = value - previous
    previous = value
  }

  found
}
