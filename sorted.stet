// Lists whose values never go down, such as an index's document numbers. One is stored as exactly
// the plain list of its gaps: its first value, and then each value less the one before. Every call
// here takes and gives true values.

pub module

must not panic
must terminate

import ./format { encoding, frame_of }
import ./gaps { first_falls_at, first_overflows_at, fit, gaps_of, rises_from, totals_of }
import ./groupvarint

// A value is less than the one before it. This is the position that the first such value would
// have had in the whole list.
pub data OutOfOrder { position: Size }

OutOfOrder is Shown {
  fn text(self) -> Text {
    "the value at position {@position} is less than the one before it"
  }
}

// A list's gaps add up to more than a u32 holds. This is the position of the first value that would
// be too large.
pub data Overflow { position: Size }

Overflow is Shown {
  fn text(self) -> Text {
    "the value at position {@position} would be above 4,294,967,295"
  }
}

pub fn encode(values: [u32]) -> List<u8> fails OutOfOrder {
  claim succeeds == values.is_sorted()
  claim if succeeds { result == encoding(gaps_of(0, values)) }
  claim if fails fault { first_falls_at(fault.position, 0, values) }

  groupvarint.encode(find_gaps(0, values))
}

// Adds a frame to the end of a message. If it fails, the message is as it was.
pub fn encode_frame_into(values: [u32], edit out: List<u8>) fails OutOfOrder {
  claim succeeds == values.is_sorted()
  claim out == if succeeds { old out + frame_of(gaps_of(0, values)) } else { old out }
  claim if fails fault { first_falls_at(fault.position, 0, values) }

  groupvarint.encode_frame_into(find_gaps(0, values), edit out)
}

// Returns the gaps of values that are to follow `start`.
fn find_gaps(start: u32, values: [u32]) -> List<u32> fails OutOfOrder {
  claim succeeds == rises_from(start, values)
  claim if succeeds { result == gaps_of(start, values) }
  claim if fails fault { first_falls_at(fault.position, start, values) }

  var found = List.filled(values.size, u32(0)), previous = start
  for position, value in values {
    if value < previous { fail OutOfOrder { position } }
    found[position] = value - previous
    previous = value
  }

  found
}

// Turns gaps into the values that follow `start`, and returns the last.
fn add_up(start: u32, edit numbers: [u32]) -> u32 {
  proved require fit(start, numbers)
  claim numbers == totals_of(start, old numbers)
  claim result == start + (old numbers).sum()

  var total = start
  for edit number in numbers {
    total += number
    number = total
  }

  total
}

// A sorted list that borrows its gaps. They're known to fit, so reading it can't fail.
pub type View {
  pub readonly size: Size,
  gaps: groupvarint.View,
  // What the first gap is added to. It's zero, except in a slice.
  base: u32,
  // The base with every gap added.
  total: u32,
} where size == gaps.size
  claim @total == @base + @gaps.items().sum()

// The list's values, for claims.
pub spec fn View.items(self) -> List<u32> { totals_of(@base, @gaps.items()) }

// Takes a plain list as the gaps of a sorted one. This adds them all up.
pub fn View.open(gaps: groupvarint.View) -> View fails Overflow {
  claim never allocates
  claim succeeds == fit(0, gaps.items())
  claim if succeeds {
    result.items().is_sorted() and gaps_of(0, result.items()) == gaps.items()
  }

  claim if fails fault { first_overflows_at(fault.position, gaps.items()) }

  var cursor = gaps.cursor(), total: u32 = 0
  while cursor.next() is some(gap) {
    total = total.checked_add(gap) else fail Overflow { position: cursor.position - 1 }
  }

  View { size: gaps.size, gaps, base: 0, total }
}

pub fn View.values(self) -> List<u32> {
  claim result.size == @size
  claim result == @items()

  var values = @gaps.values()
  _ = add_up(@base, edit values)
  values
}

// This and `last` take the same time however long the list is.
pub fn View.first(self) -> u32? {
  claim never allocates
  claim result == @items().first()

  @base + try @gaps.get(0)
}

pub fn View.last(self) -> u32? {
  claim never allocates
  claim result == @items().last()

  if @size == 0 { none } else { @total }
}
