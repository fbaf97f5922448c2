// A long list is checked in quarters, and remembers where their data starts. Finding a position
// then adds up the lengths from the nearest mark, and not from an end of the list.
import ./format { Length }

// Where the data of the second, third and fourth quarters starts. They're zero if that isn't known.
pub type Marks = [u32; 3]

pub const unknown: Marks = [0; 3]

// A position, and how many data bytes come before it.
pub data Place { position: Size, offset: Size }

// A shorter list is quick to add up anyway, and a longer one's marks might not fit.
pub inline fn are_kept_for(count: Size) -> Bool { 4096 <= count <= 1 << 30 }

// How many values each quarter has, which is a whole number of control bytes. The last has the
// rest.
pub inline fn quarter_size(count: Size) -> Size { 4 * (count / 16) }

// The marks are unknown, or else are right for a list with these lengths.
pub spec fn are_right(marks: Marks, lengths: [Length]) -> Bool {
  quarter = 4 * (lengths.size / 16)
  marks[0] == 0
    or (quarter > 0
      and marks[0] == lengths[..quarter].sum()
      and marks[1] == lengths[..2 * quarter].sum()
      and marks[2] == lengths[..3 * quarter].sum())
}

// Returns a known place that's near the position, in a list that ends at `end`.
pub inline fn nearest(marks: Marks, end: Place, position: Size) -> Place {
  require position <= end.position
  proved require marks[0] == 0 or quarter_size(end.position) > 0
  claim result.position <= end.position

  start = Place { position: 0, offset: 0 }
  if marks[0] == 0 {
    return if 2 * position <= end.position { start } else { end }
  }

  quarter = quarter_size(end.position)
  number = (position + quarter / 2) / quarter
  if number == 0 { return start }
  if number > 3 { return end }
  Place { position: number * quarter, offset: marks[number - 1] }
}
