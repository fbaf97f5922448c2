// Decides whether two streams from outside agree. Everything else in the package relies on this.
import masks
import ./groups
import ./lengths

pub data Sizes { expected: Size, found: Size }

// Why a stream was rejected.
//
// - `bad_count`: the number of values can't be read, or is impossible.
// - `control_size`: there are too many or too few control bytes for that number.
// - `stray_length`: the last control byte has a length for a value past the end.
// - `data_size`: the lengths don't add up to the size of the data.
// - `overlong`: the value at this position takes more bytes than it needs.
pub type Damaged =
  | bad_count
  | control_size(Sizes)
  | stray_length
  | data_size(Sizes)
  | overlong(Size)

Damaged is Shown {
  fn text(self) -> Text {
    match self {
      :bad_count => "the number of values is missing or invalid"
      :control_size(sizes) =>
        "the count calls for {sizes.expected} control bytes, not {sizes.found}"
      :stray_length => "there's a length for a value past the end"
      :data_size(sizes) => "the lengths call for {sizes.expected} data bytes, not {sizes.found}"
      :overlong(position) => "the value at position {position} takes more bytes than it needs"
    }
  }
}

pub fn check(count: Size, control: [u8], data: [u8]) fails Damaged {
  claim if succeeds { control.size == lengths.control_size(count) }

  expected_control = lengths.control_size(count)
  if control.size != expected_control {
    fail :control_size(Sizes { expected: expected_control, found: control.size })
  }

  if count % 4 != 0 and control[count / 4] >> (2 * (count % 4)) != 0 { fail :stray_length }

  expected_data = lengths.total(control, 0, count)
  if data.size != expected_data {
    fail :data_size(Sizes { expected: expected_data, found: data.size })
  }

  // Slices and joins copy bytes as they are, so they'd pass an overlong value on to other lists.
  if find_overlong(count, control, data) is some(position) { fail :overlong(position) }
}

// Finds the first value that has several bytes, with a zero on top.
simd fn find_overlong(count: Size, control: [u8], data: [u8]) -> Size? {
  require count <= 4 * control.size

  // This passes over good groups, four at a time. The loop below finds the exact position.
  whole = control[..count / 4]
  var group: Size = 0, offset: Size = 0
  while group + 4 <= whole.size and offset + 4 * groups.max_size <= data.size {
    var zero_tops = [u8(0); groups.max_size], end = offset
    for code in whole[group..group + 4] {
      for k in 0..groups.max_size {
        zero_tops[k] |= if data[end + k] == 0 { groups.top_bytes[code][k] } else { 0 }
      }

      end += groups.sizes[code]
    }

    if masks.bitmask_x16(k => zero_tops[k] >= 0x80) != 0 { break }
    (group, offset) = (group + 4, end)
  }

  for position in 4 * group..count {
    length = lengths.get(control, position)
    offset += length
    if (length > 1) & (data[offset - 1] == 0) { return position }
  }

  none
}
