// Stores each u32 in the fewest whole bytes that hold it, from one to four.
//
// A list is two streams, laid out as in Stream VByte:
//
//   control   two bits for each value, which are its length less one. A byte holds four of these,
//             starting from its lowest bits. What's left of the last byte is zero
//   data      each value's bytes, lowest first
//
// A Packed owns a list and can grow. A View reads one without copying it.

pub module

import ./checking
import ./lengths
import ./reading
import ./writing

pub type Damaged = checking.Damaged
pub type Sizes = checking.Sizes

// An encoded list that owns its streams.
pub type Packed {
  pub readonly size: Size = 0,
  pub readonly control: List<u8> = [],
  pub readonly data: List<u8> = [],
} where control.size == lengths.control_size(size)

// A list has only one encoding, so two are equal exactly when their values are.
pub Packed is Equal

pub fn Packed.new() -> Packed { Packed {} }

pub fn Packed.of(values: [u32]) -> Packed {
  var packed = Packed.new()
  packed.extend(values)
  packed
}

pub fn Packed.push(edit self, value: u32) {
  claim @size == old @size + 1

  length = lengths.needed_for(value)
  if @size % 4 == 0 { @control.push(0) }
  @control[@size / 4] |= u8(length - 1) << (2 * (@size % 4))

  // Writing all four bytes and taking some back is quicker than a branch on the length.
  @data.put_le32(value)
  @data.truncate(@data.size - 4 + length)
  @size += 1
}

// Adds the values at the end. It's several times faster than pushing each one.
pub fn Packed.extend(edit self, values: [u32]) {
  claim @size == old @size + values.size

  // The vector code starts at a new control byte.
  head = min(values.size, @size.round_up(4) - @size)
  for value in values[..head] { @push(value) }

  rest = values[head..]
  control_start = @control.size
  @control.grow_by(lengths.control_size(rest.size), 0)
  writing.write_control(rest, edit @control[control_start..])

  data_start = @data.size
  @data.grow_by(lengths.total(@control[control_start..], 0, rest.size), 0)
  writing.write_data(rest, @control[control_start..], edit @data[data_start..])
  @size += rest.size
}

pub fn Packed.view(self) -> View {
  View { size: @size, control: @control, first: 0, data: @data }
}

// An encoded list that borrows its streams. They're known to agree, so reading it can't fail.
pub type View {
  pub readonly size: Size,
  control: [u8],
  // The position in `control` of the first value's code.
  first: Size,
  // Exactly the bytes of these values.
  data: [u8],
} where first + size <= 4 * control.size

// Checks all of two streams that are kept apart, and that should hold `count` values.
pub fn View.from_streams(count: Int, control: [u8], data: [u8]) -> View fails Damaged {
  claim if succeeds { result.size == count }

  size = Size.of(count) else fail :bad_count
  checking.check(size, control, data)
  View { size, control, first: 0, data }
}

pub fn View.values(self) -> List<u32> {
  claim result.size == @size

  var values = List.filled(@size, u32(0))
  @decode_into(edit values)
  values
}

// Decodes all of the values into a buffer of the same size.
pub fn View.decode_into(self, edit out: [u32]) {
  require out.size == @size

  _ = reading.decode(@control, @first, @data, edit out)
}
