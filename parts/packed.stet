// A Packed builds a list, from values or from other lists that are still encoded.

part of groupvarint

// An encoded list that owns its streams.
pub type Packed {
  pub readonly size: Size = 0,
  pub readonly control: List<u8> = [],
  pub readonly data: List<u8> = [],
} where control.size == lengths.control_size(size)
  claim @control == control_of(@items()) and @data == data_of(@items())

// The list's values, for claims.
pub spec fn Packed.items(self) -> List<u32> { values_in(lengths_at(@control, 0, @size), @data) }

// A list has only one encoding, so two are equal exactly when their values are.
pub Packed is Equal

pub fn Packed.new() -> Packed {
  claim result.items() == []

  Packed {}
}

pub fn Packed.of(values: [u32]) -> Packed {
  claim result.items() == values

  var packed = Packed.new()
  packed.extend(values)
  packed
}

pub inline fn Packed.push(edit self, value: u32) {
  claim @size == old @size + 1
  claim @items() == (old self).items() + [value]

  spec before = @items()

  // Taking the record apart lets a caller's loop keep its lists in registers, which halves the
  // time.
  Packed { size, control: old_control, data: old_data } = replace(edit self, Packed {})
  var control = old_control, data = old_data

  // This spares a short list two moves. The first test is one that `lengths.push` makes anyway.
  if size % 4 == 0 and size == 0 { data.reserve(64) }
  length = lengths.needed_for(value)
  lengths.push(edit control, size, length)

  // Writing all four bytes and taking some back is quicker than a branch on the length.
  start = data.size
  data.extend(value.le_bytes())
  data.truncate(start + length)
  proof pushed(before, value, control, data)
  self = Packed { size: size + 1, control, data }
}

// Adds the values at the end. It's several times faster than pushing each one.
pub fn Packed.extend(edit self, values: [u32]) {
  claim @size == old @size + values.size
  claim @items() == (old self).items() + values

  // The vector code starts at a new control byte.
  head = min(values.size, @size.round_up(4) - @size)
  for at, value in values[..head] {
    invariant @items() == (old self).items() + values[..at]

    @push(value)
  }

  rest = values[head..]
  proof extended(@items(), rest)
  writing.append_streams(rest, edit @control, edit @data)
  @size += rest.size
}

// Adds an encoded list at the end, without decoding it.
pub simd fn Packed.append(edit self, view: View) {
  claim @size == old @size + view.size
  claim @items() == (old self).items() + view.items()

  simd512.enable()
  proof appended(self, view)
  lengths.extend(edit @control, @size, view.control, view.first, view.size)
  view.append_data(edit @data)
  @size += view.size
}

// Makes one list of several, without decoding them.
pub fn join(views: [View]) -> Packed {
  claim result.size == views.sum(view => view.size)
  claim result.items() == views.flat_map(view => view.items())

  // Views can share their bytes, so there may be more than a list can hold. Asking for that much
  // room runs out of memory.
  var size: Size = 0, data_size: Size = 0
  for view in views {
    size = min(size + view.size, Size.max_items())
    data_size = min(data_size + view.data_size, Size.max_items())
  }

  var joined = Packed.new()
  joined.control.reserve(lengths.control_size(size) + lengths.slack)
  joined.data.reserve(data_size + data_slack)
  for at, view in views {
    invariant joined.items() == views[..at].flat_map(each => each.items())

    joined.append(view)
  }

  joined
}

pub fn Packed.view(self) -> View {
  claim never allocates
  claim result.items() == @items()

  proof format.streams_read_back(@items())
  View { size: @size, control: @control, first: 0, data: @data, data_size: @data.size }
}
