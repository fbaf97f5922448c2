// A View reads a list that has been checked, slices it, and writes it out again. parsing.stet and
// frames.stet make one from bytes.

part of groupvarint

type InByte = u8 where it < 4

// An encoded list that borrows its streams. They're known to agree, so reading it can't fail.
//
// Both streams may run on past the list. Those bytes never affect a result, but they let the end of
// the list be read with whole loads.
pub type View {
  pub readonly size: Size,
  control: [u8],
  // The position in `control` of the first value's code.
  first: InByte,
  // It starts at the first value.
  data: [u8],
  // How many of those bytes are the list's.
  data_size: Size,
  marks: Marks = marks.unknown,
} where size + first <= 4 * control.size and data_size <= data.size
  claim agree(@lengths(), @data) and @data_size == @lengths().sum()
  claim marks.are_right(@marks, @lengths())

// The list's values, for claims.
pub spec fn View.items(self) -> List<u32> { values_in(@lengths(), @data) }

spec fn View.lengths(self) -> List<Length> { lengths_at(@control, @first, @first + @size) }

// How many data bytes come before a position.
spec fn View.size_before(self, position: Int) -> Int {
  size_at(@control, @first, @first + position)
}

pub inline fn View.values(self) -> List<u32> {
  claim result.size == @size
  claim result == @items()

  // Making room for a whole block takes no branch on a short list's size.
  var values = List<u32>()
  if @size <= blocks.value_count {
    values.grow_by(blocks.value_count, 0)
    values.truncate(@size)
  } else {
    values = List.filled(@size, u32(0))
  }

  @decode_into(edit values)
  values
}

// Decodes all of the values into a buffer of the same size.
pub fn View.decode_into(self, edit out: [u32]) {
  require out.size == @size
  claim never allocates
  claim out == @items()

  _ = reading.decode(@control, @first, @data, edit out)
}

// Returns the value at a position. This adds up lengths to find it, so use a cursor to visit
// several that are near each other.
pub fn View.get(self, position: Int) -> u32? {
  claim never uses reading.decode
  claim reading.decode_one.calls.size <= 1
  claim never allocates
  claim (result is not none) == (0 <= position < @size)
  claim result == @items().get(position)

  if not 0 <= position < @size { return none }
  proof @has_item(position)
  control = blocks.control_byte(blocks.codes_from(@control, position + @first), 0)
  reading.decode_one(control, @data, @offset_of(position)).0
}

// Returns the values at start..end, or none if that range isn't in the list. It copies nothing, and
// reads only lengths.
pub inline fn View.slice(self, start: Int, end: Int) -> View? {
  claim never uses reading.decode
  claim never uses reading.decode_one
  claim never allocates
  claim (result is not none) == (0 <= start <= end <= @size)
  claim if result is some(slice) { slice.size == end - start }
  claim if result is some(slice) { slice.items() == @items()[start..end] }

  if not 0 <= start <= end <= @size { return none }
  proof @range_is_valid(start, end)
  offset = @offset_of(start)
  var known = @place_near(end)
  if end - start < (known.position - end).abs() { known = Place { position: start, offset } }
  @slice_at(start, end - start, offset, @offset_from(known, end) - offset)
}

// Makes the slice of `count` values from position `start`, given where their data is.
inline fn View.slice_at(self, start: Size, count: Size, offset: Size, data_size: Size) -> View {
  require start + count <= @size
  proved require offset == @size_before(start), offset + data_size == @size_before(start + count)
  claim result.size == count
  claim result.items() == @items()[start..start + count]

  first = start + @first
  proof @range_is_valid(start, start + count)
  proof format.control_dropped(@control, first / 4, first % 4, first % 4 + count)
  View {
    size: count,
    control: @control[first / 4..],
    first: u8(first % 4),
    data: @data[offset..],
    data_size,
  }
}

inline fn View.offset_of(self, position: Size) -> Size {
  require position <= @size
  claim result == @size_before(position)

  @offset_from(@place_near(position), position)
}

inline fn View.place_near(self, position: Size) -> Place {
  require position <= @size
  claim result.position <= @size
  claim result.offset == @size_before(result.position)

  prove every end in 0..=@size {
    @lengths()[..end] == lengths_at(@control, @first, @first + end)
  }

  marks.nearest(@marks, Place { position: @size, offset: @data_size }, position)
}

inline fn View.offset_from(self, known: Place, position: Size) -> Size {
  require known.position <= @size, position <= @size
  proved require known.offset == @size_before(known.position)
  claim result == @size_before(position)

  between = @total(min(known.position, position), max(known.position, position))
  if known.position <= position { known.offset + between } else { known.offset - between }
}

// Returns how many data bytes the values at start..end take.
inline fn View.total(self, start: Size, end: Size) -> Size {
  require start <= end <= @size
  claim @size_before(start) + result == @size_before(end)

  lengths.total(@control, start + @first, end + @first)
}

// Returns what `encode` would for these values, without decoding them.
pub fn View.to_bytes(self) -> List<u8> {
  claim result == encoding(@items())

  var bytes = List<u8>()
  bytes.reserve(@room_to_write())
  @write(edit bytes)
  bytes.shrink_to_fit()
  bytes
}

// Adds the same bytes to the end of a message.
pub simd fn View.write(self, edit out: List<u8>) {
  claim out == old out + encoding(@items())

  simd512.enable()
  if @size < 128 {
    out.push(u8(@size))
  } else {
    out.reserve(@room_to_write())
    leb128.put(edit out, u64(@size))
  }

  @write_streams(none, edit out)
}

// Adds the control stream and then the data. If there's a `front`, as when a sorted list is
// written, that value goes before the view's own.
inline fn View.write_streams(self, front: u32?, edit out: List<u8>) {
  spec all = if front is some(value) { [value] + @items() } else { @items() }

  claim out == old out + control_of(all) + data_of(all)

  proof format.agreed_are_written(@lengths(), @data)
  proof format.control_after_bytes(out, @lengths())
  proof if front is some(value) { @goes_after(value, out) }

  // The bytes that are there already stand in for whole control bytes.
  var code_count = 4 * out.size
  if front is some(value) {
    out.push(u8(lengths.needed_for(value) - 1))
    code_count += 1
  }

  lengths.extend(edit out, code_count, @control, @first, @size)
  if front is some(value) { out.extend(value.le_bytes()[..lengths.needed_for(value)]) }
  @append_data(edit out)
}

inline fn View.room_to_write(self) -> Int {
  leb128.max_size + lengths.control_size(@size) + @data_size + data_slack
}

// How far past its end a list grows for a moment, while a view's data is added to it.
const data_slack = 64

inline fn View.append_data(self, edit out: List<u8>) {
  claim out == old out + @data[..@data_size]

  if @data_size > data_slack { return out.extend(@data[..@data_size]) }

  // Copying a fixed amount takes no call, and no branch on the size.
  start = out.size
  out.extend(Lanes<data_slack>.load_partial(@data, 0, @data_size))
  out.truncate(start + @data_size)
}
