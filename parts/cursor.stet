// A Cursor moves forward through a View, by decoding values or by adding up their lengths.

part of groupvarint

// Moves forward through a list. To come back to a place, keep a copy of the cursor.
pub type Cursor {
  view: View,
  // How many values are behind the cursor.
  pub readonly position: Size,
  // How many data bytes those take.
  offset: Size,
  // Up to this position, `next` has the codes in hand.
  ready_end: Size = 0,
  // Those codes, starting with the next value's.
  codes: u64 = 0,
} where position <= ready_end <= view.size
  claim @offset == @view.size_before(@position)
  claim @ready_end - @position <= blocks.codes_per_load
  claim every lane in 0..@ready_end - @position {
    blocks.length_from(@codes, lane)
      == format.length_at(@view.control, @view.first + @position + lane)
  }

// The values that a cursor has yet to pass, for claims.
pub spec fn Cursor.ahead(self) -> List<u32> { @view.items()[@position..] }

pub fn View.cursor(self) -> Cursor {
  claim never allocates
  claim result.position == 0 and result.remaining() == @size
  claim result.ahead() == @items()

  Cursor { view: self, position: 0, offset: 0 }
}

pub fn Cursor.remaining(self) -> Size {
  claim result == @ahead().size

  @view.size - @position
}

pub Cursor is Iterator {
  inline fn next(edit self) -> u32? {
    claim never allocates
    claim (result is none) == ((old self).remaining() == 0)
    claim @position == old @position + min(1, (old self).remaining())
    claim @remaining() == max(0, (old self).remaining() - 1)
    claim result == (old self).ahead().first()
    claim @ahead() == (old self).ahead()[min(1, (old self).remaining())..]

    // With the usual case first, a caller's loop jumps only once for each value.
    if @position < @ready_end { return @next_ready() }
    if @remaining() == 0 { return none }
    @codes = blocks.codes_from(@view.control, @position + @view.first)
    @ready_end = @position + min(@remaining(), blocks.codes_per_load)
    @next_ready()
  }
}

// Its guards need the cursor's claims. If it were inline, an importer would have to prove them
// again in each loop that calls `next`, and might fail to.
fn Cursor.next_ready(edit self) -> u32 {
  require @position < @ready_end
  claim @position == old @position + 1 and @view.size == old @view.size
  claim result == @view.items()[old @position] and identical(@view, old @view)

  proof @view.has_item(@position)
  (value, length) = reading.decode_one(u8.wrap(@codes), @view.data, @offset)
  @codes >>= 2
  @position += 1
  @offset += length
  value
}

// Has the same effect as calling next that many times, but reads only the lengths. Returns how many
// values it passed, which is fewer only if the list ended.
pub inline fn Cursor.skip(edit self, count: Size) -> ignorable Size {
  claim never uses reading.decode
  claim never uses reading.decode_one
  claim never allocates
  claim result == min(count, (old self).remaining())
  claim @position == old @position + result and @remaining() == (old self).remaining() - result
  claim @ahead() == (old self).ahead()[result..]

  skipped = min(count, @remaining())
  @advance(skipped, @view.total(@position, @position + skipped))
  @view.data.prefetch(@offset + blocks.prefetch_distance)
  skipped
}

// Skips, and returns the values that it passed, still encoded.
pub fn Cursor.next_slice(edit self, count: Size) -> View {
  claim never uses reading.decode
  claim never uses reading.decode_one
  claim never allocates
  claim result.size == min(count, (old self).remaining())
  claim @position == old @position + result.size
  claim @remaining() == (old self).remaining() - result.size
  claim result.items() + @ahead() == (old self).ahead()

  (start, offset) = (@position, @offset)
  skipped = @skip(count)
  @view.slice_at(start, skipped, offset, @offset - offset)
}

// Decodes the next values into the start of a buffer, which is several times faster than calling
// next. Returns how many there were, which is less than the buffer's size only if the list ended.
pub fn Cursor.read(edit self, edit out: [u32]) -> Size {
  claim never allocates
  claim result == min(out.size, (old self).remaining())
  claim @position == old @position + result and @remaining() == (old self).remaining() - result
  claim out == (old self).ahead()[..result] + (old out)[result..]
  claim @ahead() == (old self).ahead()[result..]

  count = min(out.size, @remaining())
  proof @view.range_is_valid(@position, @position + count)
  start = @position + @view.first
  @advance(count, reading.decode(@view.control, start, @view.data[@offset..], edit out[..count]))
  count
}

// Moves past `count` values, which take `size` bytes.
inline fn Cursor.advance(edit self, count: Size, size: Size) {
  require @position + count <= @view.size
  proved require @offset + size == @view.size_before(@position + count)

  @position += count
  @offset += size
  @ready_end = @position
}
