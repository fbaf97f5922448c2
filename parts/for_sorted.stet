// What sorted.stet needs from a plain list of gaps. These are here because they use the private
// fields of a View or a Cursor. Nothing else in the package calls them, and its users can't.

part of groupvarint

// Adds the list that has one more value in front of these, without decoding them. A sorted
// View's `to_bytes` needs it, since the first gap of a slice or a shift isn't the one that's
// stored.
internal fn View.write_after(self, front: u32, edit out: List<u8>) {
  claim out == old out + encoding([front] + @items())

  out.reserve(@room_to_write() + 1 + lengths.needed_for(front))
  leb128.put(edit out, u64(@size + 1))
  @write_streams(front, edit out)
}

// Adds the same list as a frame, for a sorted View's `write_frame`.
internal fn View.write_frame_after(self, front: u32, edit out: List<u8>) {
  claim out == old out + frame_of([front] + @items())

  proof @goes_after(front, out)
  put_frame_size(@size + 1, lengths.needed_for(front) + @data_size, edit out)
  @write_after(front, edit out)
}

// All of its list's values, including those that it has passed, for a sorted Cursor's claims.
internal spec fn Cursor.items(self) -> List<u32> { @view.items() }

// Returns a cursor that's `count` values further back. It reads only their lengths. A sorted
// Cursor reads ahead, so its `next_slice` has to go back for some of the gaps.
internal inline fn Cursor.back_by(self, count: Size) -> Cursor {
  require count <= @position
  claim result.ahead() == @items()[@position - count..]

  position = @position - count
  offset = @offset - @view.total(position, @position)
  Cursor { view: @view, position, offset, ready_end: position }
}

// Returns how many values to read so as to take up to a block, and stop at a whole control byte.
// A sorted Cursor refills its block by this many.
internal inline fn Cursor.rest_of_block(self) -> blocks.Count {
  claim result <= @remaining() and (result == 0) == (@remaining() == 0)

  min(@remaining(), blocks.value_count - (@position + @view.first) % 4)
}

// Passes up to `count` values whose sum is at most `limit`, and returns that sum. It only takes
// whole blocks that are quick to add up, so it may stop early, or not move at all. It's how a
// sorted list is opened, and how its Cursor skips or seeks far.
internal fn Cursor.add_up_blocks(edit self, count: Size, limit: u32) -> u32 {
  require count <= @remaining()
  claim old @position <= @position <= old @position + count
  claim @ahead() == (old self).ahead()[@position - old @position..]
  claim result <= limit and result == (old self).ahead()[..@position - old @position].sum()

  start = @position + @view.first
  if start % 4 != 0 or count < blocks.value_count { return 0 }
  proof @view.range_is_valid(@position, @position + count)
  run = summing.leading_blocks(@view.control[start / 4..], @view.data[@offset..], count, limit)
  proof @view.range_is_valid(@position, @position + run.count)
  proof format.control_dropped(@view.control, start / 4, 0, run.count)
  @advance(run.count, run.size)
  run.sum
}
