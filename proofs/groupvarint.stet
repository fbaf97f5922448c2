part of groupvarint

proof fn pushed(before: [u32], value: u32, control: [u8], data: [u8]) {
  require control.size == (before.size + 4) / 4
  require every i in 0..4 * control.size {
    format.length_at(control, i)
      == if i == before.size {
        format.length_of(value)
      } else {
        format.length_at(control_of(before), i)
      }
  }

  require data == data_of(before) + format.bytes_of(value)

  spec all = before + [value]
  claim control == control_of(all) and data == data_of(all)
  claim values_in(lengths_at(control, 0, all.size), data) == all

  format.control_spells(lengths_of(before))
  format.only_control_spells(control, lengths_of(all))
  format.streams_read_back(all)
}

proof fn extended(before: [u32], more: [u32]) {
  require before.size % 4 == 0 or more.size == 0

  spec all = before + more
  claim control_of(all) == control_of(before) + control_of(more)
  claim data_of(all) == data_of(before) + data_of(more)
  claim values_in(lengths_at(control_of(all), 0, all.size), data_of(all)) == all

  if more.size > 0 { format.streams_join(before, more) }
  format.streams_read_back(all)
}

proof fn appended(packed: Packed, view: View) {
  spec all = packed.items() + view.items()
  claim format.ends_at(packed.control, packed.size)
  claim control_of(all)
    == format.control_for(lengths_at(packed.control, 0, packed.size) + view.lengths())
  claim data_of(all) == packed.data + view.data[..view.data_size]
  claim values_in(lengths_at(control_of(all), 0, all.size), data_of(all)) == all

  format.control_spells(lengths_of(packed.items()))
  format.agreed_are_written(view.lengths(), view.data)
  format.lengths_join(packed.items(), view.items())
  format.data_joins(packed.items(), view.items())
  format.streams_read_back(all)
}

// Any range of a view is a valid list too.
proof fn View.range_is_valid(self, start: Int, end: Int) {
  require 0 <= start <= end <= @size

  spec lengths = lengths_at(@control, @first + start, @first + end)
  spec offset = @size_before(start)
  claim offset + lengths.sum() == @size_before(end) and @size_before(end) <= @data_size
  claim agree(lengths, @data[offset..])
  claim values_in(lengths, @data[offset..]) == @items()[start..end]

  before = lengths_at(@control, @first, @first + start)
  through = lengths_at(@control, @first, @first + end)
  after = lengths_at(@control, @first + end, @first + @size)
  format.lengths_split(@control, @first, @first + start, @first + end)
  format.lengths_split(@control, @first, @first + end, @first + @size)
  format.agree_splits(through, after, @data)
  format.agree_splits(before, lengths, @data)
  format.values_join(before, lengths, @data)
}

proof fn View.has_item(self, position: Int) {
  require 0 <= position < @size

  spec length = format.length_at(@control, @first + position)
  claim @size_before(position) + length == @size_before(position + 1)
  claim @size_before(position + 1) <= @data_size
  claim @items()[position] == format.value_at(@data, @size_before(position), length)

  @range_is_valid(position, position + 1)
}

// The streams of a view's values with one more in front, when they're written after some bytes.
proof fn View.goes_after(self, front: u32, bytes: [u8]) {
  spec all = [front] + @items()
  spec started = bytes + [u8(format.length_of(front) - 1)]
  claim format.ends_at(started, 4 * bytes.size + 1)
  claim format.control_for(lengths_at(started, 0, 4 * bytes.size + 1) + @lengths())
    == bytes + control_of(all)
  claim data_of(all) == format.bytes_of(front) + @data[..@data_size]

  format.agreed_are_written(@lengths(), @data)
  format.data_joins([front], @items())
  format.control_after_bytes(bytes, lengths_of(all))
  prove lengths_at(started, 0, 4 * bytes.size + 1)
    == lengths_at(bytes, 0, 4 * bytes.size) + [format.length_of(front)]
}
