part of format

pub proof fn lengths_split(control: [u8], start: Int, middle: Int, end: Int) {
  require start <= middle <= end
  claim lengths_at(control, start, end)
    == lengths_at(control, start, middle) + lengths_at(control, middle, end)
  claim size_at(control, start, end)
    == size_at(control, start, middle) + size_at(control, middle, end)
}

// What a control byte's four codes add up to.
pub spec fn code_sum(byte: u8) -> Int {
  opaque

  claim 0 <= result <= 12

  length_in(byte, 0) + length_in(byte, 1) + length_in(byte, 2) + length_in(byte, 3) - 4
}

pub proof fn size_of_group(control: [u8], byte: Int) {
  require 0 <= byte < control.size
  claim size_at(control, 4 * byte, 4 * byte + 4) == 4 + code_sum(control[byte])
}

pub proof fn size_of_groups(control: [u8], start: Int, end: Int) {
  require 0 <= start <= end <= control.size
  decreases end - start
  claim size_at(control, 4 * start, 4 * end)
    == 4 * (end - start) + control[start..end].sum(byte => code_sum(byte))

  if start < end {
    size_of_groups(control, start, end - 1)
    size_of_group(control, end - 1)
  }
}

// Where a value's data starts in its group. Lane 4 is the group's end.
pub spec fn start_in(byte: u8, lane: Int) -> Int {
  (if lane > 0 { length_in(byte, 0) } else { 0 })
    + (if lane > 1 { length_in(byte, 1) } else { 0 })
    + (if lane > 2 { length_in(byte, 2) } else { 0 })
    + (if lane > 3 { length_in(byte, 3) } else { 0 })
}

pub proof fn data_joins(front: [u32], back: [u32]) {
  claim data_of(front + back) == data_of(front) + data_of(back)
}

pub proof fn data_splits(values: [u32], start: Int, middle: Int, end: Int) {
  require 0 <= start <= middle <= end <= values.size
  claim data_of(values[start..end]) == data_of(values[start..middle]) + data_of(values[middle..end])
}

pub proof fn data_of_one(value: u32) { claim data_of([value]) == bytes_of(value) }

pub proof fn data_of_four(values: [u32]) {
  require values.size == 4
  claim data_of(values)
    == bytes_of(values[0]) + bytes_of(values[1]) + bytes_of(values[2]) + bytes_of(values[3])
}

pub proof fn size_of_data(values: [u32]) { claim data_of(values).size == lengths_of(values).sum() }

// A control stream has these lengths, and then only zeros.
pub spec fn spells(control: [u8], lengths: [Length]) -> Bool {
  control.size == (lengths.size + 3) / 4
    and every i in 0..4 * control.size { length_at(control, i) == (lengths.get(i) else 1) }
}

pub proof fn control_spells(lengths: [Length]) { claim spells(control_for(lengths), lengths) }

pub proof fn only_control_spells(control: [u8], lengths: [Length]) {
  require spells(control, lengths)
  claim control == control_for(lengths)
}

pub proof fn lengths_join(front: [u32], back: [u32]) {
  claim lengths_of(front + back) == lengths_of(front) + lengths_of(back)
}

// Both streams of a list are those of its front and its back, if they meet between control bytes.
pub proof fn streams_join(front: [u32], back: [u32]) {
  require front.size % 4 == 0
  claim control_of(front + back) == control_of(front) + control_of(back)
  claim data_of(front + back) == data_of(front) + data_of(back)
}

// Reading undoes writing, whatever follows the data.
pub proof fn values_read_back(values: [u32], data: [u8]) {
  require data.starts_with(data_of(values))
  decreases values.size
  claim values_in(lengths_of(values), data) == values

  if values.last() is some(last) {
    before = values[..values.size - 1]
    values_read_back(before, data)
    size_of_data(before)
  }
}

pub proof fn streams_read_back(values: [u32]) {
  claim lengths_at(control_of(values), 0, values.size) == lengths_of(values)
  claim values_in(lengths_of(values), data_of(values)) == values

  control_spells(lengths_of(values))
  values_read_back(values, data_of(values))
}

pub proof fn each_value(lengths: [Length], data: [u8]) {
  claim every i in 0..lengths.size {
    values_in(lengths, data)[i] == value_at(data, lengths[..i].sum(), lengths[i])
  }
}

pub proof fn values_join(front: [Length], back: [Length], data: [u8]) {
  require front.sum() <= data.size
  decreases back.size
  claim values_in(front + back, data)
    == values_in(front, data) + values_in(back, data[front.sum()..])

  if back.size > 0 { values_join(front, back[..back.size - 1], data) }
}

pub proof fn values_split(control: [u8], start: Int, middle: Int, end: Int, data: [u8]) {
  require start <= middle <= end, size_at(control, start, end) <= data.size

  spec offset = size_at(control, start, middle)
  claim size_at(control, start, end) == offset + size_at(control, middle, end)
  claim values_at(control, start, end, data)
    == values_at(control, start, middle, data) + values_at(control, middle, end, data[offset..])

  values_join(lengths_at(control, start, middle), lengths_at(control, middle, end), data)
}

// What follows the values' data doesn't affect them.
pub proof fn same_data(lengths: [Length], data: [u8], other: [u8]) {
  require lengths.sum() <= min(data.size, other.size)
  require every k in 0..lengths.sum() { data[k] == other[k] }
  decreases lengths.size
  claim values_in(lengths, data) == values_in(lengths, other)

  if lengths.size > 0 { same_data(lengths[..lengths.size - 1], data, other) }
}

pub proof fn control_dropped(control: [u8], bytes: Int, start: Int, end: Int) {
  require 0 <= bytes <= control.size, 0 <= start <= end
  claim lengths_at(control[bytes..], start, end)
    == lengths_at(control, 4 * bytes + start, 4 * bytes + end)
}

// One value of streams that start together.
pub spec fn nth_value(control: [u8], data: [u8], position: Int) -> u32 {
  value_at(data, size_at(control, 0, position), length_at(control, position))
}

pub proof fn each_nth_value(control: [u8], count: Int, data: [u8]) {
  claim every i in 0..count {
    values_at(control, 0, count, data)[i] == nth_value(control, data, i)
  }

  each_value(lengths_at(control, 0, count), data)
}

pub proof fn starts_in_group(control: [u8], group: Int) {
  require 0 <= group < control.size
  claim every lane in 0..5 {
    size_at(control, 0, 4 * group + lane)
      == size_at(control, 0, 4 * group) + start_in(control[group], lane)
  }
}

pub proof fn agree_splits(front: [Length], back: [Length], data: [u8]) {
  claim agree(front + back, data) == (agree(front, data) and agree(back, data[front.sum()..]))

  if front.sum() <= data.size {
    values_join(front, back, data)
    first = values_in(front, data)
    second = values_in(back, data[front.sum()..])
    lengths_join(first, second)
  }
}

// Values from a whole control byte on can be checked apart from those before them.
pub proof fn agree_up_to(control: [u8], done: Int, count: Int, data: [u8]) {
  require 0 <= done <= 4 * control.size, done % 4 == 0, 0 <= count

  spec offset = size_at(control, 0, done)
  spec next = lengths_at(control[done / 4..], 0, count)
  claim size_at(control, 0, done + count) == offset + next.sum()
  claim agree(lengths_at(control, 0, done + count), data)
    == (agree(lengths_at(control, 0, done), data) and agree(next, data[offset..]))

  control_dropped(control, done / 4, 0, count)
  agree_splits(lengths_at(control, 0, done), next, data)
}

pub proof fn start_agrees(control: [u8], done: Int, count: Int, data: [u8]) {
  require 0 <= done <= count
  claim if agree(lengths_at(control, 0, count), data) { agree(lengths_at(control, 0, done), data) }

  agree_splits(lengths_at(control, 0, done), lengths_at(control, done, count), data)
}

pub proof fn agree_by_values(control: [u8], count: Int, data: [u8]) {
  require 0 <= count
  claim agree(lengths_at(control, 0, count), data)
    == (size_at(control, 0, count) <= data.size
      and every i in 0..count { not is_overlong(control, data, i) })

  each_nth_value(control, count, data)
  prove every i in 0..count {
    is_overlong(control, data, i)
      == (lengths_of(values_at(control, 0, count, data))[i] != lengths_at(control, 0, count)[i])
  }
}

pub proof fn overlong_is_zero_on_top(control: [u8], data: [u8], position: Int) {
  require 0 <= position

  spec end = size_at(control, 0, position + 1)
  claim end == size_at(control, 0, position) + length_at(control, position)
  claim is_overlong(control, data, position)
    == (length_at(control, position) > 1 and (data.get(end - 1) else 0) == 0)
}

pub proof fn agree_on_same_data(lengths: [Length], data: [u8], other: [u8]) {
  require lengths.sum() <= min(data.size, other.size)
  require every k in 0..lengths.sum() { data[k] == other[k] }
  claim agree(lengths, data) == agree(lengths, other)

  same_data(lengths, data, other)
}

// Streams that agree are the ones that their values are written as.
pub proof fn agreed_are_written(lengths: [Length], data: [u8]) {
  require agree(lengths, data)
  decreases lengths.size
  claim lengths == lengths_of(values_in(lengths, data))
  claim data[..lengths.sum()] == data_of(values_in(lengths, data))

  if lengths.last() is some(last) {
    before = lengths[..lengths.size - 1]
    agree_splits(before, [last], data)
    agreed_are_written(before, data)
  }
}

// Any bytes can stand in for whole control bytes.
pub proof fn control_after_bytes(bytes: [u8], lengths: [Length]) {
  claim control_for(lengths_at(bytes, 0, 4 * bytes.size) + lengths) == bytes + control_for(lengths)
}
