// Turns the two streams back into values. The caller has already checked that they agree.
import ./groups
import ./lengths { Length }

// Decodes the value that takes `length` bytes at the offset.
pub inline fn decode_one(data: [u8], offset: Size, length: Length) -> u32 {
  require offset + length <= data.size

  if offset + 4 > data.size { return u32(data[offset..offset + length].load_le64_padded()) }
  data.load_le32(offset) & (u32.max_value() >> (32 - 8 * length))
}

// Fills `out` with the values from position `start` on, and returns how many data bytes they took.
// `data` begins at the first of them. It may go on past the last, which lets more of them be
// shuffled.
pub simd fn decode(control: [u8], start: Size, data: [u8], edit out: [u32]) -> Size {
  require start + out.size <= 4 * control.size
  require lengths.total(control, start, start + out.size) <= data.size

  head = min(out.size, start.round_up(4) - start)
  var offset = decode_singly(control, start, data, edit out[..head])

  whole = control[(start + head) / 4..][..(out.size - head) / 4]
  edit rest = out[head..]
  var group: Size = 0
  while group + 4 <= whole.size and offset + 4 * groups.max_size <= data.size {
    for k in 0..4 {
      offset += decode_group(whole[group + k], data, offset, 0, edit rest, group + k)
    }

    group += 4
  }

  while group < whole.size and data.size >= groups.max_size {
    // Near the end of the data, this loads its last 16 bytes and picks from further along them.
    window = min(offset, data.size - groups.max_size)
    offset += decode_group(whole[group], data, window, u8(offset - window), edit rest, group)
    group += 1
  }

  offset + decode_singly(control, start + head + 4 * group, data[offset..], edit rest[4 * group..])
}

// Decodes the group that starts `lead` bytes into the 16 at `window`, and returns its size.
inline fn decode_group(
  control: u8,
  data: [u8],
  window: Size,
  lead: u8,
  edit out: [u32],
  group: Size,
) -> Size {
  require window + groups.max_size <= data.size, lead < groups.max_size, 4 * group + 4 <= out.size

  var packed = [u8(0); groups.max_size], picks = [u8(0); groups.max_size]
  for k in 0..groups.max_size { packed[k] = data[window + k] }

  // A pick is at most 0x80, so this never wraps, and one that asked for a zero still does.
  for k in 0..groups.max_size { picks[k] = groups.spreads[control][k] +% lead }
  spread = groups.shuffle(packed, picks)
  for lane in 0..4 { out[4 * group + lane] = spread.load_le32(4 * lane) }
  groups.sizes[control]
}

inline fn decode_singly(control: [u8], start: Size, data: [u8], edit out: [u32]) -> Size {
  require start + out.size <= 4 * control.size

  var offset: Size = 0
  for i, edit value in out {
    length = lengths.get(control, start + i)
    value = decode_one(data, offset, length)
    offset += length
  }

  offset
}
