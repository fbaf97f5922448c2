import ../plain

test "every slice has the bytes of its values, encoded afresh" {
  values = plain.sample(each(0..4), 45)
  packed = Packed.of(values)
  for start in 0..=values.size {
    for end in start..=values.size {
      slice = try packed.view().slice(start, end)
      expect slice.values() == values[start..end]
      expect slice.to_bytes() == plain.encode(values[start..end])
    }
  }
}

test "a range that isn't in the list has no slice" {
  packed = Packed.of([1, 2, 3])
  (start, end) = each((-1, 2), (2, 1), (0, 4), (4, 4), (Int.min_value(), Int.max_value()))
  expect packed.view().slice(start, end) is none
}

test "a long list is read the same way on both sides of its marks" {
  values = plain.sample(0, each(4095, 4096, 4111))
  bytes = plain.encode(values) + [0xff]
  view = if each(true, false) {
    View.parse(bytes[..bytes.size - 1])
  } else {
    View.parse_prefix(bytes).0
  }

  // The marks are a quarter apart, and the nearest one changes halfway between them.
  positions = List.filled_by(45, i => 512 * (i / 5) + i % 5 - 2)
  for position in positions + [values.size - 1] {
    expect view.get(position) == values.get(position)
  }

  for (start, end) in [(0, 1024), (1023, 1025), (700, 701), (1537, 3585), (3072, values.size)] {
    slice = try view.slice(start, end)
    expect slice.to_bytes() == plain.encode(values[start..end])
    expect slice.get(slice.size - 1) == values[end - 1]
  }
}

test "a view that's written into a message leaves what was there" (
  before: List<u8>,
  seed: Int,
  count: u16,
  start: u8,
) {
  values = plain.sample(seed, Int(start) + count % 400)
  packed = Packed.of(values)
  var message = copy before
  (try packed.view().slice(start, values.size)).write(edit message)
  expect message == before + plain.encode(values[start..])
}
