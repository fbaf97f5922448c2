import sim
import ../plain

fn expect_holds(packed: Packed, values: [u32]) {
  expect packed.size == values.size
  expect packed.control == plain.control(values)
  expect packed.data == plain.data(values)
  expect packed.view().values() == values
}

test "the two streams, worked by hand" {
  packed = Packed.of([0, 0x0201, 0x05_0403, 0x0908_0706, 0x100])
  expect packed.control == [0b11_10_01_00, 0b01]
  expect packed.data == [0, 1, 2, 3, 4, 5, 6, 7, 8, 9, 0, 1]
  expect_holds(Packed.new(), [])
}

type Edit = push(u32) | extend(Int, u8) | append_own_slice(u8, u8)

test "a list has the same bytes however it was built" (edits: List<Edit>) {
  var packed = Packed.new(), model = List<u32>()
  for step in edits {
    match step {
      :push(value) => {
        packed.push(value)
        model.push(value)
      }
      :extend(seed, count) => {
        packed.extend(plain.sample(seed, count))
        model.extend(plain.sample(seed, count))
      }
      :append_own_slice(from, count) => {
        start = min(Int(from), model.size)
        end = min(start + count, model.size)
        source = copy packed
        packed.append(try source.view().slice(start, end))
        model.append(copy model[start..end])
      }
    }
  }

  expect_holds(packed, model)
  expect packed == Packed.of(model)
}

test "a batch of small values makes room for 1.5 data bytes each, and 128 more" {
  count = each(0, 1, 32, 33, 128, 129, 1000, 20_000)
  values = List.filled(count, u32(1))

  // `reserve` rounds up to 16 bytes.
  data_room = (3 * count / 2 + 128).round_up(16)
  expect sim.bytes_allocated(() => _ = Packed.of(values)) == count.ceil_div(4) + data_room
}

test "lists join at every alignment of both" {
  values = plain.sample(0, 300)
  packed = Packed.of(values)
  size = each(0..=4)
  start = each(0..=4)
  for count in [0, 1, 2, 3, 4, 5, 6, 7, 8, 9, 28, 29, 30, 53, 54, 57, 58, 256, 257, 290] {
    joined = join([try packed.view().slice(0, size), try packed.view().slice(start, start + count)])
    expect_holds(joined, values[..size].list() + values[start..start + count].list())
  }
}

test "a list that's taken in slices joins back up" (seed: Int, count: u8, sizes: List<u8>) {
  packed = Packed.of(plain.sample(seed, count))
  var cursor = packed.view().cursor(), slices = List<View>()
  for size in sizes { slices.push(cursor.next_slice(size % 16)) }
  slices.push(cursor.next_slice(cursor.remaining()))
  expect join(slices) == packed
  expect join([]) == Packed.new()
}
