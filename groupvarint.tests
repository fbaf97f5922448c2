import ./plain

fn expect_holds(packed: Packed, values: [u32]) {
  expect packed.size == values.size
  expect packed.control == plain.control(values)
  expect packed.data == plain.data(values)
  expect packed.view().values() == values
}

test "the two streams, worked by hand" {
  packed = Packed.of([0, 0x0201, 0x05_0403, 0x0908_0706, 0x100])
  expect packed.control == [0b11_10_01_00, 0b01]
  expect packed.data == [0, 1, 2, 3, 4, 5, 6, 7, 8, 9, 0, 1]
  expect_holds(Packed.new(), [])
}

test "streams that were stored apart read back" (seed: Int, count: u8) {
  values = plain.sample(seed, count)
  expect View.from_streams(count, plain.control(values), plain.data(values)).values() == values
}

test "streams that disagree give no view" {
  expect View.from_streams(2, [0b01_00], [7, 0]) fails :data_size(_)
  expect View.from_streams(each(-1, Int.min_value(), Int.max_value()), [], []) fails :bad_count
  expect View.from_streams(1 << 56, [], []) fails :control_size(_)
}

type Edit = push(u32) | extend(Int, u8)

test "a list has the same bytes however it was built" (edits: List<Edit>) {
  var packed = Packed.new(), model = List<u32>()
  for step in edits {
    match step {
      :push(value) => {
        packed.push(value)
        model.push(value)
      }
      :extend(seed, count) => {
        packed.extend(plain.sample(seed, count))
        model.extend(plain.sample(seed, count))
      }
    }
  }

  expect_holds(packed, model)
  expect packed == Packed.of(model)
}
