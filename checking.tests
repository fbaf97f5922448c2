import ./plain

test "each kind of damage is named" {
  expect check(0, [], []) succeeds
  expect check(2, [0b01_00], [7, 0, 1]) succeeds
  expect check(5, [0], [1, 2, 3, 4, 5]) fails :control_size(Sizes { expected: 2, found: 1 })
  expect check(0, [0], []) fails :control_size(Sizes { expected: 0, found: 1 })
  expect check(2, [0b01_01_00], [7, 0, 1]) fails :stray_length
  expect check(2, [0b01_00], [7, 0]) fails :data_size(Sizes { expected: 3, found: 2 })
  expect check(2, [0b01_00], [7, 0, 1, 9]) fails :data_size(Sizes { expected: 3, found: 4 })
  expect check(2, [0b01_00], [7, 1, 0]) fails :overlong(1)
}

test "a zero on top is found in any lane of any group, and a zero elsewhere is fine" {
  values = plain.every_group() + List.filled(64, u32(0))
  control = plain.control(values)
  var data = plain.data(values), offset = 0
  for position, value in values {
    bytes = plain.bytes_of(value)
    for place, byte in bytes {
      data[offset] = 0
      if place > 0 and place == bytes.size - 1 {
        expect find_overlong(values.size, control, data) == position
        data[offset] = byte
      }

      offset += 1
    }
  }

  expect check(values.size, control, data) succeeds
}

type Harm =
  | set_control(u8, u8)
  | set_data(u16, u8)
  | swap_control(u8)
  | drop_data
  | add_data(u8)
  | recount(i8)

test "streams pass exactly when they encode some list" (seed: Int, size: u8, harms: List<Harm>) {
  values = plain.sample(seed, size)
  var count: Size = values.size, control = plain.control(values), data = plain.data(values)
  for harm in harms {
    match harm {
      :set_control(at, byte) => if at < control.size { control[at] = byte }
      :set_data(at, byte) => if at < data.size { data[at] = byte }
      // This keeps the total, so that only the check of the data can notice.
      :swap_control(at) => if at < control.size { control.swap(0, at) }
      :drop_data => _ = data.pop()
      :add_data(byte) => data.push(byte)
      :recount(change) => count = max(count + change, 0)
    }

    if plain.decode(count, control, data) is none {
      expect check(count, control, data) fails _
    } else {
      expect check(count, control, data) succeeds
    }
  }
}
