import ./plain

test "each kind of damage is named" {
  expect check(0, [], []) succeeds
  expect check(2, [0b01_00], [7, 0, 1]) succeeds
  expect check(5, [0], [1, 2, 3, 4, 5]) fails :control_size(Sizes { expected: 2, found: 1 })
  expect check(0, [0], []) fails :control_size(Sizes { expected: 0, found: 1 })
  expect check(2, [0b01_01_00], [7, 0, 1]) fails :stray_length
  expect check(2, [0b01_00], [7, 0]) fails :data_size(Sizes { expected: 3, found: 2 })
  expect check(2, [0b01_00], [7, 0, 1, 9]) fails :data_size(Sizes { expected: 3, found: 4 })
  expect check(2, [0b01_00], [7, 1, 0]) fails :overlong(1)
}

test "a zero on top is found in any lane of any group, and a zero elsewhere is fine" {
  values = plain.every_group() + List.filled(64, u32(0))
  control = plain.control(values)
  var data = plain.data(values), offset = 0
  for position, value in values {
    bytes = plain.bytes_of(value)
    for place, byte in bytes {
      data[offset] = 0
      if place > 0 and place == bytes.size - 1 {
        expect find_overlong(values.size, control, data) == position
        data[offset] = byte
      }

      offset += 1
    }
  }

  expect check(values.size, control, data) succeeds
}

type Harm =
  | set_control(u8, u8)
  | set_data(u16, u8)
  | swap_control(u8)
  | drop_data
  | add_data(u8)
  | recount(i8)

test "streams pass exactly when they encode some list" (seed: Int, size: u8, harms: List<Harm>) {
  values = plain.sample(seed, size)
  var count: Size = values.size, control = plain.control(values), data = plain.data(values)
  for harm in harms {
    match harm {
      :set_control(at, byte) => if at < control.size { control[at] = byte }
      :set_data(at, byte) => if at < data.size { data[at] = byte }
      // This keeps the total, so that only the check of the data can notice.
      :swap_control(at) => if at < control.size { control.swap(0, at) }
      :drop_data => _ = data.pop()
      :add_data(byte) => data.push(byte)
      :recount(change) => count = max(count + change, 0)
    }

    if plain.decode(count, control, data) is none {
      expect check(count, control, data) fails _
    } else {
      expect check(count, control, data) succeeds
    }

    expect fault_of(count, control, data) == plain_fault(count, control, data)
  }
}

fn fault_of(count: Size, control: [u8], data: [u8]) -> Damaged? {
  _ = check(count, control, data) catch damage { return damage }
  none
}

// The order of the faults is the one under README.md's Failures.
fn plain_fault(count: Size, control: [u8], data: [u8]) -> Damaged? {
  expected = count.ceil_div(4)
  if control.size != expected {
    return :control_size(Sizes { expected, found: control.size })
  }

  codes = List.filled_by(4 * control.size, i => Int(control[i / 4]) / 4.pow(i % 4) % 4)
  if codes[count..].any(code => code != 0) { return :stray_length }

  size = count + codes.sum()
  if data.size != size {
    return :data_size(Sizes { expected: size, found: data.size })
  }

  var end = 0
  for position, code in codes[..count] {
    end += code + 1
    if code > 0 and data[end - 1] == 0 { return :overlong(position) }
  }

  none
}

test "a lone zero is noticed anywhere, whatever follows the streams" {
  values = List.filled_by(each(1, 31, 32, 33, 70), i => u32(if i % 3 == 0 { 0x0101 } else { 1 }))
  after = List.filled(each(0, 200), u8(each(0, 0xff)))
  control = plain.control(values)
  data = plain.data(values)
  expect check_prefix(values.size, control + after, data + after).data_size == data.size

  for at in 0..data.size {
    var changed = copy data
    changed[at] = 0
    if plain_fault(values.size, control, changed) is some(:overlong(position)) {
      expect check_prefix(values.size, control + after, changed + after) fails :overlong(position)
    } else {
      expect check_prefix(values.size, control + after, changed + after).data_size == data.size
    }
  }
}

test "a list that's checked in quarters is rejected for a fault in any of them" {
  values = List.filled(4099, u32(0x0101))
  control = plain.control(values)
  var data = plain.data(values)
  expect check(4099, control, data) == [2048, 4096, 6144]
  expect check(4099, control, data + [1]) fails :data_size(Sizes { expected: 8198, found: 8199 })
  for size in [0, 2047, 2048, 6144, 8197] {
    expect check_prefix(4099, control, data[..size]) fails :data_size(Sizes {
      expected: 8198,
      found: size,
    })
  }

  expect check(4099, control[..1024].list() + [0b01_01_01_01], data) fails :stray_length
  for position in [0, 1023, 1024, 2047, 2048, 3071, 3072, 4098] {
    data[2 * position + 1] = 0
    expect check(4099, control, data) fails :overlong(position)
    data[2 * position + 1] = 1
  }
}
