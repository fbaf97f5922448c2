import ./plain

const example: List<u32> = [1000, 1003, 1003, 1300, 70_000]
const example_bytes: List<u8> = [5, 0x41, 2, 0xe8, 3, 3, 0, 0x29, 1, 0x5c, 0x0c, 1]

fn plain_bytes(values: [u32]) -> List<u8> { plain.encode(plain.gaps(values)) }

test "a sorted list is the plain list of its gaps, worked by hand" {
  expect encode(example) == example_bytes and encode([]) == [0]
  expect groupvarint.decode(example_bytes) == [1000, 3, 0, 297, 68_700]

  var message = List<u8>()
  encode_frame_into(example, edit message)
  expect message == concat([[0x0c], example_bytes])
}

test "sorted values are written as their gaps" (seed: Int, count: u8, before: List<u8>) {
  values = plain.sorted_sample(seed, count)
  expect encode(values) == plain_bytes(values)

  var message = copy before
  encode_frame_into(values, edit message)
  expect message == before + plain.frame(plain.gaps(values))
}

test "a frame that goes down leaves the message as it was" {
  var message: List<u8> = [0xff]
  expect encode_frame_into([5, 9, 8, 7], edit message) fails OutOfOrder { position: 2 }
  expect message == [0xff]
}

test "writing fails at the first value that goes down" (seed: Int, count: u8, more: List<u32>) {
  values = plain.sorted_sample(seed, count) + more
  match plain.first_fall(values) {
    some(position) => expect encode(values) fails OutOfOrder { position }
    none => expect encode(values) == plain_bytes(values)
  }
}

test "the widest gap fits, and a fall from the top isn't taken for a gap of one" {
  expect encode([0, 0xffff_ffff]) == [2, 0b11_00, 0, 0xff, 0xff, 0xff, 0xff]
  expect encode([0xffff_ffff, 0]) fails OutOfOrder { position: 1 }
}

expect "{OutOfOrder { position: 2 }}" == "the value at position 2 is less than the one before it"

fn open_bytes(bytes: [u8]) -> View { View.open(groupvarint.View.parse(bytes)) }

fn expect_holds(view: View, values: [u32]) {
  expect view.size == values.size and view.values() == values
  expect view.first() == values.first() and view.last() == values.last()
}

test "gaps open as their values, worked by hand" {
  expect_holds(open_bytes(example_bytes), example)
  expect open_bytes(example_bytes).last() == 70_000
  expect open_bytes([0]).first() is none and open_bytes([0]).last() is none
}

test "gaps open wherever they came from" (seed: Int, count: u16, after: List<u8>) {
  values = plain.sorted_sample(seed, count % 600)
  found = plain.gaps(values)
  expect_holds(open_bytes(plain.encode(found)), values)
  expect_holds(View.open(groupvarint.View.parse_frame(plain.frame(found) + after).0), values)
  expect_holds(View.open(groupvarint.Packed.of(found).view()), values)

  (control, data) = (plain.control(found), plain.data(found))
  expect_holds(View.open(groupvarint.View.from_streams(found.size, control, data)), values)
}

test "a plain slice of gaps opens as a list of its own" {
  slice = try groupvarint.View.parse(example_bytes).slice(1, 4)
  expect_holds(View.open(slice), [3, 3, 300])
}

test "gaps may add up to the largest u32, and no more" {
  expect_holds(open_bytes(plain.encode([0xffff_ffff, 0])), [0xffff_ffff, 0xffff_ffff])
  expect open_bytes(plain.encode([0xffff_ffff, 0, 1])) fails Overflow { position: 2 }
  expect open_bytes(plain.encode([0x8000_0000, 0x8000_0000, 5])) fails Overflow { position: 1 }
}

test "an overflow is found at any position, whatever the gaps' lengths" {
  gap = each(u32(1), 0x100, 0xff_ffff)
  start = each(0, 1)
  for position in 1..=140 {
    // The gaps before `position` add up to just the largest u32.
    head = List.filled(start, u32(0xffff_ffff)) + [0xffff_ffff - u32(position - 1) * gap]
    packed = groupvarint.Packed.of(head + List.filled(300, gap))
    fitting = try packed.view().slice(start, start + position)
    expect View.open(fitting).last() == 0xffff_ffff
    expect View.open(try packed.view().slice(start, packed.size)) fails Overflow { position }
  }
}

test "gaps that would wrap around to zero are an overflow" {
  gap = each(u32(0x800_0000), 0x2000_0000, 0x8000_0000)
  position = (1 << 32) / Int(gap) - 1
  expect open_bytes(plain.encode(List.filled(256, gap))) fails Overflow { position }
}

fn reason(bytes: [u8]) -> Text {
  _ = open_bytes(bytes) catch fault {
    return match fault {
      groupvarint.Damaged(damage) => "damaged: {damage}"
      Overflow(overflow) => "overflow: {overflow}"
    }
  }

  "accepted"
}

test reason {
  []                                => "damaged: the number of values is missing or invalid"
  [2, 3, 0xff, 0xff, 0xff, 0xff, 1] => "overflow: the value at position 1 would be above 4,294,967,295"
}
