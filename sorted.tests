import ./plain

const example: List<u32> = [1000, 1003, 1003, 1300, 70_000]
const example_bytes: List<u8> = [5, 0x41, 2, 0xe8, 3, 3, 0, 0x29, 1, 0x5c, 0x0c, 1]

fn plain_bytes(values: [u32]) -> List<u8> { plain.encode(plain.gaps(values)) }

test "a sorted list is the plain list of its gaps, worked by hand" {
  expect encode(example) == example_bytes and encode([]) == [0]
  expect groupvarint.decode(example_bytes) == [1000, 3, 0, 297, 68_700]

  var message = List<u8>()
  encode_frame_into(example, edit message)
  expect message == concat([[0x0c], example_bytes])
}

test "sorted values are written as their gaps" (seed: Int, count: u8, before: List<u8>) {
  values = plain.sorted_sample(seed, count)
  expect encode(values) == plain_bytes(values)

  var message = copy before
  encode_frame_into(values, edit message)
  expect message == before + plain.frame(plain.gaps(values))
}

test "a frame that goes down leaves the message as it was" {
  var message: List<u8> = [0xff]
  expect encode_frame_into([5, 9, 8, 7], edit message) fails OutOfOrder { position: 2 }
  expect message == [0xff]
}

test "writing fails at the first value that goes down" (seed: Int, count: u8, more: List<u32>) {
  values = plain.sorted_sample(seed, count) + more
  match plain.first_fall(values) {
    some(position) => expect encode(values) fails OutOfOrder { position }
    none => expect encode(values) == plain_bytes(values)
  }
}

test "the widest gap fits, and a fall from the top isn't taken for a gap of one" {
  expect encode([0, 0xffff_ffff]) == [2, 0b11_00, 0, 0xff, 0xff, 0xff, 0xff]
  expect encode([0xffff_ffff, 0]) fails OutOfOrder { position: 1 }
}

expect "{OutOfOrder { position: 2 }}" == "the value at position 2 is less than the one before it"
