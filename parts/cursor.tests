import ../cursors { expect_follows }
import ../plain

test "each move of one cursor, worked by hand" {
  packed = Packed.of([255, 256, 65_535, 65_536, 16_777_215, 16_777_216, 4_294_967_295, 0])
  var cursor = packed.view().cursor(), buffer = [u32(77); 4]
  expect cursor.next() == 255 and cursor.skip(2) == 2
  expect cursor.next_slice(3).to_bytes() == [3, 0x3a, 0, 0, 1, 0xff, 0xff, 0xff, 0, 0, 0, 1]
  expect cursor.read(edit buffer) == 2 and buffer == [4_294_967_295, 0, 77, 77]
}

// test/skipping.sh tests that skipping reads no data.
test "skipping lands on the same value as decoding one at a time" {
  values = plain.sample(each(0..4), 75)
  packed = Packed.of(values)
  var start = packed.view().cursor()
  for position in 0..=values.size {
    var stepper = copy start
    for count in 0..=values.size - position + 1 {
      var skipper = copy start
      expect skipper.skip(count) == min(count, values.size - position)
      expect skipper.position == stepper.position
      value = stepper.next()
      expect value == values.get(position + count) and skipper.next() == value
    }

    _ = start.next()
  }
}

test "a cursor stops at the end, however far it's sent" {
  packed = Packed.of([1, 2, 3])
  var cursor = packed.view().cursor()
  expect cursor.skip(1 << 56) == 3
  expect cursor.next() is none and cursor.skip(1) == 0 and cursor.position == 3
}

test "get and for see the same values as a plain list" (seed: Int, count: u8, position: Int) {
  values = plain.sample(seed, count)
  packed = Packed.of(values)
  expect packed.view().get(position) == values.get(position)

  var seen = List<u32>()
  for value in packed.view().cursor() { seen.push(value) }
  expect seen == values
}

// A plain cursor has no seek.
type Move = cursors.Move where it is not (:seek(_) | :seek_near(_, _))

type Followed { cursor: Cursor }

fn Followed.new(view: View) -> Followed { Followed { cursor: view.cursor() } }

Followed is cursors.Moving {
  fn behind_and_ahead(self) -> (Size, Size) { (@cursor.position, @cursor.remaining()) }
  fn next(edit self) -> u32? { @cursor.next() }
  fn skip(edit self, count: Size) -> Size { @cursor.skip(count) }
  fn read(edit self, edit out: [u32]) -> Size { @cursor.read(edit out) }
  fn expect_next_slice(edit self, count: Size, values: [u32]) {
    expect @cursor.next_slice(count).to_bytes() == plain.encode(values)
  }
}

test "a cursor agrees with a plain list" (seed: Int, count: u16, moves: List<Move>) {
  values = plain.sample(seed, count % 1000)
  expect_follows(Followed(Packed.of(values).view()), values, moves)
}

test "a slice of a slice never shows its neighbors" (
  seed: Int,
  margins: [u8; 4],
  moves: List<Move>,
) {
  values = plain.sample(seed, 600)
  packed = Packed.of(values)
  outer = try packed.view().slice(margins[0], values.size - margins[1] % 8)
  inner = try outer.slice(margins[2], outer.size - margins[3] % 8)
  expected = values[Int(margins[0]) + margins[2]..values.size - margins[1] % 8 - margins[3] % 8]
  expect inner.get(inner.size) is none and inner.get(-1) is none
  expect inner.values() == expected
  expect_follows(Followed(inner), expected, moves)
}
