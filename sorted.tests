import random
import ./cursors { Move, Nudge, expect_follows }
import ./plain

const example: List<u32> = [1000, 1003, 1003, 1300, 70_000]
const example_bytes: List<u8> = [5, 0x41, 2, 0xe8, 3, 3, 0, 0x29, 1, 0x5c, 0x0c, 1]

fn plain_bytes(values: [u32]) -> List<u8> { plain.encode(plain.gaps(values)) }

fn multiples(step: Int, count: Size) -> List<u32> { List.filled_by(count, i => u32(step * i)) }

test "a sorted list is the plain list of its gaps, worked by hand" {
  expect encode(example) == example_bytes and encode([]) == [0]
  expect groupvarint.decode(example_bytes) == [1000, 3, 0, 297, 68_700]

  var message = List<u8>()
  encode_frame_into(example, edit message)
  expect message == concat([[0x0c], example_bytes])
}

test "sorted values are written as their gaps" (seed: Int, count: u8, before: List<u8>) {
  values = plain.sorted_sample(seed, count)
  expect encode(values) == plain_bytes(values)

  var message = copy before
  encode_frame_into(values, edit message)
  expect message == before + plain.frame(plain.gaps(values))
}

test "a frame that goes down leaves the message as it was" {
  var message: List<u8> = [0xff]
  expect encode_frame_into([5, 9, 8, 7], edit message) fails OutOfOrder { position: 2 }
  expect message == [0xff]
}

test "writing fails at the first value that goes down" (seed: Int, count: u8, more: List<u32>) {
  values = plain.sorted_sample(seed, count) + more
  match plain.first_fall(values) {
    some(position) => expect encode(values) fails OutOfOrder { position }
    none => expect encode(values) == plain_bytes(values)
  }
}

test "the widest gap fits, and a fall from the top isn't taken for a gap of one" {
  expect encode([0, 0xffff_ffff]) == [2, 0b11_00, 0, 0xff, 0xff, 0xff, 0xff]
  expect encode([0xffff_ffff, 0]) fails OutOfOrder { position: 1 }
}

expect "{OutOfOrder { position: 2 }}" == "the value at position 2 is less than the one before it"

fn open_bytes(bytes: [u8]) -> View { View.open(groupvarint.View.parse(bytes)) }

fn expect_holds(view: View, values: [u32]) {
  expect view.size == values.size and view.values() == values
  expect view.first() == values.first() and view.last() == values.last()
  expect view.to_bytes() == plain_bytes(values)
}

test "gaps open as their values, worked by hand" {
  expect_holds(open_bytes(example_bytes), example)
  expect open_bytes(example_bytes).last() == 70_000
  expect open_bytes([0]).first() is none and open_bytes([0]).last() is none
}

test "gaps open wherever they came from" (seed: Int, count: u16, after: List<u8>) {
  values = plain.sorted_sample(seed, count % 600)
  found = plain.gaps(values)
  expect_holds(open_bytes(plain.encode(found)), values)
  expect_holds(View.open(groupvarint.View.parse_frame(plain.frame(found) + after).0), values)
  expect_holds(View.open(groupvarint.Packed.of(found).view()), values)

  (control, data) = (plain.control(found), plain.data(found))
  expect_holds(View.open(groupvarint.View.from_streams(found.size, control, data)), values)
}

test "a plain slice of gaps opens as a list of its own" {
  slice = try groupvarint.View.parse(example_bytes).slice(1, 4)
  expect_holds(View.open(slice), [3, 3, 300])
}

test "gaps may add up to the largest u32, and no more" {
  expect_holds(open_bytes(plain.encode([0xffff_ffff, 0])), [0xffff_ffff, 0xffff_ffff])
  expect open_bytes(plain.encode([0xffff_ffff, 0, 1])) fails Overflow { position: 2 }
  expect open_bytes(plain.encode([0x8000_0000, 0x8000_0000, 5])) fails Overflow { position: 1 }
}

test "an overflow is found at any position, whatever the gaps' lengths" {
  gap = each(u32(1), 0x100, 0xff_ffff)
  start = each(0, 1)
  for position in 1..=140 {
    // The gaps before `position` add up to just the largest u32.
    head = List.filled(start, u32(0xffff_ffff)) + [0xffff_ffff - u32(position - 1) * gap]
    packed = groupvarint.Packed.of(head + List.filled(300, gap))
    fitting = try packed.view().slice(start, start + position)
    expect View.open(fitting).last() == 0xffff_ffff
    expect View.open(try packed.view().slice(start, packed.size)) fails Overflow { position }
  }
}

test "gaps that would wrap around to zero are an overflow" {
  gap = each(u32(0x800_0000), 0x2000_0000, 0x8000_0000)
  position = (1 << 32) / Int(gap) - 1
  expect open_bytes(plain.encode(List.filled(256, gap))) fails Overflow { position }
}

fn reason(bytes: [u8]) -> Text {
  _ = open_bytes(bytes) catch fault {
    return match fault {
      groupvarint.Damaged(damage) => "damaged: {damage}"
      Overflow(overflow) => "overflow: {overflow}"
    }
  }

  "accepted"
}

test reason {
  []                                => "damaged: the number of values is missing or invalid"
  [2, 3, 0xff, 0xff, 0xff, 0xff, 1] => "overflow: the value at position 1 would be above 4,294,967,295"
}

test "get and for see the values that were stored" (seed: Int, count: u16, position: Int) {
  values = plain.sorted_sample(seed, count % 600)
  bytes = plain_bytes(values)
  view = open_bytes(bytes)
  expect view.cursor().list() == values
  for at in [position, -1, 0, values.size / 2, values.size - 1, values.size] {
    expect view.get(at) == values.get(at)
  }
}

expect open_bytes(example_bytes).get(3) == 1300

test "a cursor stops at the end, however far it's sent" {
  var cursor = open_bytes(example_bytes).cursor(), buffer = [u32(42); 2]
  expect cursor.skip(1 << 56) == 5
  expect cursor.next() is none and cursor.skip(1) == 0 and cursor.position == 5
  expect cursor.read(edit buffer) == 0 and buffer == [42, 42]

  cursor = open_bytes(example_bytes).cursor()
  expect_holds(cursor.next_slice(1 << 56), example)
  expect_holds(cursor.next_slice(1 << 56), [])
}

test "skipping lands on the same value as reading one at a time" {
  values = plain.sorted_sample(each(0..4), 260)
  bytes = plain_bytes(values)
  var start = open_bytes(bytes).cursor()
  for _ in 0..each(0, 1, 31, 32, 33) { _ = start.next() }

  var stepper = copy start
  for count in 0..=start.remaining() + 1 {
    var skipper = copy start
    expect skipper.skip(count) == min(count, start.remaining())
    expect skipper.position == stepper.position
    value = stepper.next()
    expect value == values.get(start.position + count) and skipper.next() == value
  }
}

// Returns how many values the cursor should have passed.
fn expect_seeks(edit cursor: Cursor, ahead: [u32], target: u32) -> Size {
  passed = ahead.count(value => value < target)
  expect cursor.seek(target) == ahead.get(passed)
  passed
}

type Followed { cursor: Cursor }

fn Followed.new(view: View) -> Followed { Followed { cursor: view.cursor() } }

Followed is cursors.Moving {
  fn behind_and_ahead(self) -> (Size, Size) { (@cursor.position, @cursor.remaining()) }
  fn next(edit self) -> u32? { @cursor.next() }
  fn skip(edit self, count: Size) -> Size { @cursor.skip(count) }
  fn read(edit self, edit out: [u32]) -> Size { @cursor.read(edit out) }

  fn expect_next_slice(edit self, count: Size, values: [u32]) {
    expect_holds(@cursor.next_slice(count), values)
  }

  fn expect_seeks(edit self, ahead: [u32], target: u32) -> Size {
    expect_seeks(edit @cursor, ahead, target)
  }
}

test "a cursor agrees with a list of the values" (seed: Int, count: u16, moves: List<Move>) {
  values = plain.sorted_sample(seed, count % 1000)
  expect_follows(Followed(open_bytes(plain_bytes(values))), values, moves)
}

test "seeks on one cursor, worked by hand" {
  var cursor = open_bytes(example_bytes).cursor()
  expect cursor.seek(0) == 1000 and cursor.position == 0
  for target in [u32(1001), 1003, 5] { expect cursor.seek(target) == 1003 and cursor.position == 1 }
  expect cursor.next() == 1003
  expect cursor.seek(1003) == 1003 and cursor.position == 2
  expect cursor.seek(1004) == 1300 and cursor.position == 3
  for target in [u32(70_001), 0] { expect cursor.seek(target) is none and cursor.position == 5 }
}

test "seeking lands on the same value as reading one at a time" {
  values = plain.sorted_sample(each(0..4), 260)
  bytes = plain_bytes(values)
  var start = open_bytes(bytes).cursor()
  start.skip(each(0, 1, 31, 32, 33))
  for value in values {
    for target in [value, value.saturating_add(1)] {
      var seeker = copy start
      passed = expect_seeks(edit seeker, values[start.position..], target)
      expect seeker.position == start.position + passed
      expect seeker.next() == values.get(start.position + passed)
    }
  }
}

test "a seek stops at the first of a long run of repeats" {
  (before, value) = (each(0, 1, 31, 32, 33, 64), each(u32(7), 0xffff_ffff))
  bytes = plain_bytes(List.filled(before, u32(0)) + List.filled(400, value))
  var cursor = open_bytes(bytes).cursor()
  expect cursor.seek(0) is not none and cursor.position == 0
  expect cursor.seek(value) == value and cursor.position == before
  cursor.skip(64)
  expect cursor.seek(value) == value and cursor.position == before + 64
}

test "slices, worked by hand" {
  view = open_bytes(example_bytes)
  middle = try view.slice(1, 4)
  expect middle.values() == [1003, 1003, 1300]
  expect middle.to_bytes() == [3, 0x11, 0xeb, 3, 0, 0x29, 1]
  expect (try middle.slice(2, 3)).to_bytes() == [1, 1, 0x14, 5]
  expect (try view.slice(5, 5)).to_bytes() == [0]
}

test "a range that isn't in the list has no slice" {
  (start, end) = each((4, 6), (-1, 2), (2, 1), (6, 6), (Int.min_value(), Int.max_value()))
  expect open_bytes(example_bytes).slice(start, end) is none
}

test "every slice has the bytes of its values, written afresh" {
  values = plain.sorted_sample(each(0..4), 45)
  bytes = plain_bytes(values)
  view = open_bytes(bytes)
  for start in 0..=values.size {
    for end in start..=values.size { expect_holds(try view.slice(start, end), values[start..end]) }
  }
}

test "a slice of a slice is a sorted list like any other" (
  seed: Int,
  margins: [u8; 4],
  moves: List<Move>,
) {
  values = plain.sorted_sample(seed, 600)
  bytes = plain_bytes(values)
  outer = try open_bytes(bytes).slice(margins[0], values.size - margins[1] % 8)
  inner = try outer.slice(margins[2], outer.size - margins[3] % 8)
  expected = values[Int(margins[0]) + margins[2]..values.size - margins[1] % 8 - margins[3] % 8]
  expect_holds(inner, expected)
  expect inner.get(inner.size) is none and inner.get(-1) is none
  expect_follows(Followed(inner), expected, moves)
}

test "a slice has the same frame as its values, and leaves what was there" (
  before: List<u8>,
  seed: Int,
  count: u16,
  margins: (u8, u8),
) {
  (start, end) = (Int(margins.0), Int(margins.0) + count % 400)
  values = plain.sorted_sample(seed, end + margins.1)
  var message = copy before
  (try open_bytes(plain_bytes(values)).slice(start, end)).write_frame(edit message)
  expect message == before + plain.frame(plain.gaps(values[start..end]))
}

test "a slice's first value may need more bytes than its gap, and lengthen its frame's size" {
  first = each(u32(0xff), 0x100, 0xffff, 0x1_0000, 0xff_ffff, 0x100_0000, 0xffff_ffff)
  count = each(1, 98, 99, 100, 101, 127, 128)
  values = List.filled(count, first)
  var message = List<u8>()
  bytes = plain_bytes([first - 1] + values)
  (try open_bytes(bytes).slice(1, count + 1)).write_frame(edit message)
  expect message == plain.frame(plain.gaps(values))
}

test "a slice's count takes a second byte from 128 on, worked by hand" {
  packed = Packed.of(multiples(256, 200))
  var shorter = List<u8>(), longer = List<u8>()
  (try packed.view().slice(1, 128)).write_frame(edit shorter)
  (try packed.view().slice(1, 129)).write_frame(edit longer)
  expect shorter.size == 289 and shorter[..3] == [0x9f, 2, 0x7f]
  expect longer.size == 292 and longer[..4] == [0xa2, 2, 0x80, 1]
}

test "the example has the same bytes however it's built" {
  var pushed = Packed.new(), batched = Packed.new()
  for value in example { pushed.push(value) }
  for batch in example.chunks(2) { batched.extend(batch) }
  expect pushed.view().to_bytes() == example_bytes
  expect batched == pushed and Packed.of(example) == pushed
  expect Packed.new().view().to_bytes() == [0]
}

test "a batch that goes down leaves the list as it was" {
  var packed = Packed.of([5, 9])
  expect packed.extend([9, 12, 11]) fails OutOfOrder { position: 4 }
  expect packed.extend([8, 12, 11]) fails OutOfOrder { position: 2 }
  expect packed.push(8) fails OutOfOrder { position: 2 }
  expect packed.append(Packed.of([8, 20]).view()) fails OutOfOrder { position: 2 }
  expect_holds(packed.view(), [5, 9])
  packed.push(9)
  expect_holds(packed.view(), [5, 9, 9])
  expect Packed.of([5, 9, 8, 7]) fails OutOfOrder { position: 2 }
}

test "joins, worked by hand" {
  (front, empty) = (Packed.of([5, 300]), Packed.new())
  joined = join([front.view(), empty.view(), Packed.of([300, 301]).view()])
  expect joined.view().to_bytes() == [4, 4, 5, 0x27, 1, 0, 1]

  lower = Packed.of([299])
  expect join([front.view(), empty.view(), lower.view()]) fails OutOfOrder { position: 2 }

  view = open_bytes(example_bytes)
  expect join([try view.slice(0, 2), try view.slice(2, 5)]).view().to_bytes() == example_bytes
  expect join([]) == empty
}

test "slices join out of their order only if no value goes down, worked by hand" {
  view = open_bytes(example_bytes)
  joined = join([try view.slice(2, 3), try view.slice(1, 2), try view.slice(3, 5)])
  expect joined.view().values() == [1003, 1003, 1300, 70_000]
  expect joined.view().to_bytes() == [4, 0x91, 0xeb, 3, 0, 0x29, 1, 0x5c, 0x0c, 1]
  expect join([try view.slice(2, 4), try view.slice(0, 2)]) fails OutOfOrder { position: 2 }
}

test "slices join as their values would, in any order" (seed: Int, ranges: List<(u8, u8)>) {
  set_time_limit(120s)  // It's slow only under --coverage, which evaluates every claim.
  values = plain.sorted_sample(seed, 600)
  packed = Packed.of(values)
  var views = List<View>(), all = List<u32>()
  for (start, count) in if each(true, false) { ranges.sorted() } else { ranges } {
    end = 2 * Int(start) + count % 40
    views.push(try packed.view().slice(2 * Int(start), end))
    all.extend(values[2 * Int(start)..end])
  }

  match plain.first_fall(all) {
    some(position) => expect join(views) fails OutOfOrder { position }
    none => expect_holds(join(views).view(), all)
  }
}

// Each starts from the list's last value, moved by the nudge. A batch with a fall has one value
// made zero.
type Edit = push(Nudge) | extend(Nudge, u8, u8?) | append(Nudge, u8)

fn position_refused(edit packed: Packed, step: Edit, more: [u32]) -> Int? {
  {
    match step {
      :push(_) => packed.push(more[0])
      :extend(_, _, _) => packed.extend(more)
      :append(_, _) => {
        source = Packed.of(more.first_items(1).map(first => first / 2) + more.list())
        packed.append(
          source.view().slice(source.size - more.size, source.size) else panic("inside")
        )
      }
    }
  } catch fault {
    return fault.position
  }

  none
}

test "a list that's being built agrees with a list of the values" (seed: Int, edits: List<Edit>) {
  var packed = Packed.new(), model = List<u32>()
  for step in edits {
    (nudge, count) = match step {
      :push(nudge) => (nudge, 1)
      :extend(nudge, count, _) | :append(nudge, count) => (nudge, Int(count))
    }

    start = u32.of(Int(model.last() else 1) + nudge) else 0
    offsets = plain.sorted_sample(seed, count)
    var more = offsets.map(offset => start.saturating_add(offset - offsets[0]))
    if step is :extend(_, _, some(fall)) and count > 0 { more[fall % count] = 0 }

    fall = plain.first_fall(model + more)
    expect position_refused(edit packed, step, more) == fall
    if fall is none { model.extend(more) }
    expect packed.size == model.size and packed.view().last() == model.last()
  }

  expect_holds(packed.view(), model)
  expect packed == Packed.of(model)
}

fn expect_intersection(first: View, second: [u32], expected: [u32]) {
  packed = Packed.of(second)
  expect intersect(first, packed.view()) == expected
  expect intersect(packed.view(), first) == expected
}

test "intersections, worked by hand" {
  view = open_bytes(example_bytes)
  expect_intersection(view, [3, 1003, 1003, 1003, 70_000, 80_000], [1003, 1003, 70_000])
  expect_intersection(view, [1003], [1003])
  expect_intersection(view, [], [])
  expect_intersection(view, example, example)

  ends: List<u32> = [0, 0, 0xffff_ffff, 0xffff_ffff]
  expect_intersection(Packed.of(ends).view(), ends[1..], ends[1..])
}

test "two long lists of multiples intersect in their common multiples" {
  common = multiples(30, 20_000)
  expect common.last() == 599_970
  expect_intersection(Packed.of(multiples(6, 100_000)).view(), multiples(10, 100_000), common)
}

test "an intersection pairs off equal values" (seed: Int, count: u16, start: u8, rarity: u8) {
  values = plain.sorted_sample(seed, Int(start) + count % 1000)
  packed = Packed.of(values)

  // The other list has some of those values, up to three times, and some near misses.
  var rng = random.new(seed), other = List<u32>()
  for value in values {
    if rng.below(1 + Int(rarity)) > 0 { continue }
    other.grow_by(rng.between(1, 3), value.saturating_add(u32(rng.below(2))))
  }

  other.sort()
  slice = try packed.view().slice(start, values.size)
  expect_intersection(slice, other, plain.intersect(values[start..], other))
}

test "short seeks go through a whole list, with or without longer ones between them" {
  set_time_limit(120s)  // It's slow only under --coverage, which evaluates every claim.
  values = plain.sorted_sample(each(0..4), 400)
  bytes = plain_bytes(values)
  (usual, sometimes) = (each(0, 1, 2), each(1, 5, 70))
  var cursor = open_bytes(bytes).cursor(), rest = values[..]
  for turn in 0..values.size {
    near = rest.get(if turn % 12 == 11 { sometimes } else { usual }) else break
    rest = rest[expect_seeks(edit cursor, rest, near.saturating_add(u32(turn % 2)))..]
    expect cursor.position == values.size - rest.size
  }
}

test "a shift up, worked by hand" {
  view = open_bytes(example_bytes)
  raised = view.shift(500)
  expect_holds(raised, [1500, 1503, 1503, 1800, 70_500])
  expect raised.first() == 1500 and raised.get(3) == 1800 and raised.last() == 70_500
  expect raised.to_bytes() == [5, 0x41, 2, 0xdc, 5, 3, 0, 0x29, 1, 0x5c, 0x0c, 1]
  expect_holds(view, example)
}

test "a shift down and back, worked by hand" {
  view = open_bytes(example_bytes)
  lowered = view.shift(-700)
  expect_holds(lowered, [300, 303, 303, 600, 69_300])
  expect lowered.to_bytes() == [5, 0x41, 2, 0x2c, 1, 3, 0, 0x29, 1, 0x5c, 0x0c, 1]
  expect lowered.shift(700).to_bytes() == example_bytes
  expect view.shift(0).to_bytes() == example_bytes
}

test "the empty list shifts by any offset" {
  offset = each(9, -9, Int.min_value(), Int.max_value())
  for empty in [open_bytes([0]), try open_bytes(example_bytes).shift(-700).slice(3, 3)] {
    expect empty.shift(offset).to_bytes() == [0] and empty.shift(offset).cursor().list() == []
  }
}

test "seeks in a shifted list, worked by hand" {
  var cursor = open_bytes(example_bytes).shift(500).cursor()
  expect cursor.seek(1000) == 1500 and cursor.position == 0
  expect cursor.seek(1504) == 1800 and cursor.position == 3
  expect cursor.seek(70_001) == 70_500 and cursor.position == 4
  expect cursor.seek(70_501) is none and cursor.position == 5
}

test "a shifted slice is the slice of the shifted list, worked by hand" {
  view = open_bytes(example_bytes)
  for middle in [(try view.slice(1, 4)).shift(-500), try view.shift(-500).slice(1, 4)] {
    var message = List<u8>()
    middle.write_frame(edit message)
    expect middle.values() == [503, 503, 800] and message == [7, 3, 0x11, 0xf7, 1, 0, 0x29, 1]
  }
}

test "two segments merge, worked by hand" {
  (front, back) = (Packed.of([2, 7, 99]), Packed.of([0, 5, 40]))
  merged = join([front.view(), back.view().shift(100)])
  expect merged.view().values() == [2, 7, 99, 100, 105, 140]
  expect merged.view().to_bytes() == [6, 0, 0, 2, 5, 0x5c, 1, 5, 0x23]
  expect join([front.view(), back.view().shift(50)]) fails OutOfOrder { position: 3 }
}

test "a list intersects its own shift, worked by hand" {
  view = open_bytes(example_bytes)
  expect intersect(view, view.shift(3)) == [1003] and intersect(view.shift(3), view) == [1003]
}

test "a shift may reach either end of a u32, and no further" {
  view = open_bytes(example_bytes)
  expect_holds(view.shift(-1000), [0, 3, 3, 300, 69_000])
  expect view.shift(0xffff_ffff - 70_000).last() == 0xffff_ffff
  for offset in [-1001, -(1 << 32), Int.min_value()] { expect view.shift(offset) fails :too_low }
  for offset in [(1 << 32) - 70_000, 1 << 32, Int.max_value()] {
    expect view.shift(offset) fails :too_high
  }

  expect_holds(Packed.of([0xffff_ffff]).view().shift(-0xffff_ffff), [0])
  expect_holds(Packed.of([0]).view().shift(0xffff_ffff), [0xffff_ffff])
}

test "only a slice's own values limit its shift" {
  middle = try open_bytes(example_bytes).slice(3, 4)
  expect_holds(middle.shift(-1300), [0])
  expect_holds(middle.shift(0xffff_ffff - 1300), [0xffff_ffff])
  expect middle.shift(-1301) fails :too_low
}

expect "{OutOfRange.too_low}" == "the shift would take the first value below 0"
expect "{OutOfRange.too_high}" == "the shift would take the last value above 4,294,967,295"

// `to_bottom` and `to_top` take the list to that end of a u32, or one short of it or past it.
type Reshape = shift(Int) | to_bottom(Nudge) | to_top(Nudge) | trim(u8, u8) | next_slice(u8, u8)

fn expect_like_any_other(view: View, values: [u32], moves: [Move]) {
  expect_holds(view, values)
  for at in [0, 1, values.size / 2, values.size] { expect view.get(at) == values.get(at) }
  expect_follows(Followed(view), values, moves)
  expect_intersection(view, values[values.size / 2..], values[values.size / 2..])

  var message = List<u8>(), packed = Packed.of([0])
  view.write_frame(edit message)
  expect message == plain.frame(plain.gaps(values))
  packed.append(view)
  expect_holds(packed.view(), [u32(0)] + values.list())
}

test "a list that's shifted and sliced is a sorted list like any other" (
  seed: Int,
  count: u16,
  steps: List<Reshape>,
  moves: List<Move>,
) {
  var values = plain.sorted_sample(seed, count % 400)
  packed = Packed.of(values)
  var view = packed.view()
  for step in steps {
    offset = match step {
      :shift(offset) => offset
      :to_bottom(nudge) => nudge - (values.first() else 0)
      :to_top(nudge) => nudge + 0xffff_ffff - (values.last() else 0)
      :trim(front, back) => {
        (start, end) = (min(front % 40, values.size), values.size - back % 4)
        view = try view.slice(start, max(start, end))
        values = values[start..max(start, end)].list()
        0
      }
      :next_slice(front, most) => {
        var cursor = view.cursor()
        start = cursor.skip(front % 40)
        view = cursor.next_slice(most)
        values = values[start..].first_items(most).list()
        0
      }
    }

    if plain.shift(values, offset) is some(shifted) {
      (view, values) = (view.shift(offset), shifted)
      expect_like_any_other(view, values, moves)
    } else if offset < 0 {
      expect view.shift(offset) fails :too_low
    } else {
      expect view.shift(offset) fails :too_high
    }
  }
}

// How far a sample is raised so that it can be lowered. Its first gap then takes three bytes or
// more.
const raised_by: u32 = 70_000

// Calls `check` with a slice that's shifted down, and with the values that it should have. The
// slice comes after `start` zeros, so it can begin partway through a control byte. Its first gap
// holds all of its first value, so any lowering makes its base negative.
fn with_lowered_slice(sample: [u32], start: Size, lowering: u32, check: fn(View, [u32])) {
  // Halving leaves room to raise even the largest u32.
  raised = sample.map(value => value / 2 + raised_by)
  packed = Packed.of(List.filled(start, u32(0)) + raised)
  slice = packed.view().slice(start, packed.size) else panic("it's inside the list")
  check(slice.shift(-Int(lowering)), raised.map(value => value - lowering))
}

test "every value is found in a list that's shifted below its first gap" {
  sample = plain.sorted_sample(each(0..4), each(1, 2, 32, 33, 140))
  with_lowered_slice(sample, each(0..4), raised_by, (lowered, expected) => {
    for at, value in expected {
      expect lowered.get(at) == value
      expect_follows(Followed(lowered), expected, [:seek(value), :next])
      expect_follows(Followed(lowered), expected, [:read(u8(at))])
    }
  })
}

test "slices from one cursor, worked by hand" {
  var cursor = open_bytes(example_bytes).cursor(), slices = List<View>()
  for count in [2, 0, 2, 9] { slices.push(cursor.next_slice(count)) }
  expect cursor.position == 5
  slices.push(cursor.next_slice(1))
  expect slices.map(slice => slice.values()) == [[1000, 1003], [], [1003, 1300], [70_000], []]
  expect slices[0].to_bytes() == [2, 1, 0xe8, 3, 3]
  expect slices[2].to_bytes() == [2, 5, 0xeb, 3, 0x29, 1]
  expect slices[3].to_bytes() == [1, 2, 0x70, 0x11, 1]
  expect_holds(join(slices).view(), example)
}

test "the next slice after a seek starts with the value that was found, worked by hand" {
  var cursor = open_bytes(example_bytes).cursor()
  expect cursor.seek(1001) == 1003 and cursor.position == 1
  slice = cursor.next_slice(2)
  expect slice.values() == [1003, 1003] and slice.to_bytes() == [2, 1, 0xeb, 3, 0]
  expect cursor.next() == 1300
}

test "the next slice of a lowered slice, worked by hand" {
  lowered = (try open_bytes(example_bytes).slice(1, 5)).shift(-1003)
  var cursor = lowered.cursor(), message = List<u8>()
  expect lowered.values() == [0, 0, 297, 68_997] and cursor.next() == 0
  slice = cursor.next_slice(2)
  slice.write_frame(edit message)
  expect slice.values() == [0, 297] and message == [5, 2, 4, 0, 0x29, 1]
  expect cursor.seek(0) == 68_997 and cursor.position == 3
}

test "the next slice is right wherever in a block each kind of move left the cursor" {
  sample = plain.sorted_sample(each(0..4), 140)
  with_lowered_slice(sample, each(0..4), each(u32(0), raised_by), (view, expected) => {
    for at in u8(0)..=66 {
      moves: List<Move> = [:skip(at), :read(at), :seek_near(at, 0), :next_slice(at)]
      for move in moves {
        expect_follows(Followed(view), expected, [move, :next_slice(34), :next])
      }
    }
  })
}
