// Times an index's job on a sorted list of two million values, beside the same work done by hand on
// a plain list of gaps.
import groupvarint
import random
import groupvarint/sorted
import ./timing { best_of }

const size = 2_000_000
const rounds = 15

inline fn report<E>(name: Str, call: fn() -> Int fails E) fails E {
  best_of(rounds, call).print(name)
}

fn rising_values(count: Size, widest: Int, edit rng: random.Rng) -> List<u32> {
  var value: u32 = 0
  List.filled_by(count, _ => {
    value += u32(rng.between(1, widest))
    value
  })
}

// Decodes the gaps a batch at a time and adds them up, which is the quickest way by hand. Returns
// how many of the wanted values it found.
fn match_by_hand(gaps: groupvarint.View, wanted: [u32]) -> Int {
  var cursor = gaps.cursor(), buffer = [u32(0); 1024], value: u32 = 0, rest = wanted, found = 0
  var target = wanted[0]
  while cursor.remaining() > 0 {
    count = cursor.read(edit buffer)
    for gap in buffer[..count] {
      value += gap
      while value >= target {
        found += Int(value == target)
        rest = rest[1..]
        target = rest.first() else return found
      }
    }
  }

  found
}

fn sum_by_next(view: sorted.View) -> Int {
  var sum = 0
  for value in view.cursor() { sum += value }
  sum
}

fn sum_by_seeks(view: sorted.View, targets: [u32]) -> Int {
  var cursor = view.cursor(), sum = 0
  for target in targets { sum += (cursor.seek(target) else 0) }
  sum
}

// Each target depends on the last answer, as it does when cursors take turns.
fn sum_by_strides(view: sorted.View, stride: u32) -> Int {
  var cursor = view.cursor(), sum = 0, target: u32 = 0
  while cursor.seek(target) is some(value) {
    sum += value
    target = value + stride
  }

  sum
}

fn time_writing(values: [u32]) {
  report("encode", () => sorted.encode(values).size)
  report("push", () => {
    var packed = sorted.Packed.new()
    for value in values { packed.push(value) }
    packed.size
  })

  packed = sorted.Packed.of(values)
  front = packed.view().slice(0, size / 2 + 1) else panic("it's inside the list")
  back = packed.view().slice(front.size, size) else panic("it's inside the list")
  report("join two halves", () => sorted.join([front, back]).size)
  report("to_bytes of the second half", () => back.to_bytes().size)
}

// Decodes a list, changes each value and encodes it again.
fn shift_by_hand(view: sorted.View, offset: u32) -> sorted.Packed {
  var values = view.values()
  for edit value in values { value += offset }
  sorted.Packed.of(values)
}

// The two segments are the halves of the list, each numbered from zero.
fn time_shifting(values: [u32]) {
  packed = sorted.Packed.of(values)
  offset = values[size / 2]
  first = sorted.Packed.of(values[..size / 2])
  second = sorted.Packed.of(values[size / 2..].map(value => value - offset))
  report("merge two segments", () => sorted.join([first.view(), second.view().shift(offset)]).size)
  report("merge two segments, by hand", () => {
    sorted.join([first.view(), shift_by_hand(second.view(), offset).view()]).size
  })

  report("shift a million times", () => {
    var view = packed.view()
    for turn in 0..1_000_000 { view = view.shift(turn % 3 - turn % 2) }
    view.last() else 0
  })

  lowered = packed.view().shift(-Int(values[0]))
  report("next, through a lowered list", () => sum_by_next(lowered))
  report("seek to the last of a lowered list", () => sum_by_seeks(lowered, [lowered.last() else 0]))
}

fn time_reading(values: [u32], edit rng: random.Rng) {
  bytes = sorted.encode(values)
  gaps = groupvarint.View.parse(bytes)
  view = sorted.View.open(gaps)
  report("parse {bytes.size.with_commas()} bytes", () => groupvarint.View.parse(bytes).size)
  report("open", () => sorted.View.open(gaps).size)
  report("values", () => view.values()[size - 1])
  report("next, through the list", () => sum_by_next(view))
  for step in [1, 2, 4, 16, 100] {
    even = List.filled_by(size / step, i => values[i * step])
    report("seek to 1 value in {step}", () => sum_by_seeks(view, even))
    if step == 1 { continue }
    uneven = values.filter(_ => rng.below(step) == 0)
    report("seek to 1 in {step}, at random", () => sum_by_seeks(view, uneven))
  }

  report("seek past each value", () => sum_by_strides(view, 1))
}

fn time_matching(values: [u32], edit rng: random.Rng) {
  bytes = sorted.encode(values)
  gaps = groupvarint.View.parse(bytes)
  view = sorted.View.open(gaps)
  last = values.last_items(1)
  report("seek to the last", () => sum_by_seeks(view, last))
  report("seek to the last, by hand", () => match_by_hand(gaps, last))

  wanted = List.filled_by(100, _ => values[rng.below(size)] + u32(rng.below(2))).sorted()
  short = sorted.Packed.of(wanted)
  report("intersect 100 with it", () => sorted.intersect(short.view(), view).size)
  report("intersect it with 100", () => sorted.intersect(view, short.view()).size)
  report("intersect by hand", () => match_by_hand(gaps, wanted))
}

// Decodes both lists whole, and merges them.
fn intersect_by_hand(first: sorted.View, second: sorted.View) -> List<u32> {
  (left, right) = (first.values(), second.values())
  var common = List<u32>(), i = 0, j = 0
  while i < left.size and j < right.size {
    (a, b) = (left[i], right[j])
    if a == b { common.push(a) }
    i += Int(a <= b)
    j += Int(b <= a)
  }

  common
}

// The other list is half as long, with gaps twice as wide, so the two interleave all the way.
fn time_long_intersection(values: [u32], widest: Int) {
  var rng = random.new(2)
  long = sorted.Packed.of(values)
  other = sorted.Packed.of(rising_values(size / 2, 2 * widest, edit rng))
  report("intersect two long lists", () => sorted.intersect(long.view(), other.view()).size)
  report("intersect two long lists, by hand", () => {
    intersect_by_hand(long.view(), other.view()).size
  })
}

// Takes a list twice that long in slices, and writes each as a frame.
fn time_slicing() {
  packed = sorted.Packed.of(List.filled_by(2 * size, i => u32(300 * i)))
  var index = List<u8>()
  report("take and write slices of 128", () => {
    var cursor = packed.view().cursor()
    index.clear()
    while cursor.remaining() > 0 { cursor.next_slice(128).write_frame(edit index) }
    index.size
  })
}

fn main() {
  var rng = random.new(1)

  // The second has a wide gap in about every other block, which is the worst for branches.
  for widest in [100, 261, 1000] {
    values = rising_values(size, widest, edit rng)
    Console.print("gaps of 1 to {widest}")
    time_writing(values)
    time_reading(values, edit rng)
    time_matching(values, edit rng)
    time_long_intersection(values, widest)
    time_shifting(values)
  }

  Console.print("four million multiples of 300")
  time_slicing()
}
