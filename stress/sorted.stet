// Checks sorted lists as they're really built, against the same work done on their values. The
// argument is the size of the longest list to try.
import groupvarint
import random
import groupvarint/sorted { OutOfOrder, OutOfRange, Overflow, Packed, View }
import ../bench/timing { best_of }
import ./mismatch { Mismatch, ensure }

// How many times each timed check is run.
const runs = 5

// Most gaps are below `widest`, and a few have any length. One that wouldn't fit is left out.
fn any_values(size: Size, widest: Int, edit rng: random.Rng) -> List<u32> {
  var value = 0
  List.filled_by(size, _ => {
    gap = rng.below(if rng.below(size) < 4 { 1 << rng.between(1, 30) } else { widest })
    if value + gap <= u32.max_value() { value += gap }
    u32(value)
  })
}

fn gaps_of(values: [u32]) -> List<u32> {
  List.filled_by(values.size, i => values[i] - (values.get(i - 1) else 0))
}

fn check_list(size: Size, widest: Int, edit rng: random.Rng) {
  values = any_values(size, widest, edit rng)
  bytes = sorted.encode(values)
  ensure(bytes == groupvarint.encode(gaps_of(values)), "encoding {size} values")

  view = View.open(groupvarint.View.parse(bytes))
  ensure(view.values() == values and view.last() == values.last(), "reading {size} values")

  split = rng.below(size + 1)
  front = view.slice(0, split) else fail Mismatch { what: "slicing to {split} of {size}" }
  back = view.slice(split, size) else fail Mismatch { what: "slicing from {split} of {size}" }
  ensure(view.get(split) == values.get(split), "getting {split} of {size}")
  ensure(back.to_bytes() == sorted.encode(values[split..]), "writing from {split} of {size}")
  ensure(sorted.join([front, back]) == Packed.of(values), "joining at {split} of {size}")
  ensure(sorted.intersect(view, back) == values[split..], "intersecting from {split} of {size}")

  var written = List<u8>(), encoded = List<u8>()
  back.write_frame(edit written)
  sorted.encode_frame_into(values[split..], edit encoded)
  ensure(written == encoded, "framing from {split} of {size}")
  check_moves(back, values[split..], edit rng)

  // Split off the later part as a segment of its own, and merge it again.
  offset = values.get(split) else 0
  segment = back.shift(-Int(offset))
  lowered = values[split..].map(value => value - offset)
  ensure(segment.values() == lowered, "lowering from {split} of {size}")
  ensure(segment.to_bytes() == sorted.encode(lowered), "writing a segment from {split} of {size}")
  merged = sorted.join([front, Packed.of(lowered).view().shift(offset)])
  ensure(merged == Packed.of(values), "merging at {split} of {size}")
  check_moves(segment, lowered, edit rng)
}

fn check_moves(view: View, values: [u32], edit rng: random.Rng) {
  var cursor = view.cursor(), buffer = [u32(0); 130]
  while cursor.remaining() > 0 {
    ahead = values[cursor.position..]
    distance = rng.below(min(ahead.size, 1 << rng.below(11)))
    passed = match rng.below(5) {
      0 => cursor.skip(distance)
      1 => {
        count = cursor.read(edit buffer.first_items(distance))
        ensure(buffer[..count] == ahead[..min(distance, buffer.size)], "reading a batch")
        count
      }
      2 => {
        slice = cursor.next_slice(distance)
        ensure(slice.to_bytes() == sorted.encode(ahead[..distance]), "taking the next slice")
        slice.size
      }
      else => {
        target = ahead[distance].saturating_add(u32(rng.below(2)))
        count = ahead.partition_point(value => value < target)
        ensure(cursor.seek(target) == ahead.get(count), "seeking {target}")
        count
      }
    }

    ensure(cursor.remaining() == ahead.size - passed, "a cursor's position")
    ensure(cursor.next() == ahead.get(passed), "moving a cursor")
  }
}

fn overflow_position(gaps: groupvarint.View) -> Size? {
  _ = View.open(gaps) catch Overflow(fault) { return fault.position }
  none
}

fn check_largest_total() {
  var gaps = groupvarint.Packed.of(List.filled(16_843_009, u32(255)))
  ensure(View.open(gaps.view()).last() == 4_294_967_295, "the largest total")
  gaps.push(255)
  ensure(overflow_position(gaps.view()) == 16_843_009, "one gap too many")
}

fn check_far_seek() {
  multiples = Packed.of(List.filled_by(10_000_000, i => u32(400 * i)))
  var cursor = multiples.view().cursor()
  found = cursor.seek(3_999_999_201)
  ensure(found == 3_999_999_600 and cursor.position == 9_999_999, "a far seek")

  few = Packed.of([0, 399, 2_000_000_000, 4_294_967_295])
  ensure(sorted.intersect(multiples.view(), few.view()) == [0, 2_000_000_000], "long with short")
  ensure(sorted.intersect(few.view(), multiples.view()) == [0, 2_000_000_000], "short with long")
}

fn check_long_shifts() {
  multiples = Packed.of(List.filled_by(10_000_000, i => u32(400 * i)))
  var view = multiples.view().shift(7), cursor = view.cursor()
  ensure(view.last() == 3_999_999_607, "the last of a long shifted list")
  found = cursor.seek(2_000_000_000)
  ensure(found == 2_000_000_007 and cursor.position == 5_000_000, "a far seek in a shifted list")

  // This would take hours if a shift went over the list, whether it's refused or not.
  var refused = 0
  for _ in 0..10_000_000 {
    view = view.shift(1)
    _ = view.shift(300_000_000) catch OutOfRange.too_high { refused += 1 }
  }

  ensure(view.first() == 10_000_007 and refused == 10_000_000, "shifting a long list many times")
  ensure(multiples.view().last() == 3_999_999_600, "the list that was shifted")
}

fn check_many_slices() {
  values = List.filled_by(4_000_000, i => u32(300 * i))
  multiples = Packed.of(values)
  var written = List<u8>(), encoded = List<u8>(), slices = List<View>()
  slicing = best_of(runs, () => {
    written.clear()
    slices.clear()
    var cursor = multiples.view().cursor()
    while cursor.remaining() > 0 {
      slice = cursor.next_slice(128)
      slice.write_frame(edit written)
      slices.push(slice)
    }

    written.size
  }).best

  encoding = best_of(runs, () => {
    encoded.clear()
    for batch in values.chunks(128) { sorted.encode_frame_into(batch, edit encoded) }
    encoded.size
  }).best

  ensure(slices.size == 31_250 and slices.all(slice => slice.size == 128), "the slices' sizes")
  (second, last) = (slices[1], slices[31_249])
  ensure(second.first() == 38_400 and second.last() == 76_500, "the second slice")
  ensure(last.first() == 1_199_961_600 and last.last() == 1_199_999_700, "the last slice")
  ensure(written.size == 9_187_060 and written == encoded, "the slices' frames")
  ensure(slicing < encoding * 20, "taking slices took {slicing}, and encoding them {encoding}")
}

type Move = next | skip | read | seek | next_slice

// Times going through 20,000 values from `start`, by moves of about `count` each.
fn time_moves(view: View, values: [u32], start: Size, move: Move, count: Size) -> Duration {
  var placed = view.cursor(), buffer = List.filled(count, u32(0))
  placed.skip(start)
  best_of(runs, () => {
    var cursor = copy placed
    while cursor.position < start + 20_000 {
      match move {
        :next => for _ in 0..count { _ = cursor.next() }
        :skip => cursor.skip(count)
        :read => _ = cursor.read(edit buffer)
        :seek => _ = cursor.seek(values[cursor.position + count] + 1)
        :next_slice => {
          slice = cursor.next_slice(count)
          ensure(slice.last() == values[cursor.position - 1], "a slice's last value")
        }
      }
    }

    ensure(cursor.next() == values[cursor.position - 1], "the value after many moves")
    cursor.position
  }).best
}

// No move of a cursor takes longer for being far into the list. One that went back over the list
// would take about 200 times as long there.
fn check_far_moves(widest: Int, edit rng: random.Rng) {
  packed = Packed.of(any_values(2_100_000, widest, edit rng))
  later = packed.view().slice(rng.below(100), packed.size) else panic("it's inside the list")
  for view in [packed.view(), later.shift(-Int(later.first() else 0))] {
    values = view.values()
    for move in Move.all {
      for width in reverse 1..=10 {
        count = rng.between(1 << (width - 1), (1 << width) - 1)
        start = rng.below(100)

        // A busy machine can slow down between the two timings, but hardly ever three times over.
        for attempt in 1..=3 {
          near = time_moves(view, values, start, move, count)
          far = time_moves(view, values, 2_000_000 + start, move, count)
          if far < near * 10 + 100us { break }
          ensure(attempt < 3, "{move} by {count} took {far} far in, and {near} at first")
        }
      }
    }
  }
}

// Each of these steps is small, so this would take hours if one went over the whole list.
fn check_small_steps(steps: Size) {
  var packed = Packed.new(), refused = 0
  for step in 0..steps {
    value = u32(3 * step + 1)
    packed.push(value)
    packed.extend([value, value + 1])
    packed.append(Packed.of([value + 1, value + 2]).view())
    packed.extend([value + 2, value]) catch OutOfOrder(_) { refused += 1 }
    ensure(packed.view().first() == 1 and packed.view().last() == value + 2, "a list's ends")
  }

  ensure(packed.size == 5 * steps and refused == steps, "building a list in small steps")
}

fn main() -> u8 {
  largest = Env.args().first()?.to_int() else {
    Log.line("usage: sorted SIZE")
    return 2
  }

  var rng = random.new(1)
  for size in 0..2000 {
    for widest in [2, 256, 260, 1000, 1 << 20] { check_list(size, widest, edit rng) }
  }

  check_list(largest, 260, edit rng)
  check_largest_total()
  check_far_seek()
  check_long_shifts()
  for widest in [2, 260, 1000] { check_far_moves(widest, edit rng) }
  check_many_slices()
  check_small_steps(1_000_000)
  Console.print("ok")
  0
}
