// Times each call on lists of a few sizes. The values' lengths are random, from one to four bytes.
import groupvarint { Packed, View }
import random
import ./timing { best_of }

// Each timing covers this many values, and the best of several is reported.
const values_per_round = 10_000_000
const rounds = 7

// Short lists are many and different, or the processor would learn their branches.
fn list_count(size: Size) -> Size { max(1, 100_000 / size) }

// `call` is given the number of the list to work on.
inline fn report<E>(name: Str, size: Size, call: fn(Int) -> Int fails E) fails E {
  passes = values_per_round / (size * list_count(size))
  timing = best_of(rounds, () => {
    var checksum = 0
    for _ in 0..passes {
      for list in 0..list_count(size) { checksum = checksum +% call(list) }
    }

    checksum
  })

  timing.print_per_value(name, values_per_round)
}

fn random_lists(size: Size) -> List<List<u32>> {
  var rng = random.new(1)
  List.filled_by(list_count(size), _ => {
    List.filled_by(size, _ => u32(rng.below(1 << (8 * rng.between(1, 4)))))
  })
}

fn time_lists_of(size: Size) {
  lists = random_lists(size)
  encoded = lists.map(values => groupvarint.encode(values))
  var views = List<View>()
  for bytes in encoded { views.push(View.parse(bytes)) }

  var message = List<u8>(), buffer = List.filled(size, u32(0))
  Console.print("{size.with_commas()} values")
  report("encode", size, i => groupvarint.encode(lists[i]).size)
  report("encode_into", size, i => {
    message.clear()
    groupvarint.encode_into(lists[i], edit message)
    message.size
  })

  report("push", size, i => {
    var packed = Packed.new()
    for value in lists[i] { packed.push(value) }
    packed.data.size
  })

  report("decode", size, i => groupvarint.decode(encoded[i])[size - 1])
  report("parse", size, i => View.parse(encoded[i]).size)
  report("decode_into", size, i => {
    views[i].decode_into(edit buffer)
    buffer[size - 1]
  })

  report("next", size, i => {
    var sum = 0
    for value in views[i].cursor() { sum += value }
    sum
  })

  report("skip to the last", size, i => {
    var cursor = views[i].cursor()
    cursor.skip(size - 1)
    cursor.next() else panic("the list is short")
  })

  report("join, unaligned", size, i => {
    var cursor = views[i].cursor()
    first = cursor.next_slice(1)
    groupvarint.join([cursor.next_slice(size - 1), first]).data.size
  })
}

// If these were in `time_lists_of`, it would be too large to have `next` inlined.
fn time_frames_of(size: Size) {
  lists = random_lists(size)
  frames = lists.map(values => {
    var frame = List<u8>()
    groupvarint.encode_frame_into(values, edit frame)
    frame
  })

  var views = List<View>(), message = List<u8>()
  for bytes in frames { views.push(View.parse_frame(bytes).0) }

  report("encode_frame_into", size, i => {
    message.clear()
    groupvarint.encode_frame_into(lists[i], edit message)
    message.size
  })

  report("write", size, i => {
    message.clear()
    views[i].write(edit message)
    message.size
  })

  report("write_frame", size, i => {
    message.clear()
    views[i].write_frame(edit message)
    message.size
  })

  report("parse_frame", size, i => View.parse_frame(frames[i]).0.size)
}

fn main() {
  for size in [10, 1000, 10_000_000] {
    time_lists_of(size)
    time_frames_of(size)
  }
}
