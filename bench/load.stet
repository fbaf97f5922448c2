// Times the work of a message writer and an index writer. Of their values, 80% take one byte, 14%
// two, 4% three and 2% four.
//
// The messages are a million lists of 1 to 40 values. They're written one after another, and then
// checked and decoded.
//
// The index has 100,000 lists, and the nth has 2,000,000 / n values. Half are written whole, and
// half a value at a time. It's opened, and read whole, in batches, singly and with skips. Then
// 20,000 values are fetched from its longest lists, and each list is written again without one
// range.
//
// The argument is the number of rounds. It prints each job's best time, and a checksum to compare
// builds by.
import groupvarint { Packed, View }
import random
import ./timing { Timing }

const message_count = 1_000_000
const list_count = 100_000
const fetch_count = 20_000

// Many lists, one after another. The nth is at starts[n]..starts[n + 1].
type Lists { values: List<u32>, starts: List<Int> }

fn Lists.generate(sizes: [Int], edit rng: random.Rng) -> Lists {
  var starts: List<Int> = [0]
  for i, size in sizes { starts.push(starts[i] + size) }
  Lists { values: List.filled_by(starts[sizes.size], _ => any_value(edit rng)), starts }
}

fn Lists.count(self) -> Int { @starts.size - 1 }
fn Lists.list(self, n: Int) -> [u32] { @values[@starts[n]..@starts[n + 1]] }

fn any_value(edit rng: random.Rng) -> u32 {
  u32(match rng.below(100) {
    0..=79 => rng.between(0, 0xff)
    80..=93 => rng.between(0x100, 0xffff)
    94..=97 => rng.between(0x1_0000, 0xff_ffff)
    else => rng.between(0x100_0000, 0xffff_ffff)
  })
}

fn any_skip(edit rng: random.Rng) -> Int {
  rng.between(0, if rng.below(10) == 0 { 500 } else { 15 })
}

type Form = bare | framed

// This and `read_messages` are inline so that neither tests the form as it runs.
inline fn write_messages(messages: Lists, form: Form, edit out: List<u8>) -> Int {
  out.clear()
  for n in 0..messages.count() {
    match form {
      :bare => groupvarint.encode_into(messages.list(n), edit out)
      :framed => groupvarint.encode_frame_into(messages.list(n), edit out)
    }
  }

  out.size
}

inline fn read_messages(bytes: [u8], form: Form, edit buffer: [u32]) -> Int {
  var rest = bytes, sum = 0
  while not rest.is_empty() {
    (view, after) = match form {
      :bare => View.parse_prefix(rest)
      :framed => View.parse_frame(rest)
    }

    view.decode_into(edit buffer[..view.size])
    sum += buffer[view.size - 1]
    rest = after
  }

  sum
}

fn write_index(lists: Lists, edit out: List<u8>) -> Int {
  out.clear()
  for n in 0..lists.count() {
    if n % 2 == 0 {
      groupvarint.encode_into(lists.list(n), edit out)
    } else {
      var packed = Packed.new()
      for value in lists.list(n) { packed.push(value) }
      packed.view().write(edit out)
    }
  }

  out.size
}

fn open_index(bytes: [u8]) -> List<View> {
  var views = List<View>(), rest = bytes
  while not rest.is_empty() {
    (view, after) = View.parse_prefix(rest)
    views.push(view)
    rest = after
  }

  views
}

fn decode_whole(views: [View], edit buffer: [u32]) -> Int {
  var sum = 0
  for view in views {
    view.decode_into(edit buffer[..view.size])
    sum += buffer[view.size - 1]
  }

  sum
}

fn read_in_batches(views: [View]) -> Int {
  var sum = 0, batch = [u32(0); 128]
  for view in views {
    var cursor = view.cursor()
    while cursor.remaining() > 0 {
      count = cursor.read(edit batch)
      sum += batch[count - 1]
    }
  }

  sum
}

fn walk(views: [View]) -> Int {
  var sum = 0
  for view in views {
    for value in view.cursor() { sum += value }
  }

  sum
}

fn walk_with_skips(views: [View], skips: [Int]) -> Int {
  var sum = 0, turn = 0
  for view in views {
    var cursor = view.cursor()
    while cursor.next() is some(value) {
      sum += value
      cursor.skip(skips[turn])
      turn = if turn + 1 == skips.size { 0 } else { turn + 1 }
    }
  }

  sum
}

fn fetch(views: [View], places: [(Int, Int)]) -> Int {
  places.sum(((n, position)) => Int(views[n].get(position) else panic("it's in the list")))
}

fn remove_ranges(views: [View], ranges: [(Int, Int)], edit out: List<u8>) -> Int {
  out.clear()
  for n, view in views {
    (start, end) = ranges[n]
    front = view.slice(0, start) else panic("it's in the list")
    back = view.slice(end, view.size) else panic("it's in the list")
    groupvarint.join([front, back]).view().write(edit out)
  }

  out.size
}

// Each job has a row, in the order that they first ran.
type Timings { by_job: Map<Text, Timing> = Map() }

fn Timings.of(edit self, job: Str) -> edit Timing { @by_job.get_or_insert(job, Timing {}) }

fn Timings.print(self) {
  for job, timing in @by_job { timing.print(job) }
}

fn Timings.total(self) -> Duration {
  var total = 0s
  for _, timing in @by_job { total += timing.best }
  total
}

fn hash(bytes: [u8]) -> Int {
  var sum = 0
  for byte in bytes { sum = sum *% 31 +% Int(byte) }
  sum
}

fn main() {
  rounds = Env.args().first()?.to_int() else 20

  var rng = random.new(1)
  messages = Lists.generate(List.filled_by(message_count, _ => rng.between(1, 40)), edit rng)
  lists = Lists.generate(List.filled_by(list_count, n => 2_000_000 / (n + 1)), edit rng)
  skips = List.filled_by(100_000, _ => any_skip(edit rng))
  places = List.filled_by(fetch_count, _ => {
    n = rng.below(100)
    (n, rng.below(lists.list(n).size))
  })

  ranges = List.filled_by(list_count, n => {
    (a, b) = (rng.between(0, lists.list(n).size), rng.between(0, lists.list(n).size))
    (min(a, b), max(a, b))
  })

  var mail = List<u8>(), index = List<u8>(), shortened = List<u8>(), jobs = Timings {}
  var buffer = List.filled(lists.list(0).size, u32(0))
  for _ in 0..rounds {
    jobs.of("write messages").add_run(() => write_messages(messages, :bare, edit mail))
    jobs.of("read messages").add_run(() => read_messages(mail, :bare, edit buffer))
    jobs.of("write the index").add_run(() => write_index(lists, edit index))
    jobs.of("open").add_run(() => open_index(index).size)
    views = open_index(index)
    jobs.of("decode whole").add_run(() => decode_whole(views, edit buffer))
    jobs.of("read by 128").add_run(() => read_in_batches(views))
    jobs.of("walk").add_run(() => walk(views))
    jobs.of("walk with skips").add_run(() => walk_with_skips(views, skips))
    jobs.of("fetch").add_run(() => fetch(views, places))
    jobs.of("remove ranges").add_run(() => remove_ranges(views, ranges, edit shortened))
  }

  jobs.print()
  Timing { best: jobs.total(), checksum: hash(mail) ^ hash(index) ^ hash(shortened) }.print(
    "in all"
  )

  // The same messages as frames, which aren't part of a round.
  var framed = Timings {}
  for _ in 0..rounds {
    framed.of("write frames").add_run(() => write_messages(messages, :framed, edit mail))
    framed.of("read frames").add_run(() => read_messages(mail, :framed, edit buffer))
  }

  framed.print()
}
