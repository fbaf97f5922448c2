// Keeps an index of how many bytes each of a log's records takes. Most are small, and a few are
// huge.
import groupvarint { Packed, View }

fn main() {
  // A writer adds sizes one at a time, or in batches.
  var monday = Packed.of([120, 87, 70_000, 254, 3, 19_500_000])
  monday.push(512)
  saved = monday.view().to_bytes()
  Console.print("{monday.size} sizes take {saved.size} bytes, instead of {4 * monday.size}")

  // A reader checks the bytes once. After that, nothing can fail.
  index = View.parse(saved)
  var cursor = index.cursor()
  cursor.skip(2)
  if cursor.next() is some(size) { Console.print("record 2 has {size} bytes") }

  // Lists are sliced and joined without being decoded.
  tuesday = Packed.of([41, 300])
  latest = index.slice(4, 7) else panic("Monday has seven records")
  Console.print("the last five have {groupvarint.join([latest, tuesday.view()]).view().values()}")

  _ = groupvarint.decode(saved[..saved.size - 1]) catch damage {
    Console.print("a truncated copy is rejected: {damage}")
  }
}
