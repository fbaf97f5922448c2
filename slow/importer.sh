#!/bin/sh
# Adds the package to a program of someone else's, which has to get no warning from it, prove that
# its calls can't panic, and release. An importer proves the guards of inline functions again, so the
# package's own proof doesn't show this.
set -e

package=$(cd "$(dirname "$0")/.." && pwd)
folder=$(mktemp -d)
trap 'rm -rf "$folder"' EXIT
stet new "$folder/importer" tool empty
cd "$folder/importer"
stet add "$package" local/groupvarint

rm -f src/main.tests
cat > src/main.stet <<'END'
import local/groupvarint { BadFrame, Packed, View }
import local/groupvarint/sorted

fn rebuild(bytes: [u8]) -> List<u8> {
  claim never panics

  (view, _) = View.parse_prefix(bytes)
  var packed = Packed.new(), cursor = View.parse(bytes).cursor(), buffer = [u32(0); 2]
  if cursor.next() is some(value) { packed.push(value) }
  packed.append(cursor.next_slice(1))
  count = cursor.read(edit buffer)
  packed.extend(buffer[..count])
  cursor.skip(1)
  if view.get(4) is some(value) { packed.push(value) }
  for value in copy cursor { packed.push(value) }
  while cursor.next() is some(value) {
    cursor.skip(value)
    packed.append(view.slice(cursor.position, view.size) else break)
  }

  apart = View.from_streams(packed.size, packed.control, packed.data)
  front = apart.slice(0, 0) else apart
  var out = List<u8>()
  groupvarint.join([front, Packed.of(apart.values()).view()]).view().write(edit out)
  groupvarint.encode(groupvarint.decode(out))
}

// Copies the whole frames of a message that may still be arriving.
fn forward(message: [u8]) -> List<u8> {
  claim never panics
  claim terminates

  var out = List<u8>(), rest = message
  while not rest.is_empty() {
    (view, after) = View.parse_frame(rest) catch BadFrame.short(_) { break }
    view.write_frame(edit out)
    rest = after
  }

  groupvarint.encode_frame_into([], edit out)
  out
}

// Returns the first sorted frame's values that are also in the second, after a round of every call.
fn common(message: [u8]) -> List<u32> {
  claim never panics

  (first, rest) = View.parse_frame(message)
  view = sorted.View.open(first)
  var packed = sorted.Packed.new(), cursor = view.cursor(), buffer = [u32(0); 2]
  if cursor.seek(view.first() else 0) is some(value) { packed.push(value) }
  cursor.skip(1)
  packed.append(cursor.next_slice(1))
  count = cursor.read(edit buffer)
  packed.extend(buffer[..count])
  for value in copy cursor { packed.push(value) }
  for target in view.values() {
    if cursor.seek(target) is none { break }
  }

  empty = view.slice(0, 0) else view
  packed.append(empty.shift(-9))
  var out = List<u8>()
  sorted.join([empty, packed.view().shift(-5).shift(5)]).view().write_frame(edit out)
  sorted.intersect(
    sorted.View.open(View.parse_frame(out).0),
    sorted.View.open(View.parse_frame(rest).0),
  )
}

fn main() {
  var bytes = List<u8>()
  groupvarint.encode_into([7, 300, 70_000, 9, 20_000_000, 0], edit bytes)
  var message = List<u8>()
  groupvarint.encode_frame_into(groupvarint.decode(rebuild(bytes)), edit message)
  message.extend([9, 4])
  Console.print("{groupvarint.decode(View.parse_frame(forward(message)).0.to_bytes())}")

  var index = List<u8>()
  sorted.encode_frame_into([5, 9, 9, 300, 70_000], edit index)
  sorted.encode_frame_into([9, 10, 70_000], edit index)
  Console.print("{common(index)}")
}
END

stet check -v 2>&1 | tee check.txt
if grep -q warning check.txt; then exit 1; fi
stet release
test "$(out/main)" = "[7, 300, 70000, 9, 20000000, 0]
[9, 70000]"
