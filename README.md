# groupvarint
This Stet package stores lists of u32s, with each value in the fewest whole bytes that hold it, from one to four. It suits messages and indexes whose numbers are mostly small but sometimes large. The lengths are kept apart from the data, so one vector instruction decodes four values, and you can skip, slice and join without decoding anything. If your numbers are signed, apply zigzag to them first.

## Which form to choose
- **Choose a frame to put a list in a message,** or anywhere else that other bytes follow it. A frame is a list with its size in front, so the reader knows where it ends, and whether all of it has arrived.
- **Choose a bare list when you already know its size,** as when it fills a file or a database field. It saves the bytes of the size, usually one or two.
- **Choose a sorted list when the values never go down,** as with an index's document numbers. It stores the gaps between the values, which are smaller, and it can seek and intersect. It can be written as a frame or bare. Any other list is called a plain list here.

## Using it
Add this folder to your program with `stet add DIR local/groupvarint`. Each example is a whole src/main.stet, which `stet run src/main.stet` runs.

The first writes two lists into a message as frames, and reads them back. A `View` borrows a list whose bytes have been checked, so reading it can't fail.

    import local/groupvarint { View }

    fn main() {
      var message = List<u8>()
      groupvarint.encode_frame_into([7, 300, 70_000, 9], edit message)
      groupvarint.encode_frame_into([1, 2], edit message)

      var rest = message[..]
      while not rest.is_empty() {
        (view, after) = View.parse_frame(rest)  // This fails if it finds damage.
        Console.print("{view.values()}")        // [7, 300, 70000, 9], and then [1, 2]
        rest = after
      }
    }

The second works on a bare list. A `Cursor` moves forward through a View, and a `Packed` owns a list that can grow.

    import local/groupvarint { Packed, View }

    fn main() {
      bytes = groupvarint.encode([7, 300, 70_000, 9])
      view = View.parse(bytes)

      var cursor = view.cursor()
      cursor.skip(2)
      Console.print("{cursor.next() else panic("there are four")}")  // 70000

      middle = view.slice(1, 3) else panic("there are four")
      var joined = groupvarint.join([middle, Packed.of([1]).view()])
      joined.push(2)
      Console.print("{joined.view().values()}")  // [300, 70000, 1, 2]
    }

The third searches an index. The module `sorted` has its own `Packed`, `View` and `Cursor`, which take and give true values, never gaps.

    import local/groupvarint { View }
    import local/groupvarint/sorted

    fn main() {
      // Write each word's document numbers as a frame. This fails if they go down.
      var index = List<u8>()
      sorted.encode_frame_into([1000, 1003, 1003, 1300, 70_000], edit index)
      sorted.encode_frame_into([3, 1003, 70_000], edit index)

      // Check each frame's bytes, and open its list as gaps.
      (first, rest) = View.parse_frame(index)
      (second, _) = View.parse_frame(rest)
      otters = sorted.View.open(first)
      herons = sorted.View.open(second)

      var cursor = otters.cursor()
      if cursor.seek(1004) is some(document) {
        Console.print("{document} is at {cursor.position}")  // 1300 is at 3
      }

      Console.print("{sorted.intersect(otters, herons)}")    // [1003, 70000]
    }

demo/main.stet is a longer example. Before you rely on the package, read the [warnings](#warnings).

## What's proved, and what's only tested
These are proved for every input, of the code that's built, including its vector code.

For plain and sorted lists alike:
- **Values come back as they were stored,** in order, whichever calls write and read them. Writing into a message leaves what was there.
- **Every value or gap takes the fewest whole bytes that hold it,** and at least one. Every way of writing a list gives the same bytes, so slices and joins have the bytes of their values written afresh.
- **Skipping lands on the same value as reading one at a time.** So do `read` and `next_slice`, which give the values that they pass. A cursor moves as far as it's asked to, or to the end of the list. `get` and `slice` return none exactly when they're asked for something outside it.
- **No bytes and no values make the package panic or hang.** It can still run out of memory, and two [mistakes in a call](#warnings) panic.
- **Checking bytes allocates nothing,** whatever count or size they start with. Nor do `open`, `slice`, `shift`, `get`, `first`, `last`, `decode_into` or a cursor's moves. That isn't promised in JavaScript.

For bytes that you're given:
- **The encoding of any values is accepted, and nothing else is.** That goes for `decode`, `parse` and `from_streams`, so they reject lengths that disagree with the data. `parse_prefix` accepts whatever starts with an encoding, and returns exactly the bytes that follow it. All four name the first fault, in the order under [Failures](#failures). `decode` returns at most four values for every five bytes that it's given.
- **Frames read back in order, and nothing else is accepted as a frame.** `parse_frame` returns exactly the bytes after the frame, and also names the first fault. However a frame's list is changed, it's rejected unless it's still a whole list of that size, whatever follows it.
- **A good frame that's truncated anywhere is short.** It asks for at least one more byte, but never for more than it still lacks. An unfinished size is bad only if no more bytes could make it valid.

For plain lists:
- **Skipping never calls the decoder.** That goes for `skip`, `next_slice` and `slice`, and `get` decodes at most one value.

For sorted lists:
- **The values never go down or wrap around,** and their bytes are those of the plain list of their gaps. Writing, building and joining fail exactly when a value would go down. They name the first, and leave your message or list as it was.
- **`open` fails exactly when the gaps add up to more than 4,294,967,295,** and names the first value that would. Otherwise each value is the true sum of the gaps up to it.
- **Seeking lands on the same value and position as reading one at a time.** It passes only values below its target, and returns none only at the end.
- **`next_slice` gives the same values and bytes as the slice at those positions,** and the cursor goes on from its end.
- **A shift adds exactly its offset to each value, and decodes at most one gap.** It fails exactly when a value wouldn't fit in a u32, and says at which end. Its result is a sorted list like any other, and the list that you shifted stays as it was.
- **An intersection is in order,** and has each value as many times as the list that has fewer of it.

These are only tested:
- A plain cursor's `skip` needs nothing but the lengths.
- A shift, `first` and `last` take the same time however long the list is, and a sorted cursor's moves are no slower far into it.
- A message and a batch need no more spare room than [Memory](#memory) says. The other figures on this page were only measured.
- Each failure's message has the right words.

The proofs trust the compiler, and what Stet's library says of itself, which includes LEB128 and each vector instruction. So the tests also compare the package with a slow, simple version, and run the real instructions on every u32 and on lists of 20 million values, with and without AVX-512.

## Warnings
- **There's no checksum, even in a frame.** Damaged bytes that happen to be another valid list are accepted, and give wrong values. A changed data byte usually does that, and in a sorted list it changes every later value too. Lost data bytes, or length errors that cancel out, can also pass. To catch those, give your message a checksum.
- **`parse_prefix` can miss a damaged length, or lost bytes.** It reads a bare list from the front of a message, and has only the lengths to tell it where that ends. So it may take too few bytes, or some of those that follow, and return wrong values. If a message could be damaged, use frames.
- **Retrying `parse_prefix` as bytes arrive is slow.** Each try goes over all that has come so far, so a list that's twice as long takes four times as long. With a try after every 1,400 bytes, 5 million values of 300 take 2.2 s. As a frame they take under 1 ms, since `parse_frame` reads only the size until the whole list is there.
- **Put your own limit on the size that a short frame asks for,** since it comes from the sender.
- **Two mistakes in a call panic.** One is giving `decode_into` a buffer of the wrong size. The other is giving a cursor a count that's negative or above 2^56, such as `Int.max_value()`, so pass `remaining()` for all the rest.
- **Use a cursor to visit many places, or to take many slices.** On a plain list, each `get` and `slice` adds up lengths from the nearer end, or from one of three places that were noted when a long list was checked. On a sorted list, each adds up the gaps from the start. Taking 4 million multiples of 300 in sorted slices of 128, and writing each as a frame, takes 4 ms by `next_slice` and 16 s by `slice`.
- **Nothing in the bytes says that a list is sorted.** Any plain list opens as gaps if their total fits. A plain slice of gaps opens as a list of its own, which starts from zero, so slice the sorted View to keep the values.
- **A program that says `must not panic` can't be released if it parses or decodes a list,** since that line can't use a package's proofs. Write `must only panic explicitly` instead, and put `claim never panics` on your function, which can use them. Or copy the package's source into your own, and import it by path. slow/importer.sh checks that such a claim is proved, and that a program gets no warnings from the package. It takes about 40 seconds, or 100 if Stet has nothing cached.

## Calls
### Plain lists
| To | Call |
|-|-|
| Write a frame | `encode_frame_into(values, edit out)` or `view.write_frame(edit out)` |
| Read a frame, and get what follows it | `View.parse_frame(bytes)` |
| Turn values into a bare list, and back | `encode(values)`, `decode(bytes)` |
| Check a bare list without decoding it | `View.parse(bytes)` |
| Put a bare list in a message, and read it | `encode_into(values, edit out)` or `view.write(edit out)`, and `View.parse_prefix(bytes)` |
| Build a list | `Packed.new()` or `Packed.of(values)`, then `push(value)`, `extend(values)` and `append(view)`. `view()` reads it |
| Store the two streams apart | A Packed's `size`, `control` and `data`, and `View.from_streams(count, control, data)` |
| Read a View | `size`, `values()`, `decode_into(edit out)`, `get(position)`, `to_bytes()` |
| Move through one | `view.cursor()`, then `next()` or `for`, `skip(count)`, `read(edit buffer)`, `next_slice(count)`, `position`, `remaining()` |
| Slice and join | `view.slice(start, end)`, `join(views)` |

`skip`, `read` and `next_slice` stop at the end of the list, and their result says how far they got. A slice copies nothing. Your own claims can name a list's values as `items()`, and those that a cursor has yet to pass as `ahead()`.

### Sorted lists
The module `sorted` has `encode`, `encode_frame_into` and `join`, and the same calls to build a list and to move through one. Its Packed has a `size`, and its View has `size`, `values`, `get`, `slice`, `to_bytes` and `write_frame`. It adds these:

| To | Call |
|-|-|
| Open any plain View as gaps | `View.open(gaps)` |
| Read either end | `view.first()`, `view.last()` |
| Move to a value | `cursor.seek(target)` |
| List the values that are in both of two Views | `intersect(first, second)` |
| Add an offset to every value | `view.shift(offset)` |

`seek` moves to the first value still ahead that's at or above the target, and returns it without passing it. It never moves back. If there's no such value, it goes to the end and returns none.

`shift` copies nothing, and its offset is any Int that keeps the list's values in a u32. It's how an index merges and splits segments:

    import local/groupvarint/sorted

    fn main() {
      // Each segment numbers its documents from 0, and the first has 100 of them.
      first = sorted.Packed.of([2, 7, 99])
      second = sorted.Packed.of([0, 5, 40])
      merged = sorted.join([first.view(), second.view().shift(100)])
      Console.print("{merged.view().values()}")      // [2, 7, 99, 100, 105, 140]

      // To split them again, slice the list and lower the later slice.
      later = merged.view().slice(3, 6) else panic("there are six")
      Console.print("{later.shift(-100).values()}")  // [0, 5, 40]
    }

## The format
A bare list is its count in LEB128, the control stream, and then the data stream. The two streams are laid out as in Stream VByte. Each control byte has four lengths, less one, starting from its lowest bits, and values are little-endian.

    [7, 300, 70000, 9]   04   00_10_01_00   07  2c 01  70 11 01  09
                      count   control       data

A frame is a list's size in bytes, in LEB128, and then that bare list. The size takes one byte for a list of up to 127 bytes, and two up to 16,383.

    [7, 300, 70000, 9]   09   04 24 07 2c 01 70 11 01 09
                       size   list

A sorted list's values may repeat. It's stored as exactly the plain list of its gaps, which are its first value, and then each value less the one before.

## Failures
Bytes are rejected for the first of these faults. Only `parse_frame` gives the first two.

| Failure | Why |
|-|-|
| `BadFrame.bad_size` | The frame's size is padded or above 2^56, or it's unfinished and can only end up that way |
| `BadFrame.short(sizes)` | The size calls for `sizes.expected` bytes after it, and there are only `sizes.found`. Or the bytes stop before the size ends |
| `Damaged.bad_count` | The list's count is missing, unfinished, padded or above 2^56 |
| `Damaged.control_size(sizes)` | The control stream is the wrong size for the count |
| `Damaged.stray_length` | There's a length for a value past the end |
| `Damaged.data_size(sizes)` | The lengths don't add up to the data |
| `Damaged.overlong(position)` | This is the first value that takes more bytes than it needs |

A receiver can wait on `short`, and take any other failure for damage. Until the size ends, `expected` is the smallest valid size above zero that it could become, and `found` is 0. So no bytes at all want 1, and `80` wants 128. Waiting for `expected - found` more bytes never runs into the next frame, though this one may then still be short.

Sorted lists have three more failures.

| Failure | From | What it says |
|-|-|-|
| `sorted.OutOfOrder` | Writing, building or joining | Its `position` is where the first value that goes down would have been in the whole list |
| `sorted.Overflow` | `View.open` | Its `position` is that of the first value that would be too large |
| `sorted.OutOfRange` | `shift` | It's `too_low` if the first value would be below 0, and `too_high` if the last would pass 4,294,967,295 |

## Speed
The times are for one core of a 2 GHz Xeon with AVX-512. To measure your own machine, build a benchmark with `stet build bench/main.stet -o tmp/bench`, and run tmp/bench.

### Plain lists
bench/main.stet gives these nanoseconds a value, for values of random lengths.

| Values in the list | 10 | 1,000 | 10 million |
|-|-:|-:|-:|
| `encode_into` | 0.9 | 0.32 | 0.50 |
| `encode_frame_into` | 1.6 | 0.42 | 0.97 |
| `push` | 3.5 | 2.3 | 2.4 |
| `View.parse` | 1.1 | 0.26 | 0.30 |
| `View.parse_frame` | 1.2 | 0.26 | 0.30 |
| `decode_into` | 2.6 | 0.23 | 0.51 |
| `next` | 2.4 | 1.1 | 1.1 |
| `skip`, to the last value | 0.7 | 0.02 | 0.01 |

bench/load.stet gives these nanoseconds a message, for messages of 1 to 40 values that are mostly small.

| Message | Write | Check and decode |
|-|-:|-:|
| Bare | 16 | 21 |
| Bare, with only AVX2 | 62 | 38 |
| A frame | 23 | 23 |
| A frame, with only AVX2 | 81 | 38 |

- **Short lists rely on AVX-512's masks.** Long lists take about the same time without them. A whole round of bench/load.stet, which also writes and reads an index, takes 143 ms, or 217 ms with only AVX2.
- **A frame costs most to write from values,** since they're read twice, first to find the size. A View knows its size, so `write_frame` takes about as long as `write`.
- **A list reads fastest with bytes after it,** as when `parse_frame` or `parse_prefix` finds it in a larger buffer.

### Sorted lists
bench/sorted.stet gives these milliseconds, for a list of two million values. "By hand" decodes a plain list of the gaps in batches, and adds them up.

| Gaps, at random | 1 to 100 (2.5 MB) | 1 to 261 (2.5 MB) | 1 to 1,000 (4 MB) |
|-|-:|-:|-:|
| `encode` | 3.7 | 3.2 | 3.7 |
| `push` each value | 8.9 | 8.6 | 9.0 |
| `join` two halves | 0.47 | 0.42 | 0.64 |
| Check the bytes, with `View.parse` | 0.11 | 0.28 | 0.26 |
| `View.open` | 0.23 | 0.64 | 0.45 |
| `values` | 2.2 | 1.9 | 2.1 |
| `seek` to the last value | 0.23 | 0.69 | 0.47 |
| `intersect` with 100 values, in either order | 0.24 | 0.67 | 0.47 |
| Either of those two by hand | 2.3 | 2.2 | 2.2 |
| `intersect` with a million values | 20 | 21 | 20 |
| The same by decoding both and merging them | 11 | 12 | 12 |
| `next`, through the list | 3.6 | 3.3 | 3.4 |
| `seek` to every value | 6.9 | 6.5 | 6.6 |
| `seek` to one value in 2, at random | 8.0 | 7.8 | 8.1 |
| `seek` to one in 4, at random | 5.5 | 5.7 | 5.6 |
| `seek` to one in 16, at random | 3.6 | 3.7 | 3.8 |
| `seek` to one in 100, at random | 1.4 | 1.8 | 1.7 |

- **`intersect` is quickest when one list is much shorter.** For two long lists whose values interleave, it's quicker to decode and merge them, if you have four bytes to spare for each value.
- **A far seek adds up a block of 32 gaps at a time,** and is quickest where they all take one byte. The middle column is the worst mix, with a longer gap in about half of the blocks. With only AVX2, seeks take at most a fifth longer.
- **Opening a list costs as much as seeking to its end,** so keep the View if you'll search it again.
- **A shift takes about 9 ns,** so merging two segments takes as long as joining them. Decoding the second, changing each value and encoding it again makes that 2.2 to 2.5 ms, for a million values each.

Some index and overflow checks still run in the built code, though they're proved never to fail.

## Memory
- **A `List` that you write into needs spare room,** of up to 150 bytes beyond what it's given.
- **A Packed keeps spare room too.** It makes room for 1.5 data bytes for each value of a batch, and 128 more even if the batch is empty. It starts with 64 if you `push`, and grows as a `List` does. `values()` and `decode` allocate at least 128 bytes.
- **Use `encode` or `to_bytes` to keep many short lists,** since they give their spare room back. A million lists of one value take 39 MB that way, and 229 MB from `Packed.of`. A plain View is 64 bytes.
- **Writing sorted values takes four more bytes for each,** for their gaps, until the call returns. That goes for `encode`, `encode_frame_into`, `Packed.of` and `extend`.
