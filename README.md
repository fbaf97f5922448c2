# groupvarint
Stores each u32 in the fewest whole bytes that hold it, from one to four. A caller with signed numbers applies zigzag first. It suits messages and indexes whose numbers are mostly small but sometimes large. The lengths are kept apart from the data, four to a control byte, so one 16-byte shuffle decodes four values, and a cursor can skip ahead without touching the data.

Add this folder to your program with `stet add DIR local/groupvarint`, and then:

    import local/groupvarint { Packed, View }

    fn main() {
      bytes = groupvarint.encode([7, 300, 70_000, 9])

      view = View.parse(bytes)               // Fails if the bytes are damaged.
      Console.print("{view.values()}")       // [7, 300, 70000, 9]

      var cursor = view.cursor()
      cursor.skip(2)
      Console.print("{cursor.next() else panic("there are four")}")  // 70000

      middle = view.slice(1, 3) else panic("there are four")
      joined = groupvarint.join([middle, Packed.of([1]).view()])
      Console.print("{joined.view().values()}")  // [300, 70000, 1]

      var message = List<u8>()               // In a message, give each list a frame.
      groupvarint.encode_frame_into([7, 8], edit message)
      middle.write_frame(edit message)
      (first, rest) = View.parse_frame(message)
      (second, _) = View.parse_frame(rest)
      Console.print("{first.values()} {second.values()}")  // [7, 8] [300, 70000]
    }

demo/main.stet is a longer example. For values that never go down, such as an index's document numbers, see [Sorted lists](#sorted-lists).

## Calls
A `Packed` owns a list and can grow. A `View` borrows one that has been checked, so reading it can't fail. A `Cursor` moves forward through a View.

| To | Call |
|-|-|
| Turn values into bytes, and back | `encode(values)`, `decode(bytes)` |
| Put a list inside a message, as a frame | `encode_frame_into(values, edit out)` or `view.write_frame(edit out)`. `View.parse_frame(bytes)` returns the list and what follows it |
| Do that with no frame (see the warnings below) | `encode_into(values, edit out)` or `view.write(edit out)`, and `View.parse_prefix(bytes)` |
| Build a list | `Packed.new()` or `Packed.of(values)`, then `push(value)`, `extend(values)` and `append(view)`. `view()` reads it |
| Store the two streams apart | A Packed's `size`, `control` and `data`, and `View.from_streams(count, control, data)` |
| Check bytes without decoding them | `View.parse(bytes)` |
| Read a View | `size`, `values()`, `decode_into(edit out)` for a buffer of the same size, `get(position)`, `to_bytes()` |
| Move through one | `view.cursor()`, then `next()` or `for`, `skip(count)`, `read(edit buffer)`, `next_slice(count)`, `position`, `remaining()` |
| Slice and join, without decoding | `view.slice(start, end)`, which copies nothing, and `join(views)` |

`get` and `slice` return none outside the list. They add up lengths from the nearer end, or from one of three places that were noted when a long list was checked, so use a cursor to visit many places in order. `skip`, `read` and `next_slice` stop at the end of the list, and their result says how far they got. A count that's negative or above 2^56, such as `Int.max_value()`, is the caller's bug, and panics, so pass `remaining()` for all the rest. A buffer of the wrong size for `decode_into` panics too.

## The format
A list is its count in LEB128, the control stream, and then the data stream. The two streams are laid out as in Stream VByte.

    [7, 300, 70000, 9]   04   00_10_01_00   07  2c 01  70 11 01  09
                      count   control       data

Each control byte has four lengths, less one, starting from its lowest bits. Values are little-endian. A list has only one encoding, and anything else fails with a `Damaged` that says why: a bad count, a stream of the wrong size, a length for a value past the end, or a value that takes more bytes than it needs. There's no checksum, so a changed data byte usually just gives another value.

**`parse_prefix` can miss a damaged length, or lost bytes.** It has only the lengths to tell it where a list ends, so it may take too few bytes, or some of those that follow, and return wrong values. `parse`, `decode` and `from_streams` reject lengths that don't add up to the bytes that they're given. So if a message could be damaged, use frames.

**Use frames for lists that arrive in pieces, too.** Each retry of `parse_prefix` starts again, and goes over all that has come so far, so a list that's twice as long takes four times as long. With a try after every 1,400 bytes, 5 million values of 300 take 2.2 s. As a frame they take under 1 ms, since `parse_frame` reads only the size until the whole list is there.

## Frames
A frame is a list's size in bytes, in the shortest LEB128, and then exactly the bytes that `encode` gives. The size takes one byte for a list of up to 127 bytes, and two up to 16,383.

    [7, 300, 70000, 9]   09   04 24 07 2c 01 70 11 01 09
                       size   list

`View.parse_frame` fails for the first of these:

| Failure | Why |
|-|-|
| `BadFrame.bad_size` | The size is padded or above 2^56, or it's unfinished and can only end up that way |
| `BadFrame.short(sizes)` | The size calls for `sizes.expected` bytes after it, and there are only `sizes.found`. Or the bytes stop before the size ends |
| A `Damaged` | `parse` gives this fault for the frame's list. So lengths that don't add up to its data are rejected, whatever follows the frame |

A good frame that's cut anywhere is `short`, so a receiver can wait on that and take any other failure for damage. It should put its own limit on `expected`, which comes from the sender. Until the size ends, `expected` is the smallest valid size above zero that it could become, and `found` is 0. So no bytes at all want 1, and `80` wants 128. Waiting for `expected - found` more bytes never runs into the next frame, though this one may then still be short.

**A frame is no checksum.** Changed or lost data bytes, or length errors that cancel out, can still pass and give wrong values. To catch those, give the message a checksum too.

## Speed
These are nanoseconds a value on one core of a 2 GHz Xeon with AVX-512, for values of random lengths. To measure your own machine, build the benchmark with `stet build bench/main.stet -o tmp/bench`, and run tmp/bench.

| Values in the list | 10 | 1,000 | 10 million |
|-|-:|-:|-:|
| `encode_into` | 0.9 | 0.32 | 0.50 |
| `encode_frame_into` | 1.6 | 0.42 | 0.97 |
| `push` | 3.5 | 2.3 | 2.4 |
| `View.parse` | 1.1 | 0.26 | 0.30 |
| `View.parse_frame` | 1.2 | 0.26 | 0.30 |
| `decode_into` | 2.6 | 0.23 | 0.51 |
| `next` | 2.4 | 1.1 | 1.1 |
| `skip`, to the last value | 0.7 | 0.02 | 0.01 |

bench/load.stet times a message writer and an index writer, whose values are mostly small. A message of 1 to 40 values takes 16 ns to write, and 21 ns to check and decode. A whole round takes 143 ms.

- **A frame costs most to write from values,** since they're read twice, first to find the size. As frames, those messages take 23 ns to write and 23 ns to check and decode, or 81 and 38 with only AVX2. A View knows its size, so `write_frame` takes about as long as `write`.
- **Short lists rely on AVX-512's masks.** With only AVX2, the messages without frames take 62 and 38 ns, and a round takes 217 ms. Long lists take about the same time either way.
- **A list reads fastest with bytes after it,** as when `View.parse_frame` or `parse_prefix` finds it in a larger buffer.
- **Lists keep some spare room.** A `List` that you write into needs up to 150 bytes beyond what it's given. A Packed makes room for 1.5 data bytes for each value of a batch, and 128 more even if the batch is empty. It starts with 64 if you `push`, and grows as a `List` does. `values()` and `decode` allocate at least 128 bytes. `encode` and `to_bytes` give theirs back, so use them to keep many short lists. A million lists of one value take 39 MB that way, and 229 MB from `Packed.of`. A View is 64 bytes.

## Sorted lists
A sorted list's values never go down, though they may repeat. It's stored as exactly the plain list of its gaps: its first value, and then each value less the one before. The module `sorted` takes and gives true values, never gaps.

    import local/groupvarint { View }
    import local/groupvarint/sorted

    fn main() {
      // Write each word's document numbers into an index, as a frame.
      var index = List<u8>()
      sorted.encode_frame_into([1000, 1003, 1003, 1300, 70_000], edit index)

      var growing = sorted.Packed.of([3, 1003])
      growing.push(70_000)                        // Fails if it's below 1003.
      growing.view().write_frame(edit index)

      // Check each list's bytes, and open them as gaps.
      (first, rest) = View.parse_frame(index)
      (second, _) = View.parse_frame(rest)
      otters = sorted.View.open(first)            // Fails if a value would be too large.
      herons = sorted.View.open(second)

      var cursor = otters.cursor()
      if cursor.seek(1004) is some(document) {
        Console.print("{document} is at {cursor.position}")  // 1300 is at 3
      }

      Console.print("{sorted.intersect(otters, herons)}")    // [1003, 70000]
    }

`sorted` has its own `Packed`, `View` and `Cursor`.

| To | Call |
|-|-|
| Write values | `encode(values)`, `encode_frame_into(values, edit out)` |
| Build a list | `Packed.new()` or `Packed.of(values)`, then `push(value)`, `extend(values)` and `append(view)`. It has a `size`, and `view()` reads it |
| Open any plain View as gaps | `View.open(gaps)` |
| Read a View | `size`, `values()`, `get(position)`, `first()`, `last()` |
| Write one | `view.to_bytes()`, `view.write_frame(edit out)` |
| Move through one | `view.cursor()`, then `next()` or `for`, `seek(target)`, `skip(count)`, `read(edit buffer)`, `next_slice(count)`, `position`, `remaining()` |
| Slice and join | `view.slice(start, end)`, which copies nothing, and `join(views)` |
| Add an offset to every value | `view.shift(offset)`, which copies nothing |
| Find the values that are in both of two | `intersect(first, second)` |

- `seek` moves to the first value still ahead that's at or above the target, and returns it without passing it. It never moves back. If there's none, it goes to the end and returns none.
- `intersect` returns a `List<u32>`, in order. A value comes as many times as it does in the list that has fewer of it.
- `next_slice` passes a count of values and returns them as a sorted View, which is just the slice at those positions. It copies nothing, and takes no longer for being far into the list.
- `get`, `slice`, `skip`, `read` and `next_slice` have the same edges as a plain list's. But `get` and `slice` add up the gaps from the start of the list, so use a cursor to visit many places or cut many pieces. `first` and `last` come at once.
- Nothing in the bytes says that a list is sorted. A plain slice of gaps opens as a list of its own, which starts from zero, so slice the sorted View to keep the values. As in any list, a changed data byte usually isn't noticed, and here it changes every later value too.

| Failure | From | Its `position` |
|-|-|-|
| `sorted.OutOfOrder` | Writing, building or joining. Your message or list is then as it was | Where the first value that's less than the one before it would have been in the whole list |
| `sorted.Overflow` | `View.open` | The first value that would pass 4,294,967,295 |
| `sorted.OutOfRange` | `shift` | It has none. It's `too_low` if the first value would be below 0, and `too_high` if the last would pass 4,294,967,295 |

These are milliseconds for a list of two million values, on the same machine as above. bench/sorted.stet measures them. "By hand" decodes a plain list of the gaps in batches, and adds them up.

| Gaps, at random | 1 to 100 (2.5 MB) | 1 to 261 (2.5 MB) | 1 to 1,000 (4 MB) |
|-|-:|-:|-:|
| `encode` | 3.7 | 3.2 | 3.7 |
| `push` each value | 8.9 | 8.6 | 9.0 |
| `join` two halves | 0.47 | 0.42 | 0.64 |
| Check the bytes, with `View.parse` | 0.11 | 0.28 | 0.26 |
| `View.open` | 0.23 | 0.64 | 0.45 |
| `values` | 2.2 | 1.9 | 2.1 |
| `seek` to the last value | 0.23 | 0.69 | 0.47 |
| `intersect` with 100 values, in either order | 0.24 | 0.67 | 0.47 |
| Either of those two by hand | 2.3 | 2.2 | 2.2 |
| `next`, through the list | 3.6 | 3.3 | 3.4 |
| `seek` to every value | 6.9 | 6.5 | 6.6 |
| `seek` to one value in 2, at random | 8.0 | 7.8 | 8.1 |
| `seek` to one in 4, at random | 5.5 | 5.7 | 5.6 |
| `seek` to one in 16, at random | 3.6 | 3.7 | 3.8 |
| `seek` to one in 100, at random | 1.4 | 1.8 | 1.7 |

- **A far seek adds up 32 gaps at a time,** and is quickest where they all take one byte. The middle column is the worst mix, with a longer gap in about half of those blocks. With only AVX2, seeks take at most a fifth longer.
- **Cut a list into blocks with a cursor's `next_slice`,** which takes time in line with the list's length. Cutting 4 million multiples of 300 into blocks of 128, and writing each as a frame, takes 4 ms. With a `slice` for each block, it takes 16 s.
- **Opening a list costs as much as seeking to its end,** so keep the View if you'll search it again.
- **Writing values takes four more bytes for each,** for their gaps, until the call returns. That goes for `encode`, `encode_frame_into`, `Packed.of` and `extend`.

### Merging and splitting segments
`shift` returns a View with an offset added to each value, and leaves the one that you shifted as it was. The offset is any Int that keeps the list's values in a u32. The result is a sorted list like any other, with the same positions.

    import local/groupvarint/sorted

    fn main() {
      // Each segment numbers its documents from 0, and the first has 100 of them.
      first = sorted.Packed.of([2, 7, 99])
      second = sorted.Packed.of([0, 5, 40])
      merged = sorted.join([first.view(), second.view().shift(100)])
      Console.print("{merged.view().values()}")      // [2, 7, 99, 100, 105, 140]

      // To split them again, slice the list and lower the later part.
      later = merged.view().slice(3, 6) else panic("there are six")
      Console.print("{later.shift(-100).values()}")  // [0, 5, 40]
    }

A shift takes about 9 ns, however long the list is. So merging two segments of a million values each takes as long as joining them: 0.3 ms with gaps of up to 261, and 0.55 ms with gaps of up to 1,000. Decoding the second, changing each value and encoding it again makes that 2.2 to 2.5 ms. bench/sorted.stet measures these too.

## What's proved, and what's tested
These are proved for every input, of the code that's built, including its vector code. For plain lists:
- **Values come back as they were stored,** in order, whether you add them by `encode`, `encode_into`, `push`, `extend`, `append` or `join`, and whether you read them by `decode`, `values`, `decode_into`, `get` or a cursor. Writing into a message leaves what was there.
- **Every value takes the fewest whole bytes that hold it,** and at least one. Every way of writing a list gives the same bytes.
- **Skipping lands on the same value as decoding one at a time.** So do `read` and `next_slice`, which return the values that they pass. A cursor moves as far as it's asked to, or to the end of the list. `get` and `slice` return none exactly when they're asked for something outside it.
- **Skipping never calls the decoder.** That goes for `skip`, `next_slice` and `slice`, and `get` decodes at most one value. It's only tested that `skip` needs nothing but the lengths.
- **The encoding of any values is accepted, and nothing else is.** That goes for `decode`, `parse` and `from_streams`, so they reject lengths that disagree with the data, a length for a value past the end, and a value with a needless byte. `parse_prefix` accepts whatever starts with an encoding, and returns exactly the bytes that follow it. All four name the first fault, in the order that NOTES.md gives. `decode` returns at most four values for every five bytes that it's given.
- **Frames read back in order with the values that were stored, and nothing else is accepted as a frame.** `encode_frame_into` and `write_frame` give the same bytes, and leave what was there. `parse_frame` returns exactly the bytes after the frame, and names the first fault in the order above. However a frame's list is changed, it's rejected unless it's still a whole list of that size, whatever follows it.
- **A good frame that's cut anywhere is short,** and asks for at least one more byte, but never for more than it still lacks. An unfinished size wants the smallest valid one above zero that it could become, and is bad only if there's none.
- **Slices and joins have the same bytes as their values encoded afresh.**

For sorted lists:
- **Values come back as they were stored, and never go down or wrap around,** whether you read them by `values`, `get`, `first`, `last` or a cursor. Their bytes and frames are those of the plain list of their gaps.
- **Writing, building and joining fail exactly when a value would go down.** They name the first, and leave your message or list as it was.
- **`open` fails exactly when the gaps add up to more than 4,294,967,295,** and names the first value that would. Otherwise each value is the true sum of the gaps up to it.
- **Seeking and skipping land on the same value as reading one at a time,** and at the same position. So does `read`. A seek passes only values below its target, and returns none only at the end.
- **Slices and joins have the same bytes as their values written afresh,** so each gap takes the fewest bytes. `get` and `slice` return none exactly when they're asked for something outside the list.
- **A piece that a cursor cuts has the same values and bytes as the slice at those positions,** wherever the cursor is, and the cursor goes on from its end. It's only tested that a cut takes no longer for being far into the list.
- **A shift adds exactly its offset to each value, at the same position.** It fails exactly when a value would be below 0 or above 4,294,967,295, and says which. All that's said here of sorted lists holds for its result, which has the same bytes as its values written afresh. The list that you shifted stays as it was.
- **A shift decodes at most one gap.** It's only tested that it takes the same time however long the list is.
- **An intersection is in order, and has each value as many times as the list that has fewer of it.**

For both:
- **No bytes and no values make the package panic or hang.** It can still run out of memory. Your call panics if it gives a cursor a count that's negative or above 2^56, or gives `decode_into` a buffer of the wrong size.
- **Checking bytes allocates nothing,** whatever count or size they start with. Nor do `open`, `slice`, `shift`, `get`, `first`, `last`, `decode_into` or a cursor's moves. That isn't promised in JavaScript.

format.stet and gaps.stet describe the format for the claims, and call none of the package. proved.stet says the main rules again without them, through the calls that you'd make. The lemmas are in proofs/. Your own claims can name a list's values as `items()`, and those that a cursor has yet to pass as `ahead()`.

The proofs stop here:
- **They don't say that all damage is noticed.** Damaged bytes that happen to be another valid list are accepted, and give wrong values. A changed data byte usually does that, even in a frame, and a changed length can with `parse_prefix`.
- **They trust the compiler, and what Stet's library says of itself,** which includes LEB128 and each vector instruction. test/stress.sh runs the real instructions on every u32, on lists and frames inside a message, and on plain and sorted lists of 20 million values, with and without AVX-512. The other tests compare the package with a slow, plain version (plain.tests).
- **They don't say how long a call takes, or how much it allocates when it does.** Tests check the spare room that a message and a batch need, that a sorted list's `first` and `last` come at once, and that its cursor's moves are no slower far into it. The other figures were measured.
- **The wording of each fault's message is only tested.**
- **A program that says `must not panic` can't be released if it parses or decodes a list,** since that line can't use a package's proofs. Write `must only panic explicitly` instead, and put `claim never panics` on your function, which can use them. Or copy the package's source into your own, and import it by path. slow/importer.sh checks that such a claim is proved, and that a program gets no warnings from the package. It takes a few minutes, so run it by hand after changing an `inline` function.

Some index and overflow checks still run in the built code, though they're proved never to fail.
