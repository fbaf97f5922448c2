# Reviews

## 2027-01-07, at 0225c58
No bug found.

### What I tried
All but the last of these used a program that imports the package.
- 100,000 plain and 100,000 sorted lists against a model of my own, with and without AVX-512 and as a development build. They went through chains of slices, shifts, joins, intersections and cursor moves, with many ties, values at each length's edge, and offsets out to both ends of an Int.
- 126,693 inputs through `parse`, `parse_prefix`, `parse_frame` and `open`, against a reader in Python. They included every input of up to two bytes, huge and padded counts, and lists and frames that were damaged, cut, repeated or nested. Every value and message matched.
- Lists of 2^30 and 2^30 + 5 four-byte values, and a seek past 4.3 billion equal values.
- Times at two sizes, for many small writes, appends, joins, shifts and intersections. Each grew in line with its work. The README's examples, and its memory for a million short lists, are as it says.
- Changing a Packed's streams, or appending it to itself. The compiler refuses both.
- slow/importer.sh, and the tests as JavaScript and as Wasm. All pass.

### For the owner to decide
Each of these looks deliberate, but could hurt a user.
1. **`parse_prefix` can return wrong values for a damaged length,** though SPEC.md says that such a stream is rejected. [7, 8] and then [9] are `02 00 07 08 01 00 09`. With the second byte changed to `01`, it returns [2055, 1], and leaves `00 09`. README.md warns of this, and frames prevent it. Should the call have a name that warns too?
2. **A changed data byte isn't noticed, and in a sorted list it changes every later value.** The frame of [10, 20, 30] is `05 03 00 0a 0a 0a`. With the fourth byte changed to `0b`, it opens as [11, 21, 31]. README.md says to add a checksum.
3. **A cursor's count above 2^56 panics.** On [1, 2, 3], `skip(1 << 56)` returns 3, but `skip(Int.max_value())` stops the caller with "not a valid Size". So do `next_slice` and a sorted `skip`. The count's type is `Size`, so I don't call it a bug, but README.md named only a negative count. Should "all the rest" be allowed this way?
4. **Each slice of a sorted list goes over the list from its start,** and a sorted cursor has no `next_slice`. Cutting 4 million values into 1,000 pieces took 0.3 to 0.9 s, and that grows with the number of pieces.
5. **A shift that would leave a u32's range fails,** though the ticket allows any offset. It's NOTES.md's open question. It fails at exactly both edges, and I'd keep it.
