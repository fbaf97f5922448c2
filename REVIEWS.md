# Reviews

## 2027-01-07, at 0225c58
No bug found.

### What I tried
All but the last of these used a program that imports the package.
- 100,000 plain and 100,000 sorted lists against a model of my own, with and without AVX-512 and as a development build. They went through chains of slices, shifts, joins, intersections and cursor moves, with many ties, values at each length's edge, and offsets out to both ends of an Int.
- 126,693 inputs through `parse`, `parse_prefix`, `parse_frame` and `open`, against a reader in Python. They included every input of up to two bytes, huge and padded counts, and lists and frames that were damaged, cut, repeated or nested. Every value and message matched.
- Lists of 2^30 and 2^30 + 5 four-byte values, and a seek past 4.3 billion equal values.
- Times at two sizes, for many small writes, appends, joins, shifts and intersections. Each grew in line with its work. The README's examples, and its memory for a million short lists, are as it says.
- Changing a Packed's streams, or appending it to itself. The compiler refuses both.
- slow/importer.sh, and the tests as JavaScript and as Wasm. All pass.

### For the owner to decide
Each of these looks deliberate, but could hurt a user.
1. **`parse_prefix` can return wrong values for a damaged length,** though SPEC.md says that such a stream is rejected. [7, 8] and then [9] are `02 00 07 08 01 00 09`. With the second byte changed to `01`, it returns [2055, 1], and leaves `00 09`. README.md warns of this, and frames prevent it. Should the call have a name that warns too?
2. **A changed data byte isn't noticed, and in a sorted list it changes every later value.** The frame of [10, 20, 30] is `05 03 00 0a 0a 0a`. With the fourth byte changed to `0b`, it opens as [11, 21, 31]. README.md says to add a checksum.
3. **A cursor's count above 2^56 panics.** On [1, 2, 3], `skip(1 << 56)` returns 3, but `skip(Int.max_value())` stops the caller with "not a valid Size". So do `next_slice` and a sorted `skip`. The count's type is `Size`, so I don't call it a bug, but README.md named only a negative count. Should "all the rest" be allowed this way?
4. **Each slice of a sorted list goes over the list from its start,** and a sorted cursor has no `next_slice`. Cutting 4 million values into 1,000 pieces took 0.3 to 0.9 s, and that grows with the number of pieces.
5. **A shift that would leave a u32's range fails,** though the ticket allows any offset. It's NOTES.md's open question. It fails at exactly both edges, and I'd keep it.

## 2027-01-07, at e35e2f2
No bug found. This review looked where the one above didn't, and its five points still stand.

### What I tried
- **Reading or writing past a buffer.** A C program called a small importer, with its bytes, values and output buffers right against an unreadable page, at either end. It compared each answer with an encoder of its own, for plain and sorted lists of 0 to 300 and 4,090 to 4,115 values. Up to 300, it also tried every cut of a plain list and every change to one length. All 8.7 million calls passed in each of six builds: with AVX-512, without it, with AVX2 turned off too, `--dev`, `--min` and a release. A shorter run was clean under Valgrind.
- **Other ways to use the package.** It releases by itself, and `stet prove deps` passes in an importer, which doesn't get the saved proofs. README.md's advice to copy the source for `must not panic` works. Lists made in a `const` match those made at run time, and 400 jobs on several cores got the right answers from one View.
- **A list fed into itself,** as in `p = join([p.view(), p.view()])`, with and without a shift. The answers were right. The compiler refuses to write a View into its own message, to use one after its bytes change, or to forge a Packed with braces or JSON.
- **Times on awkward gaps.** Two million values had all ties, one huge gap at either end, 250 four-byte gaps, or a spike in every block. Each list was read whole, and as a lowered slice that starts partway through a control byte. No far seek, `open` or match with 100 values took over 0.4 ms. Rejecting bad frames and refusing pushes both grow in line with their number.
- **stress/sorted.stet on other targets.** It passes as JavaScript with 2 million values, and as WASI with 20 million. Node 22 needs `--no-turbo-fast-api-calls` for the second, or it crashes in its own garbage collector. It builds for arm64 Linux, but I couldn't run that, or build for a Mac or Windows.

### For the owner to decide
Both are about a list that's still arriving. Neither breaks a rule.
1. **A good frame that's cut inside its size fails as `bad_size`, and not as `short`.** The frame of 101 ones starts `80 01 65`. With only `80` so far, or no bytes, the failure is the same as for a damaged size. So a receiver that waits only on `short` drops a good frame now and then. The ticket for frames asked for this, and README.md says how to tell the two apart by hand. Should the package do that for the caller?
2. **Retrying `parse_prefix` as bytes arrive is slow on a long list,** since each try goes over what has come so far. With a try after every 1,400 bytes, 5 million values of 300 took 2 s, and 10 million took 8 s. As a frame they took under 1 ms. README.md recommends frames only against damage. Should it recommend them for this too?
