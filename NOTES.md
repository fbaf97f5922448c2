# Notes

## Open questions
- **Are the integers signed?** The spec only says one to four bytes, so they're u32. A caller with signed or sorted numbers applies zigzag or differences first.
- **Is a value with a needless zero byte on top an error?** We take it as a length that disagrees with its data, and reject it. Otherwise slicing and joining, which copy bytes, would pass it on and break rule 2. The cost is that opening a stream reads its data once, and not just its lengths.
- **Should a list store its size in bytes?** It doesn't, so inside a message only its lengths say where it ends. If one is damaged, `parse_prefix` may return wrong values where `parse` would reject the list, and rule 4 can't help. Storing the size would catch that, but would add a byte or more to each list, and change the format.

## Rules that must always hold
1. I get back exactly the values that I stored, in order.
2. Every value takes the fewest whole bytes that hold it, and at least one.
3. Skipping lands on the same value as decoding one at a time, and uses only the lengths.
4. A stream whose lengths disagree with its data is rejected before I see any value, and no bytes can crash the reader.
5. Slicing or joining lists gives the same bytes as encoding those values afresh.

## Other rules
- A stream with several faults is rejected for the first of these: its count, its control size, a stray length, its data size, and then its first overlong value.
- A count that's padded with needless LEB128 bytes is rejected, as is one above 2^56.
