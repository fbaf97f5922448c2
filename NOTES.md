# Notes

## Open questions
None.

## Rules that must always hold
1. I get back exactly the values that I stored, in order.
2. Every value takes the fewest whole bytes that hold it, and at least one.
3. Skipping lands on the same value as decoding one at a time, and uses only the lengths.
4. A stream whose lengths disagree with its data is rejected before I see any value, and no bytes can crash the reader.
5. Slicing or joining lists gives the same bytes as encoding those values afresh.
6. A frame whose lengths don't add up to its data is rejected before I see any value, whatever follows it.
7. Frames read back in order with exactly the values that I stored. Nothing else is accepted as a frame, and no bytes crash or hang the reader.

## Other rules
- Values are unsigned and have 32 bits. A caller with signed or sorted numbers applies zigzag or differences first.
- A value with a needless zero byte on top is rejected, since slicing and joining copy bytes and would pass it on.
- Only a frame stores its size. So rule 4 covers the bytes that `parse_prefix` takes for a list, which may not be those that were written for it.
- A stream with several faults is rejected for the first of these: its count, its control size, a stray length, its data size, and then its first overlong value.
- A count that's padded with needless LEB128 bytes is rejected, as is one above 2^56.
