# Notes

## Open questions
None.

## Rules that must always hold
1. I get back exactly the values that I stored, in order.
2. Every value takes the fewest whole bytes that hold it, and at least one.
3. Skipping lands on the same value as decoding one at a time. In a plain list, it uses only the lengths.
4. A stream whose lengths disagree with its data is rejected before I see any value, and no bytes can crash the reader.
5. Slicing or joining lists gives the same bytes as encoding those values afresh.
6. A frame whose lengths don't add up to its data is rejected before I see any value, whatever follows it.
7. Frames read back in order with exactly the values that I stored. Nothing else is accepted as a frame, and no bytes crash or hang the reader.
8. A sorted list gives back exactly the values that I stored. However I got it, they never go down or wrap around.
9. Seeking and skipping in a sorted list land on the same value as reading one at a time.
10. Slices, joins and shifts of sorted lists have the same bytes as their values written afresh, with each gap in the fewest bytes.
11. A shift leaves the list that I shifted as it was.
12. A shift allocates nothing, and doesn't go over the list's values.
13. A good frame that's cut anywhere is short, and never asks for more bytes than it still lacks.
14. A piece that a sorted cursor cuts has the same values and bytes as the slice at those positions, and the cursor goes on from its end.
15. Cutting a piece allocates nothing, and takes no longer for being far into the list.

## Other rules
- Values are unsigned and have 32 bits. A caller with signed numbers applies zigzag first.
- A value with a needless zero byte on top is rejected, since slicing and joining copy bytes and would pass it on.
- Only a frame stores its size. So rule 4 covers the bytes that `parse_prefix` takes for a list, which may not be those that were written for it.
- A stream with several faults is rejected for the first of these: its count, its control size, a stray length, its data size, and then its first overlong value.
- A count that's padded with needless LEB128 bytes is rejected, as is one above 2^56. A list's own count that's missing or unfinished is a bad count too, though a frame's size would be short.
- A sorted list is stored as exactly the plain list of its gaps. Nothing in the bytes says that it's sorted, so any plain list opens as one if its total fits in 32 bits.
- A write or a join that would go down fails with the position, in the whole list, of the first value that's less than the one before it. It changes nothing.
- A seek never moves back, and doesn't pass the value that it returns. If there's none, the cursor goes to the end.
- An intersection has each value as many times as the list that has fewer of it.
- A shift adds its offset to every value, and keeps their positions. It fails if the list's own first value would be below 0, or its last above 4,294,967,295, and says which, but names no position. The empty list shifts by any offset.
