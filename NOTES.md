# Notes

## Open questions
None.

## Rules that must always hold
- A list gives back exactly the values that I stored, in order. However I got a sorted list, its values never go down or wrap around.
- Every value takes the fewest whole bytes that hold it, and at least one. So does each gap of a sorted list.
- Skipping, and seeking in a sorted list, land on the same value as reading one at a time. In a plain list, skipping uses only the lengths.
- A list whose lengths disagree with its data is rejected before I see any value. In a frame, that's so whatever follows it. `parse_prefix` has no size to go by, so it judges the bytes that it takes for the list, which may not be those that were written for it.
- No bytes can crash or hang the reader.
- Frames read back in order with exactly the values that I stored, and nothing else is accepted as a frame.
- A good frame that's truncated anywhere is short, and never asks for more bytes than it still lacks.
- A slice, a join or a shift has the same bytes as its values written afresh. A sorted cursor's `next_slice` gives the slice at those positions, and the cursor goes on from its end.
- A shift leaves the list that I shifted as it was.
- A shift and a sorted cursor's `next_slice` allocate nothing. A shift doesn't go over the list's values, and `next_slice` takes no longer for being far into the list.

## Other rules
- A whole frame whose list is unfinished is damaged, and not short.
- The empty sorted list shifts by any offset.
