# Notes

## Open questions about the spec
None.

## Rules that must always hold
1. A word that's undamaged, and read with its own tag, gives back the data that was written.
2. With the right tag, any one flipped bit is repaired, whether it's a data bit or a check bit.
3. With undamaged data, a wrong tag is always caught, and is never mistaken for a repairable flip.
4. A tag width is refused exactly when no parity matrix could keep rules 2 and 3.
5. The tag isn't stored: a word holds its data bits and its check bits, and nothing else. A memory keeps its words and which blocks are free, and no tag. Every call answers by the words as they are at that moment.
6. The report's numbers are exact counts of what reads really answer.
7. In a memory with one flip at most in each word, a handle with the wrong tag never gets data and never changes the memory, and a scrub changes nobody's data or tag.
8. With one flip at most in a block, its owner always loads what was last stored in each bit, and can store, with or without a mask, and free.
9. A repair is written back only under the tag that the block's words show to be its owner.
10. A masked store changes no other word, and one that answers "stale" or "damaged" changes nothing.
11. With every data bit in the mask, a masked store answers and changes the memory just as a store does, and names no repaired bit.
12. Every block is just one of these: in use, queued, or listed as set aside. It joins that list when an allocation passes it over, and stays there for good.

## Other rules that a user would notice
- "Undamaged data" includes the check bits. A wrong tag and a flip together can look like one other flip, and with more flips they can look like none. A code's read may then return wrong data.
- In the report, a multiple error counts as detected only if it's diagnosed as damage. One that's blamed on the tag returns no data either, but it sends the designer after the wrong bug, so it counts as a tag bit's cost.
- A tag of 0 bits is allowed in a code, though not in a memory. It gives a plain error-correcting code, whose only tag is 0.
- One matrix serves every tag width, even where a narrow tag could do better with its own. A wider tag just adds columns to it. So a word that was written under a narrower tag reads the same under a wider one, except that damage which was `uncorrectable` may be blamed on the tag.
- The report rounds its percentages down, so 100.00% means every case.
- If there are several reasons to refuse a memory, the first of these is given: no tag bits, no blocks, the size of a block, the total size, and one-word blocks. A negative count is "no blocks".
- An argument that doesn't fit a memory panics before the handle is checked, so it panics even with a stale handle.
- A block that's been set aside isn't in use, so every handle to it is "stale". A scrub still visits it, but it's never allocated again, even if it comes to have an owner.
- A masked store repairs one flip in its word even under mask 0, and names it.
