# Notes

## Open questions about the spec
None.

## Rules that must always hold
1. With the right tag, a word gives back the data that was written, if it's undamaged or has any one flipped bit, whether that's a data bit or a check bit.
2. If neither its data nor its check bits are damaged, a word that's read with a wrong tag is always caught, and is never mistaken for a repairable flip.
3. A tag width is refused exactly when no parity matrix could keep rules 1 and 2.
4. The tag isn't stored. A word holds its data bits and its check bits, and nothing else. A memory keeps its words and which blocks are free, and no tag, so every call answers by the words as they are at that moment.
5. The report's numbers are exact counts of what reads really answer.
6. In a memory with one flip at most in each word, a handle with the wrong tag never gets data and never changes the memory, and a scrub changes nobody's data or tag.
7. With one flip at most in a block, its owner always loads what was last stored in each bit, and can store, with or without a mask, and free.
8. A repair is written back only under the tag that the block's words show to be its owner.
9. A store, with or without a mask, changes no other word, and a call that answers "stale" or "damaged" changes nothing.
10. With every data bit in the mask, a masked store answers and changes the memory just as a store does, and names no repaired bit.
11. Every block is just one of these: in use, queued, or listed as set aside. It's set aside when an allocation passes it over, and stays so for good, even if it comes to have an owner. Every handle to it is then "stale", though a scrub still visits it.

## Other rules that a user would notice
- A tag of 0 bits is allowed in a code. It gives a plain error-correcting code, whose only tag is 0.
- If there are several reasons to refuse a memory, the first of these is given: no tag bits, no blocks, the size of a block, the total size, and one-word blocks. A negative count is "no blocks".
- An argument that doesn't fit a memory panics before the handle is checked, so it panics even with a stale handle.
- A masked store repairs one flip in its word even under mask 0, and names it.
