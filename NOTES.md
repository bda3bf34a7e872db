# Notes

## Open questions about the spec
- **How wide is a word?** The spec doesn't say. A word has 1 to 64 data bits, as a u64 does, and 1 to 16 check bits, since the table has an entry for each value of the check bits.
- **What if the tag is wrong and a bit has flipped too?** "Undamaged data" is taken to include the check bits. The spec promises nothing beyond that, and the two can look like one other flip. With more flips, they can look like none. Such a read may return wrong data, and the report counts how often for one flip.
- **May a `repaired` read change the memory?** It may have come from a stale handle, so in the demo it doesn't. The price is that a flip stays until a second one makes the word unreadable, and that a block with a flip is set aside, and never freed. Writing back and freeing would avoid both, but a stale handle could then destroy the owner's data.
- **Which multiple errors count as detected?** Only those that are diagnosed as damage. One that's blamed on the tag returns no data either, but it sends the designer after the wrong bug, so the report counts it as a tag bit's cost.
- **Should each tag width have its own best matrix?** One matrix serves them all, so that a wider tag just adds columns. A narrow tag could do better with its own. With 64 data bits, 8 check bits and one tag bit, the odd column 22 would catch every double flip and every stale read with a flip, against 99.68% and 77.77% now. Triple flips would drop from 45.07% to 44.27%, and stored words would change.

## Rules that must always hold
1. A word that's undamaged, and read with its own tag, gives back the data that was written.
2. With the right tag, any one flipped bit is repaired, whether it's a data bit or a check bit.
3. With undamaged data, a wrong tag is always caught, and is never mistaken for a repairable flip.
4. A tag width is refused exactly when no parity matrix could keep rules 2 and 3.
5. The tag isn't stored: a word holds its data bits and its check bits, and nothing else.
6. The report's numbers are exact counts of what reads really answer.

## Other rules that a user would notice
- A tag of 0 bits is allowed. It gives a plain error-correcting code, whose only tag is 0.
- The matrix depends only on the widths, and a wider tag just adds columns to it. So a word that was written under a narrower tag reads the same under a wider one, except that damage which was `uncorrectable` may be blamed on the tag.
- In the demo, with one flip at most, a handle with a wrong tag never changes the memory.
- The report rounds its percentages down, so 100.00% means every case.
