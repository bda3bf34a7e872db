# Reviews

## 2027-01-09, at d37599e
One bug, which is about speed. No answer broke a rule. Widths are data, check and tag bits, and a handle is (block, tag).

### Bug: loading a memory with a stuck bit takes minutes
- **Input.** At 64/8/4, make 2,048 blocks of 512 words, and allocate them all. Flip bit 7 in every word, as a stuck data line would. Load each of the 1,048,576 words once with its block's handle, as a memory test would.
- **Right answer.** Every load is `damaged`, within seconds. A scrub finds that none of those blocks has an owner in 0.5 s. And a million stale loads from undamaged blocks of that size, which also have to find the owner, take 2 s. README.md warns only that a scrub of such blocks is slow, at up to 1.5 s.
- **What it did.** It gave the right answers in 251 s. With blocks of 64 words it took 31 s. On a sample of 16,384 words in blocks of 512, a load took about 0.2 ms with bits 3 and 40 flipped in every word, and 0.6 ms with bit 7 flipped at 64/16/15.

### For the owner to decide
These all follow the rules as they're written, but each could hurt a user. Unless it says otherwise, a case is at 64/8/4, in a block that was freed and allocated again, with 5678 in word 0. Its old handle is (0, 0), and its new one is (0, 1).

1. **A false repair makes wrong data read clean for good.** With 4 words, flip bits 8, 9 and 11 of word 0. After a load, a scrub or a masked store, even under mask 0, the word loads 2251799813692718 with no repair. The scrub lists no block, and the masked store says nothing at all. At 64/7/4, two flips are enough: bits 8 and 9. Should a masked store say when it repairs, and should a memory refuse codes in which two flips can return data?
2. **Two-word blocks are easily lost.** README.md's example, bit 7 in both words, isn't a rare pair: all 5,184 ways to flip one bit in each word leave no owner, and so do all 6,400 at 64/16/15. Two flips in one word can do it too, such as bits 7 and 59. The new handle then can't store to that word or free the block. That's 288 of the 2,556 pairs, and all of them at 64/8/7. Should there be a way to get such a block back?
3. **A scrub can confirm the wrong owner.** With 2 words, flip bits 7 and 59 of word 0, and bit 7 of word 1. The new handle is now `stale`. A scrub rewrites word 1 under the old tag, and lists no block. The old handle then loads 576460752303423616 from it with no repair, and can free the block.
4. **Two flips let a stale handle in, even where the other words show that it's stale.** With 4 words, flip bits 7 and 59 of word 0. The old handle loads wrong data with no repair, and its masked store goes ahead, while the new handle's load is `damaged`. README.md gives this limit.
5. **Tags come round again.** Once the block has tag 0 again, the old handle loads from it. README.md gives this limit too.
6. **The times in README.md aren't a `Memory`'s.** Its "2 to 3 ns" and "3 to 4 ns", for "a memory of a million words", are those of `encode` and `decode`. With 512-word blocks and a random flip in each word, a `load` that repairs took about 3 µs.

### What was tried
All of it ran in a program that adds the package, as a user's would.
- About 420,000 random calls on 2,095 memories, with random widths, 1 to 5 words in a block, and flips that pile up. A separate model in Python, written from the tickets and using only the matrix's columns, agreed on every answer and every stored word. It also agreed on the 379 memories that were refused. Masks were empty, full, full but for one bit, and random.
- The totals and the `clean` and `repaired` counts in 219 rows of `per_tag_bit`, against counting every set of 1 to 3 columns.
- Widths, sizes and numbers of flips at their limits and far beyond them, both of README.md's examples, and the largest memories and report.
- The times of loads and scrubs on a million words, changing the block's size, the code and the damage in turn.

## 2027-01-09, second review, at 68e8028
No new bug. The code hasn't changed since the first review, so its slow loads and its six gaps are still open.

### For the owner to decide
These follow the rules as they're written, and are numbered on from the first review's. Unless it says otherwise, a case is at 64/8/4.

7. **In a `Memory`, a wider tag loses data, and the report doesn't show it.** README.md says that "a tag bit costs diagnoses, and not data", which is true of single words. But more tags mean more ties. With one random flip in each word, which the bare code would repair, this many of 10,000 blocks had no owner:

   | Words in a block | 64/8/1 | 64/8/2 | 64/8/4 | 64/8/7 |
   |-|-|-|-|-|
   | 4 | 21 | 1,898 | 7,769 | 10,000 |
   | 8 | 0 | 168 | 1,227 | 7,324 |
   | 16 | 0 | 1 | 14 | 209 |

   If it's the same bit in every word, even 512 words don't help. Each of the 72 bits then leaves no owner, from 64/8/2 to 64/8/7. README.md only gives examples with two words. Should it warn of this where a designer chooses the widths?
8. **Free blocks are lost for good, and nothing says so.** Make 3 blocks of 512 words, and flip bit 7 in every word. One `allocate` sets all three aside, and answers `full`, though none was ever in use. Flip the bits back. A scrub now lists no block, and `allocate` still answers `full`. No call tells a block that was set aside from one in use, so it looks like a leak in the simulated program. Should the memory list them?
9. **A freed handle can come back at the very next allocation.** With one block of 2 words, allocate (0, 0) and free it. Flip bits 7 and 59 of word 0, and bit 7 of word 1. `allocate` returns (0, 0) again, and not (0, 1), and clears the evidence. The old handle then loads the new owner's 5678 with no repair, and can free the block. This is gap 3's damage, in a free block.
10. **Two flips in every word can hide from a scrub.** In a reused block of 512 words, with 5678 in word 0, flip bits 7 and 59 of every word. A scrub repairs nothing and lists no block. The new handle is `stale`, and the old one loads 576460752303429294 with no repair. So an empty list doesn't show that a memory is sound.
11. **One memory takes another's handles.** Make two memories, and allocate a block in each. Both handles are (0, 0), so the first loads the second's data and frees its block. Every block starts at tag 0, so a wrong block number gets through in the same way until blocks are reused. README.md's limits don't mention it.
12. **Two of README.md's "up to" figures can be passed.** 16,777,216 one-word blocks at 64/16/8 took about 400 MB, and not 260 MB, when a scrub listed them all as damaged. At 64/16/15, with 3 to 6 words in a block and a random flip in each word, a scrub of a million words took 1.5 to 1.9 s (once 2.5 s), and not 1.5 s. `allocate` can be as slow, which README.md doesn't say: with bit 7 flipped in every word of 8,388,608 two-word blocks, one call took 17 s to answer `full`.

### What was tried
- Every cell of the report, up to 4 flips, for all 739 pairs of widths (7,784 rows). All agreed with a model in Python that counts by a Walsh-Hadamard transform of the columns. In each code, one-word blocks were refused just where the last column isn't 100.00%. One more check bit never lowered the share of double or triple flips that's detected.
- A released program that adds the package, with 226 arguments at and beyond their limits, up to the ends of Int, and every answer thrown away. It panicked on just those that don't fit.
- Tags going right round twice, up to 15 bits, with a flip before each allocation and each load. The owner always got its data, and the handle before it was always `stale`.
- Changing a `Code`'s or a `Memory`'s fields from outside, which doesn't compile, and using a copy of a memory, which is independent.
- The package's tests as JavaScript (87) and as Wasm (the 78 that can run there), its release, `stet prove deps` from a caller, and the demo. All passed.
- The time and memory of scrubs and allocations in damaged memories, up to the largest, and of the report at 80 flips.
