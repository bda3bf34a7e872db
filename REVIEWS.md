# Reviews

## 2027-01-09, at d37599e
One bug, which is about speed. No answer broke a rule. Widths are data, check and tag bits, and a handle is (block, tag).

### Bug: loading a memory with a stuck bit takes minutes
- **Input.** At 64/8/4, make 2,048 blocks of 512 words, and allocate them all. Flip bit 7 in every word, as a stuck data line would. Load each of the 1,048,576 words once with its block's handle, as a memory test would.
- **Right answer.** Every load is `damaged`, within seconds. A scrub finds that none of those blocks has an owner in 0.5 s. And a million stale loads from undamaged blocks of that size, which also have to find the owner, take 2 s. README.md warns only that a scrub of such blocks is slow, at up to 1.5 s.
- **What it did.** It gave the right answers in 251 s. With blocks of 64 words it took 31 s. On a sample of 16,384 words in blocks of 512, a load took about 0.2 ms with bits 3 and 40 flipped in every word, and 0.6 ms with bit 7 flipped at 64/16/15.

### For the owner to decide
These all follow the rules as they're written, but each could hurt a user. Unless it says otherwise, a case is at 64/8/4, in a block that was freed and allocated again, with 5678 in word 0. Its old handle is (0, 0), and its new one is (0, 1).

1. **A false repair makes wrong data read clean for good.** With 4 words, flip bits 8, 9 and 11 of word 0. After a load, a scrub or a masked store, even under mask 0, the word loads 2251799813692718 with no repair. The scrub lists no block, and the masked store says nothing at all. At 64/7/4, two flips are enough: bits 8 and 9. Should a masked store say when it repairs, and should a memory refuse codes in which two flips can return data?
2. **Two-word blocks are easily lost.** README.md's example, bit 7 in both words, isn't a rare pair: all 5,184 ways to flip one bit in each word leave no owner, and so do all 6,400 at 64/16/15. Two flips in one word can do it too, such as bits 7 and 59. The new handle then can't store to that word or free the block. That's 288 of the 2,556 pairs, and all of them at 64/8/7. Should there be a way to get such a block back?
3. **A scrub can confirm the wrong owner.** With 2 words, flip bits 7 and 59 of word 0, and bit 7 of word 1. The new handle is now `stale`. A scrub rewrites word 1 under the old tag, and lists no block. The old handle then loads 576460752303423616 from it with no repair, and can free the block.
4. **Two flips let a stale handle in, even where the other words show that it's stale.** With 4 words, flip bits 7 and 59 of word 0. The old handle loads wrong data with no repair, and its masked store goes ahead, while the new handle's load is `damaged`. README.md gives this limit.
5. **Tags come round again.** Once the block has tag 0 again, the old handle loads from it. README.md gives this limit too.
6. **The times in README.md aren't a `Memory`'s.** Its "2 to 3 ns" and "3 to 4 ns", for "a memory of a million words", are those of `encode` and `decode`. With 512-word blocks and a random flip in each word, a `load` that repairs took about 3 µs.

### What was tried
All of it ran in a program that adds the package, as a user's would.
- About 420,000 random calls on 2,095 memories, with random widths, 1 to 5 words in a block, and flips that pile up. A separate model in Python, written from the tickets and using only the matrix's columns, agreed on every answer and every stored word. It also agreed on the 379 memories that were refused. Masks were empty, full, full but for one bit, and random.
- The totals and the `clean` and `repaired` counts in 219 rows of `per_tag_bit`, against counting every set of 1 to 3 columns.
- Widths, sizes and numbers of flips at their limits and far beyond them, both of README.md's examples, and the largest memories and report.
- The times of loads and scrubs on a million words, changing the block's size, the code and the damage in turn.
