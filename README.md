# parity_tags

This Stet package is for designers of a simulated memory who want to catch the use of freed blocks, but have no spare bits for a label. It folds an ownership tag into each word's check bits, and then throws the tag away. Each read supplies the tag that it expects, and one table lookup tells a stale handle from a flipped bit.

It has a memory of blocks, the code for single words that the memory is built on, and a report of what each tag bit costs. Widths such as 64/8/4 are data, check and tag bits. Read [a memory's limits](#a-memorys-limits) before you choose yours.

## Using a memory
Make a project with `stet new app tool empty`. In app/, run `stet add DIR ecc/parity_tags`, where DIR is this folder. Put this in src/main.stet, and run it with `stet run`.

```stet
import ecc/parity_tags { Code }
import ecc/parity_tags/memory { Memory }

fn main() {
  code = Code.new(data_bits: 64, check_bits: 8, tag_bits: 4)
  var ram = Memory.new(code, block_count: 16, words_per_block: 4)
  handle = ram.allocate()
  ram.store(handle, offset: 3, data: 1234)

  ram.flip(handle.block, offset: 3, bit: 17)
  Console.print("After a flip: {ram.load(handle, 3).data}")

  ram.free(handle)
  _ = ram.load(handle, 3) catch denial { Console.print("After a free: {denial}") }
}
```
```text
After a flip: 1234
After a free: stale
```

| Call | What it does |
|-|-|
| `Memory.new(code, block_count, words_per_block)` | Makes every word 0 under tag 0 and queues the blocks in order, or fails with a `memory.Refusal`. |
| `allocate()` | Clears the queue's first block under its owner's tag, and returns its `Handle`. A block with no owner is set aside for good, and the next is tried. If none is left, it fails with `Full`. |
| `load(handle, offset)` | Returns the `data`. After a repair, it names the `repaired_bit` and writes back that word alone. It fails with `damaged` if the word is beyond repair, or reads as another tag's. |
| `store(handle, offset, data)` | Replaces the word, however damaged it was. |
| `store_masked(handle, offset, data, mask)` | Replaces the data bits that are set in `mask`. It first repairs the word or fails as a load would, and names any `repaired_bit`. A mask of `code.max_data` makes it just a store, which names no bit. |
| `free(handle)` | Clears the block under the next tag, going round to 0 after the last, and queues it last. |
| `scrub()` | Writes back each word that its block's owner can repair, in use or not. It returns the number of `repaired_words` and, in order, the `damaged_blocks`, which have no owner or still hold damage. |
| `set_aside_blocks()` | Lists the blocks that allocations have set aside, in rising order. |
| `word(block, offset)`, `flip(block, offset, bit)` | Inspect a stored word and inject a fault, with no handle. |

An argument that doesn't fit panics. `fits(handle)` and `has_word(block, offset)` let you test first.

A handle is just `Handle { block, tag }`. The memory keeps no tags, so it works out a block's **owner** from its words. Each tag scores 0 for a word that reads clean with it, 1 for one that reads repaired, and 2 for any other. The lowest score is the owner, and on a tie there's none.

A load, either kind of store and a free check the handle in this order. One that fails changes nothing.
1. If the block isn't in use, the answer is `stale`.
2. A load or a store whose own word reads clean goes ahead, without reading any other.
3. If the block has no owner, the answer is `damaged`.
4. If the owner is another tag, the answer is `stale`.

## A memory's limits
A memory needs a code with a tag bit, at least one block, 1 to 512 words in a block, and at most 16,777,216 words in all. One-word blocks are refused unless the last column of [the report](#what-a-tag-bit-costs) is 100.00%. The examples here are at 64/8/4.

### A wrong handle can get in
- **Tags come round again.** After `code.tag_count()` frees of a block, an old handle is as good as the new one.
- **One memory takes another's handles.** Every new memory's first handle is block 0 with tag 0, so it can load another memory's data and free its block. A wrong block number gets in too, whenever the tags match.
- **Two flips in a word can let a stale handle in.** Bits 7 and 59 make a word of tag 1 read clean with tag 0, which can then load wrong data from it and store to it.
- **Three flips can make a stale tag the owner.** In a two-word block of tag 1, bits 7 and 59 of one word and bit 7 of the other do that. The real owner is then `stale`, and a scrub repairs the block for tag 0.
- **Damage in a free block can bring back the handle that was just freed.** If those three flips hit the block while it's free, the next allocation gives out tag 0 again, and clears the evidence.

### Damage can go unseen
- **Three flips in a word can pass for one,** as bits 8, 9 and 11 do. A load, a masked store or a scrub then writes back wrong data, which reads clean from then on. The only sign is the repair that it reports. With 7 check bits, two flips can do that.
- **A scrub's empty list doesn't show that a memory is sound.** With bits 7 and 59 flipped in every word, a block of tag 1 is just what tag 0 could have written. Nor does a scrub list a block just for having been set aside, so ask `set_aside_blocks` too.

### A wider tag and a smaller block lose data
When tags tie, a block has no owner, and only its clean words can still be loaded or stored. It can't be freed or repaired, and if it's free it will be set aside, so a memory can be `Full` with nothing in use. A two-word block has no owner after any one flip in each word, or after some pairs of flips in one word. Bits 10, 20, 30 and 40 of four words, one in each, are repaired at 64/8/1, but lose the block at 64/8/2 or 64/8/4. Scrub often enough that flips don't pile up.

This is the share of blocks that have no owner after one flip in each word, though each word alone could have been repaired. Each random figure is rounded from 50,000 blocks, so 0.0% needn't mean never. The last two rows try each stored bit in turn.

| Flips | Words in a block | 64/8/1 | 64/8/2 | 64/8/4 | 64/8/7 | 64/16/8 | 64/16/15 |
|-|-|-|-|-|-|-|-|
| Random | 2 | 4.9% | 62.6% | 100.0% | 100.0% | 0.0% | 100.0% |
| Random | 4 | 0.2% | 19.4% | 78.0% | 100.0% | 0.0% | 0.1% |
| Random | 8 | 0.0% | 1.7% | 11.9% | 73.4% | 0.0% | 0.0% |
| Random | 16 | 0.0% | 0.0% | 0.1% | 2.0% | 0.0% | 0.0% |
| Random | 32 | 0.0% | 0.0% | 0.0% | 0.0% | 0.0% | 0.0% |
| The same bit | 2 | 22.2% | 100.0% | 100.0% | 100.0% | 0.0% | 100.0% |
| The same bit | 512 | 22.2% | 100.0% | 100.0% | 100.0% | 0.0% | 100.0% |

A larger block helps against random flips, but not against the same bit in every word, as a stuck data line would leave it. So add check bits, or choose the narrowest tag that you can, though fewer tags come round sooner. Where the report's last column is 100.00%, as at 64/16/8, one flip in each word never loses a block.

### Heavy damage is slow
Unless its own word reads clean, a call has to find the block's owner. These times are for a load from 512 words, on one core of an Intel Xeon, and were up to twice as long on a busy machine.

| The block's damage | 64/8/4 | 64/16/15 |
|-|-|-|
| None, with a stale handle | 1.2 µs | 1.2 µs |
| The same bit flipped in every word | 1.2 µs | 1.2 µs |
| A random flip in each word | 0.14 ms | 0.4 ms |
| Nine random flips in each word | 0.14 ms | 0.9 ms |

The slowest load takes about 1 ms. A load that fails repairs nothing, so a million of those would take a quarter of an hour. An allocation pays the same for each block that it passes over. When the same bits are flipped in every word, a million loads or stores take under 10 s, and about 2 s in the largest blocks. But if even one word has other damage, and none is clean, the block is as slow as in the last two rows.

With 15 tag bits, a scrub of a million words takes about 10 ms if every eighth word has a flip, or all have the same one, and 1.5 to 3 s if all have random flips. In the largest memory, `set_aside_blocks` takes about 0.2 s. That memory needs about 260 MB, or 400 MB with a list of all its blocks.

## Single words
| Call | What it does |
|-|-|
| `Code.new(data_bits, check_bits, tag_bits)` | Builds a code for 1 to 64 data bits and 1 to 16 check bits, or fails with a `Refusal`. Its matrix is in `stored_columns` and `tag_columns`. |
| `widest_tag(data_bits, check_bits)` | Returns the most tag bits that fit, such as 7 for 64 and 8. |
| `code.encode(data, tag)` | Returns the `Word` to store. Tags run from 0 to `code.tag_count() - 1`. |
| `code.decode(word, tag)` | Returns `clean(data)`, `repaired(data, bit)`, `wrong_tag(owner)` or `uncorrectable`. |
| `code.flip(word, bit)` | Injects a fault. Positions count the data bits, and then the check bits. |

Here too an argument that doesn't fit panics, and `code.fits(word)` lets you test first.

A wrong tag and one flip can read as `repaired`, with wrong data, and with more flips they can read as `clean`. If you write such a repair back, the real owner loses its data. So unless the report's last column is 100.00%, use a `Memory`, which asks the block's other words first.

On one core of an AMD EPYC, an `encode` or a clean `decode` takes 2 to 3 ns, and a repair 3 to 4 ns. With 16 check bits, building a code takes about 1 ms, and the report 0.2 s, or 20 s with `max_flips` at 80.

## What a tag bit costs
After `import ecc/parity_tags/costs`, `costs.report(data_bits: 64, check_bits: 8)` returns this text. Its `max_flips` is 4 unless you give it. For the exact counts, call `per_tag_bit`, `tally_flips` or `tally_stale_reads`.

```text
64 data bits, 8 check bits
tag bits  2 flips  cost  3 flips  cost  4 flips    cost  stale + 1 flip
       0  100.00%     0   45.07%     0   99.20%       0               -
       1   99.68%     8   45.07%     0   98.38%    8400          77.77%
       2   98.12%    40   45.07%     0   96.82%   16080          55.55%
       3   94.99%    80   45.07%     0   93.69%   32160          49.20%
       4   88.73%   160   45.07%     0   87.44%   64320          46.66%
       5   76.05%   324   45.07%     0   74.95%  128520          45.16%
       6   50.70%   648   45.07%     0   49.96%  257040          44.44%
       7    0.00%  1296   45.07%     0    0.00%  514080          44.09%
N flips: the share of such errors that a read with the right tag calls uncorrectable.
cost: how many more of them this tag bit causes to be blamed on the tag.
stale + 1 flip: the share of reads with a wrong tag and a flipped bit that get no data.
```

The report is about single words, where a tag bit costs diagnoses and not data. In a memory it can cost data too, as the limits show. These are the costs in this package's matrix, and not the least that any could have. Spare check bits make tags cheap: with 64 data bits and 16 check bits, the first 8 tag bits cost nothing in double or triple flips.

## What's proved, and what's tested
`stet prove --thorough` checks the proofs, and `stet test --thorough --scripts` runs the tests. Your own proofs can cite the public claims and lemmas, as test/outside_caller.sh does.

### Proved of every code
- With the right tag, an undamaged word gives back its data, and any one flipped bit is repaired and named. Two flips never return data if `data_bits + check_bits <= 2^(check_bits - 1)`.
- With a wrong tag, an undamaged word always gives `wrong_tag` and its real tag, and a word with one flip is never `clean` or `wrong_tag`.
- A word holds just its data and its check bits, and `flip` changes just the bit that it's given.
- `encode` and `decode` follow the matrix, however damaged the word is. They never allocate, or panic on arguments that fit.
- Widths that are in range are refused exactly when `data_bits + check_bits + 2^tag_bits > 2^check_bits`, and then no matrix could do the job. A `Refusal` gives a true reason, and `tag_too_wide` holds the widest tag that fits. The report refuses just the widths that `widest_tag` does.
- The widths decide the matrix, and a wider tag just adds columns to it. So a word is written and read the same under a wider tag, except that `uncorrectable` can become `wrong_tag`.
- The exact counts are those that you'd get by really flipping every set of bits and reading the word. None overflows, and percentages are rounded down. Only a tally that you make by hand, with a count beyond 2^125, can make `Tally.total` panic.

### Proved of every memory
- If a block was written under one tag and has one flip at most in each word, a load, a store or a free with any other tag fails and changes nothing. A scrub leaves each of its words alone, or puts it back as it was written.
- If a block is in use and has one flip at most in all, its owner loads what was written, and can store and free. Both of these rules cover masked stores too.
- However damaged the memory is, each call answers and changes it as the table, the rule for owners and the four checks say, and `Memory.new` refuses just what the limits list, with a true reason. That doesn't keep data safe from more flips, as the limits show.
- Allocating, loading, storing, freeing and scrubbing never panic on arguments that fit. A store changes no other word, and an allocation or a free changes no other block's words.
- A masked store changes no data bit outside its mask, except the one that it names. One flip in its word never gets into the owner's data.
- Every block is just one of these: in use, queued or set aside. One that's in use is never allocated.

### Checked at run time
The search for the matrix isn't proved to succeed. Every `Code.new` checks that the matrix tells each flip and each wrong tag apart, and the proofs start from that check. test/every_shape.stet builds all 7,784 possible codes, to show that neither it nor the search's own checks ever panic.

### Only tested
- A whole run of calls is compared with a plain memory that scores every tag. The proofs are about one call at a time.
- The report's text is compared with really flipping the bits, for 11 widths of data.
- A memory is proved to refuse one-word blocks just when a wrong tag and one flip can pass for a repair. That this matches the report's last column is only tested.
- Where two flips never return data by the rule above, no matrix with odd-weight stored columns and even-weight tag columns blames fewer double flips on the tag. That's tried in every such code. Other kinds of matrix can blame fewer.
- The share of blocks that are lost, the speed, the messages, and the panic on an argument that doesn't fit are only tested.

## The files
| Files | What they hold |
|-|-|
| parity_tags.stet, memory.stet, costs.stet | These are the modules that callers import. |
| shape.stet, matrix.stet, ownership.stet | These check the widths, choose the matrix and find a block's owner. |
| promises.stet, limit.stet, widening.stet | These state what's proved of a code. |
| memory_terms.stet, exact.stet | These define the terms in the claims of the memory and the costs. |
| proved.stet, proofs/ | The first proves that a full mask is a store, and the folder holds the private lemmas. |
| *.tests | Each module's tests are beside it. The plain_ files are slow models, which must stay separate from the code that they check. |
| test/, bench/ | These scripts try the largest inputs, check this page's example and lost blocks, and take the times. |
| demo/main.stet | This is a longer example. Run it with `stet run demo/main.stet`. |
| SPEC.md, NOTES.md | These give the owner's brief, and the rules that must always hold. |
