# parity_tags

A Stet package that folds an ownership tag into a memory word's check bits, so that a simulated memory can tell a stale handle from a flipped bit without storing the tag anywhere.

The tag has its own columns in the parity matrix. It takes part in the check bits, and is then thrown away. Each read supplies the tag that it expects, and one table lookup classifies any mismatch.

Add this folder to your project with `stet add DIR ecc/parity_tags`. It has a whole memory of blocks, and the code for single words that the memory is built on. Below, widths such as 64/8/4 are data, check and tag bits.

## A memory of blocks
```stet
import ecc/parity_tags { Code }
import ecc/parity_tags/memory { Memory }

fn main() {
  code = Code.new(data_bits: 64, check_bits: 8, tag_bits: 4)
  var ram = Memory.new(code, block_count: 16, words_per_block: 4)
  handle = ram.allocate()
  ram.store(handle, offset: 3, data: 1234)

  ram.flip(handle.block, offset: 3, bit: 17)
  Console.print("{ram.load(handle, 3).data}")  // 1234, and the repair is written back.

  ram.free(handle)
  _ = ram.load(handle, 3) catch denial { Console.print("{denial}") }  // stale
}
```

| Call | What it does |
|-|-|
| `Memory.new(code, block_count, words_per_block)` | Builds a memory in which every word is 0 under tag 0, and the blocks are queued in order, or fails with a `memory.Refusal`. |
| `ram.allocate()` | Takes the queue's first block, clears it under its owner's tag, and returns its `Handle`. A block with no owner is set aside for good, and the next is tried. If none is left, it fails with `Full`, even if no block is in use. |
| `ram.load(handle, offset)` | Returns the `data`. After a repair, it names the `repaired_bit`, and writes back that word alone. It fails with `damaged` if the word is beyond repair, or reads as another tag's. |
| `ram.store(handle, offset, data)` | Replaces the word, however damaged it was. |
| `ram.store_masked(handle, offset, data, mask)` | Replaces the data bits that are set in `mask`, and keeps the rest, after repairing a flip as a load would. It returns a `Stored`, which names the `repaired_bit`, whether that's inside the mask, outside it or a check bit. It fails with `damaged` if the word is beyond repair, or reads as another tag's. A mask of `code.max_data` makes it just a store, which replaces even such a word, and names no bit. |
| `ram.free(handle)` | Clears the block under the next tag, going round to 0 after the last, and queues it last. |
| `ram.scrub()` | Writes back each word that its block's owner reads as repaired, in use or not. It returns the number of `repaired_words` and, in order, the `damaged_blocks`, which have no owner or still hold damage. |
| `ram.set_aside_blocks()` | Returns the blocks that an allocation has passed over, in rising order, and changes nothing. They stay listed for good, even if their damage goes. Every other block is in use or queued. |
| `ram.word(block, offset)`, `ram.flip(block, offset, bit)` | Inspect a stored word, and inject a fault, with no handle. |

A memory needs a code with a tag bit, at least one block, 1 to 512 words in a block, and at most 16,777,216 words in all. One-word blocks are refused if the code can take a wrong tag and one flip for a repair, which is wherever the last column of the report below isn't 100.00%. A block, offset, tag, bit, data or mask that doesn't fit panics. `ram.fits(handle)` and `ram.has_word(block, offset)` test first.

The memory keeps no tags. A handle is just `Handle { block, tag }`, and a block's **owner** is worked out from its words. Each tag scores 0 for a word that reads clean with it, 1 for one that reads repaired, and 2 for any other. The lowest score is the owner, and on a tie there's none.

A load, a store (masked or not) and a free check the handle first, in this order. One that fails, with a `Denial`, changes nothing.
1. If the block isn't in use, it's `stale`.
2. A load or a store whose own word reads clean goes ahead, without reading any other.
3. If the block has no owner, it's `damaged`.
4. If the owner is another tag, it's `stale`.

Its limits:
- **Tags come round again.** After `code.tag_count()` frees of a block, an old handle is as good as the new one.
- **A flip in every word can leave a block with no owner.** At 64 data bits, 8 check bits and 4 tag bits, bit 7 in both words of a two-word block does that. Nobody can then load, store or free it, and a scrub lists it but can't repair it. Scrub often enough that flips don't pile up. A wider tag and a smaller block make this far more likely, so read [what they lose](#in-a-memory-a-wider-tag-and-a-smaller-block-lose-data) before you choose them.
- **Two flips in one word can let a stale handle in.** At those widths, bits 7 and 59 make a word of tag 1 read clean with tag 0. That handle can then load wrong data from the word, and store to it.
- **A scrub's empty list doesn't show that a memory is sound.** With bits 7 and 59 flipped in every word of a block of tag 1, its words are just what tag 0 could have written. A scrub repairs nothing and lists nothing, the real owner is `stale`, and the old handle loads wrong data with no repair. Nor does a scrub list a block just for having been set aside, so ask `set_aside_blocks` too.

demo/main.stet shows a use after a free, a double free, a repair and a scrub. Build it with `stet build demo/main.stet -o tmp/demo`, and run tmp/demo.

## Single words
```stet
import ecc/parity_tags { Code }
import ecc/parity_tags/costs

fn show(code: Code, word: parity_tags.Word, tag: Int) {
  Console.print(match code.decode(word, tag) {
    :clean(data) => "{data}"
    :repaired(data, bit) => "{data}, after repairing bit {bit}"
    :wrong_tag(owner) => "stale handle: the word has tag {owner}"
    :uncorrectable => "damaged beyond repair"
  })
}

fn main() {
  code = Code.new(data_bits: 64, check_bits: 8, tag_bits: 4)
  word = code.encode(1234, tag: 5)   // Store these 72 bits, and keep the tag in the handle.
  show(code, word, 5)                // 1234
  show(code, code.flip(word, 17), 5) // 1234, after repairing bit 17
  show(code, word, 6)                // stale handle: the word has tag 5
  Console.print(costs.report(data_bits: 64, check_bits: 8))
}
```

| Call | What it does |
|-|-|
| `Code.new(data_bits, check_bits, tag_bits)` | Builds a code for 1 to 64 data bits and 1 to 16 check bits, or fails with a `Refusal`. |
| `widest_tag(data_bits, check_bits)` | Returns the most tag bits that fit, such as 7 for 64 data bits and 8 check bits. |
| `code.encode(data, tag)` | Returns the `Word` to store. Tags run from 0 to `code.tag_count() - 1`. |
| `code.decode(word, tag)` | Returns the data or a diagnosis. |
| `code.flip(word, bit)` | Injects a fault. Positions count the data bits first, and then the check bits. |
| `code.stored_columns`, `code.tag_columns` | The parity matrix, with a number for each column. |
| `costs.report(data_bits, check_bits, max_flips = 4)` | Returns the table below. |
| `costs.per_tag_bit(data_bits, check_bits, flips)` | Returns each tag width's exact counts and cost, as data. |
| `costs.tally_flips(code, flips)`, `costs.tally_stale_reads(code, flips)` | Count each kind of reading over every pattern of that many flips, with the right tag or with every wrong one. |

A tag, data, a word or a position that doesn't fit the code panics, and is never cut down to size. `code.fits(word)` tests a word first.

Two things can let a stale handle through:
- **A flipped bit.** A wrong tag and a flip together can read as `repaired`, with wrong data, but never as `clean`. So `repaired` doesn't show that the reader owns the word. If you write that repair back, by encoding the corrected data, or free the block, the real owner loses data that it could have repaired. With one flip, that can't happen where the last column below is 100.00%. With other widths, use a `Memory`, which asks the block's other words first.
- **A tag that's used again.** There are only `code.tag_count()` tags, so an old handle is right again once its tag comes back.

## What a tag bit costs
```text
64 data bits, 8 check bits
tag bits  2 flips  cost  3 flips  cost  4 flips    cost  stale + 1 flip
       0  100.00%     0   45.07%     0   99.20%       0               -
       1   99.68%     8   45.07%     0   98.38%    8400          77.77%
       2   98.12%    40   45.07%     0   96.82%   16080          55.55%
       3   94.99%    80   45.07%     0   93.69%   32160          49.20%
       4   88.73%   160   45.07%     0   87.44%   64320          46.66%
       5   76.05%   324   45.07%     0   74.95%  128520          45.16%
       6   50.70%   648   45.07%     0   49.96%  257040          44.44%
       7    0.00%  1296   45.07%     0    0.00%  514080          44.09%
N flips: the share of such errors that a read with the right tag calls uncorrectable.
cost: how many more of them this tag bit causes to be blamed on the tag.
stale + 1 flip: the share of reads with a wrong tag and a flipped bit that get no data.
```

- These are the costs in the matrix that this package builds, and not the least that any matrix could have.
- The report is about single words. In a single word, a tag bit costs diagnoses, and not data: with the right tag, the errors that it takes from `uncorrectable` become `wrong_tag`, and no more of them return wrong data. **In a `Memory`, a tag bit can cost data too,** as the next table shows.
- A wrong tag and a flip together are two faults, and may be taken for one flip. That's the last column.
- Spare check bits make tag bits cheap. With 64 data bits and 16 check bits, the first 8 tag bits cost nothing in double or triple flips.
- With the right tag, two flips never return data if `data_bits + check_bits <= 2^(check_bits - 1)`. Codes with fewer check bits, such as 64 and 7, keep the promises about one fault, but aren't tuned for more.

### In a memory, a wider tag and a smaller block lose data
A memory only repairs a word for its block's owner. When no word is clean, more tags and fewer words make a tie more likely, and then the block has no owner. Its data can't be loaded, though each word alone could have been repaired. For example, flip bits 10, 20, 30 and 40 of a four-word block, one in each word. At 64/8/1 the words load with a repair, and at 64/8/2 or 64/8/4 they're `damaged`.

This is the share of blocks that have no owner after one flip in each word:

| Flips | Words in a block | 64/8/1 | 64/8/2 | 64/8/4 | 64/8/7 | 64/16/8 | 64/16/15 |
|-|-|-|-|-|-|-|-|
| Random | 2 | 4.9% | 62.6% | 100.0% | 100.0% | 0.0% | 100.0% |
| Random | 4 | 0.2% | 19.4% | 78.0% | 100.0% | 0.0% | 0.1% |
| Random | 8 | 0.0% | 1.7% | 11.9% | 73.4% | 0.0% | 0.0% |
| Random | 16 | 0.0% | 0.0% | 0.1% | 2.0% | 0.0% | 0.0% |
| Random | 32 | 0.0% | 0.0% | 0.0% | 0.0% | 0.0% | 0.0% |
| The same bit | 2 | 22.2% | 100.0% | 100.0% | 100.0% | 0.0% | 100.0% |
| The same bit | 512 | 22.2% | 100.0% | 100.0% | 100.0% | 0.0% | 100.0% |

- test/lost_blocks.stet measures these. Each random figure is from 50,000 blocks, and is rounded, so 0.0% needn't mean never. The last two rows try each stored bit in turn.
- A larger block helps against random flips, but not against the same bit flipped in every word, as a stuck data line would leave it.
- So choose the narrowest tag that you can, bearing in mind that fewer tags come round sooner, or add check bits. Where the report's last column is 100.00%, as at 64/16/8, one flip in each word never loses a block.

## What's proved, and what's tested
### Proved
For every code that's built, and any data and tag (promises.stet and parity_tags.stet):
- An undamaged word that's read with its own tag gives back its data.
- With the right tag, any one flipped bit is repaired, and the read says which bit it was. `flip` changes the bit at the position that it's given, and no other.
- With an undamaged word, a wrong tag always gives `wrong_tag`, with the tag that the word was written with.
- A word holds just its data and its `check_bits` check bits.
- `encode` multiplies the data and the tag by `stored_columns` and `tag_columns`, and `decode` answers as those columns say, however damaged the word is. It only names a flip or a tag that would have left exactly that word, and only says `uncorrectable` if there's none.
- With the right tag, two flipped bits never return data, if `data_bits + check_bits <= 2^(check_bits - 1)`.
- A read with a wrong tag and one flip is never `clean` or `wrong_tag`. It can still be `repaired`, with wrong data.
- `encode` and `decode` never allocate, and never panic on arguments that fit.

For every memory (memory.stet, ownership.stet and proved.stet, in the terms of memory_terms.stet):
- Take a block that was written under one tag, and has one flip at most in each word. A load, a store (masked or not) or a free with any other tag fails, and changes nothing. A scrub either leaves each word alone, or puts it back as it was written.
- If a block is in use, and the whole block has one flip at most, its owner's loads give the data that was written, and its stores (masked or not) and its free go ahead.
- A store (masked or not) changes no other word, and one that fails changes nothing. An allocation or a free changes no other block's words.
- If a masked store goes ahead on a word that was written under its tag and has one flip at most, the word then reads clean. The bits in the mask hold the given data, and the rest hold what was written before, without the flip.
- A masked store that goes ahead names the bit that a load would have repaired, and none if the word was clean or the mask is full. It changes no data bit outside its mask, except the one that it names.
- With every data bit in the mask, a masked store goes ahead or fails just as a store does, and leaves the same words, queue and blocks in use.
- The owner that's found is the one tag with the lowest score, and there's none just when tags tie.
- However damaged the memory is, `allocate`, `load`, `store`, `store_masked`, `free` and `scrub` answer and change it just as the table and the four checks above say. They never panic on arguments that fit, and a block that's in use is never allocated.
- Every block is just one of these: in use, queued, or listed by `set_aside_blocks`, whose list is in rising order. A block joins it just when an allocation passes it over, and no call takes one off.
- `Memory.new` refuses just what's listed above, and gives a true reason. It refuses one-word blocks just when the code can take a wrong tag and one flip for a repair.

With more flips than those rules allow, the calls still follow the table, but that doesn't keep data safe. At 64 data bits, 8 check bits and 4 tag bits:
- Three flips in a word can pass for one. A load, a masked store or a scrub then writes back wrong data, which reads clean from then on. The only sign is the repair that it reports. With 7 check bits, two flips can do that.
- A two-word block has no owner after any one flip in each word, or after some pairs of flips in one word. Even a store to a damaged word then fails. A third flip can make a stale tag the owner.

About the widths (shape.stet, limit.stet and widening.stet):
- Widths that are in range are refused exactly when `data_bits + check_bits + 2^tag_bits > 2^check_bits`.
- No matrix could do the job with widths that are refused for that reason. Whatever its columns, some flip or wrong tag would look like a clean read, or like a flip that didn't happen.
- A `Refusal` names something that's really wrong with the widths, and `tag_too_wide` holds the widest tag that fits. `report` and `per_tag_bit` refuse just the widths that `widest_tag` does.
- The widths decide the matrix, and a wider tag just adds columns to it. So widening the tag doesn't change the word that some data and a tag give. The only reading of a single word that it can change is `uncorrectable`, which can become `wrong_tag`.

About the costs (costs.stet and exact.stet):
- `tally_flips`, `tally_stale_reads` and each row of `per_tag_bit` give just the counts that you'd get by really flipping every set of bits and reading the word, for any data and any owner's tag. A row's `lost` is the drop in `uncorrectable` from the row before.
- No count or percentage overflows, no index is out of range, and a percentage is rounded down. `Tally.total` panics on a tally that you make by hand, if a count is beyond 2^125.

Your own proofs can cite the public lemmas and claims, as the program in test/outside_caller.sh does.

### Checked at run time
The search for the matrix isn't proved to succeed. Every `Code.new` checks that the matrix gives each flip and each wrong tag a mismatch of its own, and would panic if it didn't. The proofs above start from that check. The search has two more checks of its own, and one counter whose overflow is guarded. test/every_shape.stet builds all 7,784 possible codes, to show that none of those ever fails.

### Only tested
- The text of `report`, including which count goes in which cell. test/plain_report.stet works out each number by really flipping the bits, for 11 widths of data and every number of check bits.
- If `data_bits + check_bits <= 2^(check_bits - 1)`, no matrix whose stored columns have odd weight and whose tag columns have even weight blames fewer double flips on the tag. That's tried in every such code. Other kinds of matrix can blame fewer.
- How many blocks a wider tag or a smaller block loses.
- That an argument which doesn't fit panics.
- That a whole run of calls on a memory gives the same answers, words and blocks set aside as a plain one that scores every tag (plain_memory.tests). The proofs are about one call at a time.
- That the codes which refuse one-word blocks are those whose last column in the report isn't 100.00%, and the time that a load, a store or a scrub takes.
- The message of each `Refusal` and `Denial`, and of `Full`.

## Speed
bench/main.stet times a code over a million words. On one core of an AMD EPYC, an `encode` or a clean `decode` takes 2 to 3 ns, and one that repairs 3 to 4 ns. With 16 check bits, building a code takes about 1 ms, and the report 0.2 s. The report counts afresh for each number of flips, so with `max_flips` at 80 it takes about 20 s.

It also times a memory's loads. One whose word reads clean reads no other. Any other load has to find the block's owner, which takes longest in the largest blocks. These times are for 512 words, on one core of an Intel Xeon, and were up to twice as long while the machine was busy.

| The block's damage | 64/8/4 | 64/16/15 |
|-|-|-|
| None, with a stale handle | 1.2 µs | 1.2 µs |
| The same bit flipped in every word | 1.2 µs | 1.2 µs |
| A random flip in each word | 0.14 ms | 0.4 ms |
| Nine random flips in each word | 0.14 ms | 0.9 ms |

**A memory's slowest load takes about 1 ms.** That's the last cell, where the words are all damaged differently and none is clean. A load that fails repairs nothing, so the next is as slow, and a million would take a quarter of an hour. A store, a free and an allocation pay the same to find an owner, and an allocation pays it for each block that it passes over.

Whenever the same bits are flipped in every word, a million loads or stores take under 10 s, and about 2 s in the largest blocks. test/stuck_bits.stet tests that on drawn widths, block sizes and data. If even one word of a block has other damage, and none is clean, that block is as slow as in the last two rows.

test/large_memory.stet times a scrub. With 15 tag bits, a million words with a flip in every eighth take about 10 ms, and no longer with the same bit flipped in every word. With random flips in every word, they take 1.5 to 3 s. `set_aside_blocks` looks at every block, so it takes about 0.2 s in the largest memory. That memory takes about 260 MB, or 400 MB with a list of all its blocks.
