// The terms in which the memory's claims are stated.

part of memory

// Whether a refusal names something that's really wrong with what was asked for.
pub spec fn Refusal.is_true_of(self, code: Code, block_count: Int, words_per_block: Int) -> Bool {
  match self {
    :no_tag_bits => code.shape.tag_bits == 0
    :no_blocks => block_count < 1
    :block_size_out_of_range => not (1 <= words_per_block <= 512)
    :too_many_words => block_count * words_per_block > 16_777_216
    :one_word_blocks => words_per_block == 1 and can_mistake_a_tag(code)
  }
}

// Whether any word with one flip reads as a repair with a wrong tag.
pub spec fn can_mistake_a_tag(code: Code) -> Bool {
  opaque

  any data: u64 {
    any owner in 0..code.tag_count() {
      any bit in 0..code.stored_bits() {
        any tag in 0..code.tag_count() { is_mistaken(code, data, owner, bit, tag) }
      }
    }
  }
}

pub spec fn is_mistaken(code: Code, data: u64, owner: Int, bit: Int, tag: Int) -> Bool {
  opaque

  require 0 <= owner < code.tag_count(), 0 <= bit < code.stored_bits(), 0 <= tag < code.tag_count()

  data <= code.max_data
    and tag != owner
    and code.decode(code.flip(code.encode(data, owner), bit), tag) is :repaired(_, _)
}

// A block's words.
pub spec fn Memory.block(self, block: Int) -> [Word] {
  require 0 <= block < @block_count
  claim result.size == @words_per_block and all_fit(@code, result)

  block_of(@words, @words_per_block, block)
}

spec fn block_of(words: [Word], size: Int, block: Int) -> [Word] {
  require 0 <= size, 0 <= block * size, block * size + size <= words.size

  words[block * size..block * size + size]
}

// The free blocks, in the order in which they'll be allocated.
pub spec fn Memory.queue(self) -> [u32] { @free_blocks.items() }

pub spec fn Memory.is_in_use(self, block: Int) -> Bool {
  0 <= block < @block_count and @in_use[block]
}

pub spec fn Memory.is_queued(self, block: Int) -> Bool {
  0 <= block < @block_count and @queue().has(u32(block))
}

pub spec fn Memory.is_set_aside(self, block: Int) -> Bool {
  0 <= block < @block_count and not @is_in_use(block) and not @is_queued(block)
}

// Whether the handle's tag scores lower on its block than every other.
pub spec fn Memory.is_owner(self, handle: Handle) -> Bool {
  @fits(handle) and owner_of(@code, @block(handle.block)) == handle.tag
}

pub spec fn Memory.has_owner(self, block: Int) -> Bool {
  0 <= block < @block_count and owner_of(@code, @block(block)) is not none
}

// Why a free is denied, if it is.
pub spec fn Memory.block_denial(self, handle: Handle) -> Denial? {
  if not @is_in_use(handle.block) { return :stale }
  if not @has_owner(handle.block) { return :damaged }
  if @is_owner(handle) { none } else { :stale }
}

// Why a load or a store is denied, if it is.
pub spec fn Memory.word_denial(self, handle: Handle, offset: Int) -> Denial? {
  require @fits(handle), 0 <= offset < @words_per_block

  is_clean = @code.decode(@block(handle.block)[offset], handle.tag) is :clean(_)
  if @is_in_use(handle.block) and is_clean { none } else { @block_denial(handle) }
}

// Whether a load's answer has a reading's data, and names just the bit that it repaired.
pub spec fn Loaded.reports(self, reading: Reading) -> Bool {
  match reading {
    :clean(data) => @data == data and @repaired_bit is none
    :repaired(data, bit) => @data == data and @repaired_bit == bit
    :wrong_tag(_) | :uncorrectable => false
  }
}

// Whether some bits agree with `data` wherever the mask is set, and with `before` everywhere else.
pub spec fn is_merge_of(bits: u64, before: u64, data: u64, mask: u64) -> Bool {
  opaque

  ((bits ^ data) & mask) == 0 and ((bits ^ before) & ~mask) == 0
}

// Whether each of a block's words is 0 under a tag, with no flip.
pub spec fn Memory.is_cleared(self, block: Int, tag: Int) -> Bool {
  require 0 <= block < @block_count, 0 <= tag < @code.tag_count()

  every word in @block(block) { word == @code.encode(0, tag) }
}

pub spec fn Memory.has_shape_of(self, before: Memory) -> Bool {
  identical(@code, before.code)
    and @block_count == before.block_count
    and @words_per_block == before.words_per_block
}

// Whether every other block has the words that it had, and is in use just if it was.
pub spec fn Memory.differs_only_in(self, block: Int, before: Memory) -> Bool {
  @has_shape_of(before) and every other in 0..@block_count {
    other == block
      or (@block(other) == before.block(other) and @is_in_use(other) == before.is_in_use(other))
  }
}

// Whether this is the memory before, with one word replaced and no other change.
pub spec fn Memory.is_rewrite_of(
  self,
  before: Memory,
  block: Int,
  offset: Int,
  word: Word,
) -> Bool {
  @differs_only_in(block, before)
    and @has_word(block, offset)
    and @block(block) == before.block(block).with_item_at(offset, word)
    and @is_in_use(block) == before.is_in_use(block)
    and @queue() == before.queue()
}

// Whether a block's words are those before, with each that its owner reads as repaired put right.
pub spec fn is_scrub_of(code: Code, words: [Word], before: [Word]) -> Bool {
  opaque

  words
    == if owner_of(code, before) is some(tag) {
      before.map(word => repair(code, word, tag))
    } else {
      before
    }
}

pub spec fn repair(code: Code, word: Word, tag: Int) -> Word {
  opaque

  if not (code.fits(word) and 0 <= tag < code.tag_count()) { return word }
  if code.decode(word, tag) is :repaired(data, _) { code.encode(data, tag) } else { word }
}

// How many of a block's words its owner reads as repaired.
pub spec fn repairs_in(code: Code, words: [Word]) -> Int {
  opaque

  tag = owner_of(code, words) else return 0
  words.count(word => word_score(code, word, tag) == 1)
}

// Whether a block has no owner, or a word that its owner can't read.
pub spec fn is_beyond_repair(code: Code, words: [Word]) -> Bool {
  opaque

  tag = owner_of(code, words) else return true
  words.any(word => word_score(code, word, tag) == 2)
}

// The terms from here on are for the memory's two rules of safety:
// - With one flip at most in each word, a wrong tag gets nothing and changes nothing
//   (`has_wrong_tag`), and a scrub changes nobody's data or tag (`keeps_contents`).
// - With one flip at most in a whole block, its owner can always use it (`is_sound_for`), and
//   loads what was written (`holds`).
//
// They speak of what was written and what has flipped since, and not of readings or scores.

// Whether a word is this data under this tag, with one flip at most.
pub spec fn is_written_as(code: Code, word: Word, data: u64, tag: Int) -> Bool {
  opaque

  data <= code.max_data
    and 0 <= tag < code.tag_count()
    and (word == code.encode(data, tag)
      or any bit in 0..code.stored_bits() { word == code.flip(code.encode(data, tag), bit) })
}

// Whether all these words were written under a tag, and each has one flip at most.
pub spec fn are_under(code: Code, words: [Word], tag: Int) -> Bool {
  opaque

  0 <= tag < code.tag_count() and every word in words {
    any data: u64 { is_written_as(code, word, data, tag) }
  }
}

pub spec fn Memory.holds(self, handle: Handle, offset: Int, data: u64) -> Bool {
  @has_word(handle.block, offset)
    and is_written_as(@code, @block(handle.block)[offset], data, handle.tag)
}

// Whether the handle's block was written under another tag, and has one flip at most in each word.
pub spec fn Memory.has_wrong_tag(self, handle: Handle) -> Bool {
  opaque

  @fits(handle) and any tag in 0..@code.tag_count() {
    tag != handle.tag and are_under(@code, @block(handle.block), tag)
  }
}

// Whether the handle's block is in use, was written under its tag, and has one flip at most in all.
pub spec fn Memory.is_sound_for(self, handle: Handle) -> Bool {
  opaque

  @fits(handle)
    and @is_in_use(handle.block)
    and are_under(@code, @block(handle.block), handle.tag)
    and @block(handle.block).count(word => has_a_flip(@code, word, handle.tag)) <= 1
}

pub spec fn has_a_flip(code: Code, word: Word, tag: Int) -> Bool {
  not (code.fits(word) and 0 <= tag < code.tag_count() and word == code.encode(word.data, tag))
}

// Whether a block that had one flip at most in each word still has the same data and tag. Each
// word is as it was, or else as it was written.
pub spec fn keeps_contents(code: Code, words: [Word], before: [Word]) -> Bool {
  opaque

  words.size == before.size and every tag in 0..code.tag_count() {
    every at, word in before {
      every data: u64 {
        if data <= code.max_data
            and are_under(code, before, tag)
            and is_written_as(code, word, data, tag) {
          words[at] == word or words[at] == code.encode(data, tag)
        }
      }
    }
  }
}
