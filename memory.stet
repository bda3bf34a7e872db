// A memory of blocks that catches stale handles, and repairs flipped bits safely.
//
// In one word, a wrong tag and a flip can look like some other flip. But a block's other words show
// whose it is, so a repair is only ever written back under the tag that owns the block.
//
// A block, an offset, a tag, a bit, data or a mask that doesn't fit is the caller's mistake, and
// panics.

pub module

must only panic explicitly

part memory_terms, proofs/masks, proofs/one_flip, proofs/one_word_blocks, proofs/queue

import ./matrix
import ./ownership { all_fit, find_owner, owner_of, score, word_score }
import ./parity_tags { Code, Reading, Word }

pub const max_words_per_block = 512
pub const max_words = 16_777_216

// Why there's no memory like the one that was asked for.
pub type Refusal =
  | no_tag_bits
  | no_blocks
  | block_size_out_of_range
  | too_many_words
  | one_word_blocks

pub Refusal is Shown {
  fn text(self) -> Text {
    match self {
      :no_tag_bits => "a memory needs a code with at least one tag bit"
      :no_blocks => "a memory needs at least one block"
      :block_size_out_of_range => "a block needs 1 to {max_words_per_block} words"
      :too_many_words => "a memory holds at most {max_words.with_commas()} words"
      :one_word_blocks =>
        "a block needs two words, since this code can take a wrong tag and a flip for a repair"
    }
  }
}

// Only a handle knows its block's tag. One that's made by hand is as good as any other.
pub data Handle { block: Int, tag: Int }

// What a load found, and the position of the bit that it repaired, if one had flipped.
pub data Loaded { data: u64, repaired_bit: Int? = none }

// The position of the bit that a masked store repaired in its word, if it repaired one.
pub data Stored { repaired_bit: Int? = none }

// What a scrub did. It lists, in order, the blocks that have no owner or still hold damage. An
// empty list doesn't show that the memory is sound, since flips can make words clean for another
// tag.
pub data Scrubbed { repaired_words: Int, damaged_blocks: List<Int> }

// No block is left to allocate.
pub data Full {}

pub Full is Shown {
  fn text(self) -> Text { "full" }
}

// Why a load, a store or a free didn't go ahead. The memory is left as it was.
pub type Denial =
  | stale    // The block isn't in use, or another tag owns it.
  | damaged  // The block has no owner, or a word whose data is needed is beyond repair.

pub type Memory {
  pub readonly code: Code,
  pub readonly block_count: Size,
  pub readonly words_per_block: Size,
  // The blocks' words, one block after another.
  words: List<Word>,
  // The next block to allocate is at the front.
  free_blocks: Deque<u32>,
  // A block that's neither free nor in use has been set aside.
  in_use: List<Bool>,
}
  where 1 <= block_count <= max_words and 1 <= words_per_block <= max_words_per_block,
    words.size == block_count * words_per_block and in_use.size == block_count
  claim @code.tag_count() >= 2 and (@words_per_block >= 2 or not can_mistake_a_tag(@code))
  claim all_fit(@code, @words)
  // So no block is handed out twice.
  claim are_distinct_and_unused(@free_blocks.items(), @in_use)
  // Only an allocation sets a block aside, and nothing brings one back.
  claim every pub method except [allocate] {
    every block in 0..@block_count { @is_set_aside(block) == (old self).is_set_aside(block) }
  }

// Builds a memory in which every word is 0 under tag 0, and the blocks are queued in order.
pub fn Memory.new(take code: Code, block_count: Int, words_per_block: Int) -> Memory fails Refusal {
  claim fails == any refusal: Refusal { refusal.is_true_of(code, block_count, words_per_block) }
  claim if fails refusal { refusal.is_true_of(code, block_count, words_per_block) }
  claim if succeeds {
    identical(result.code, code)
      and result.block_count == block_count
      and result.words_per_block == words_per_block
      and result.queue().size == block_count
      and every block in 0..block_count {
        result.queue()[block] == block
          and not result.is_in_use(block)
          and result.is_cleared(block, 0)
      }
  }

  if code.shape.tag_bits == 0 { fail :no_tag_bits }
  if block_count < 1 { fail :no_blocks }
  if not (1 <= words_per_block <= max_words_per_block) { fail :block_size_out_of_range }
  if block_count > max_words / words_per_block { fail :too_many_words }
  if words_per_block == 1 and can_repair_for_a_wrong_tag(code) { fail :one_word_blocks }

  words = List.filled(block_count * words_per_block, code.encode(0, 0))
  free_blocks = Deque.of(List.filled_by(block_count, block => u32(block)))
  in_use = List.filled(block_count, false)
  Memory { code, block_count, words_per_block, words, free_blocks, in_use }
}

// Whether a wrong tag and one flip can read as a repair. A reading depends only on the faults, so
// one word stands for them all.
fn can_repair_for_a_wrong_tag(code: Code) -> Bool {
  claim result == can_mistake_a_tag(code)

  for bit in 0..code.stored_bits() {
    flipped = code.flip(code.encode(0, 0), bit)
    for tag in 1..code.tag_count() {
      if code.decode(flipped, tag) is :repaired(_, _) {
        prove is_mistaken(code, 0, 0, bit, tag)
        return true
      }
    }
  }

  proof one_word_stands_for_all(code)
  false
}

// Takes the first free block, and clears it under its owner's tag. A block with no owner is set
// aside for good, since any tag that was chosen for it might be a stale handle's.
pub fn Memory.allocate(edit self) -> Handle fails Full {
  spec queue = (old self).queue()
  spec first = queue.find_where(block => (old self).has_owner(block))
  claim never panics
  claim succeeds == (first is not none)
  claim if fails {
    @queue().is_empty() and identical(@words, old @words) and @in_use == old @in_use
  }

  claim if succeeds and first is some(at) {
    result.block == queue[at]
      and @queue() == queue[at + 1..]
      and not (old self).is_in_use(result.block)
      and (old self).is_owner(result)
      and @is_in_use(result.block)
      and @is_cleared(result.block, result.tag)
      and @differs_only_in(result.block, old self)
  }

  spec passed_over = queue[..first else queue.size]
  claim every block in 0..@block_count {
    @is_set_aside(block) == ((old self).is_set_aside(block) or passed_over.has(u32(block)))
  }

  loop {
    decreases @free_blocks.size

    block = @free_blocks.pop_front() else fail Full {}
    prove @block(block) == (old self).block(block)
    tag = @owner(block) else continue
    @clear(block, tag)
    @in_use[block] = true
    return Handle { block, tag }
  }
}

// Returns the blocks that an allocation has set aside, in rising order. They're worked out from the
// rest, so this takes time in proportion to `block_count`.
pub fn Memory.set_aside_blocks(self) -> List<Int> {
  claim never panics
  claim result == range_list(0, @block_count).filter(block => @is_set_aside(block))

  // No block goes missing, or is counted twice.
  claim every block in 0..@block_count {
    Int(@is_in_use(block)) + Int(@is_queued(block)) + Int(result.has(block)) == 1
  }

  var is_accounted_for = copy @in_use
  for at, block in @free_blocks {
    invariant every other in 0..@block_count {
      is_accounted_for[other] == (@in_use[other] or @queue()[..at].has(u32(other)))
    }

    is_accounted_for[block] = true
  }

  var blocks = List<Int>()
  for block in 0..@block_count {
    if not is_accounted_for[block] { blocks.push(block) }
  }

  blocks
}

// Returns a word's data. If it takes a repair, that word alone is written back.
pub fn Memory.load(edit self, handle: Handle, offset: Int) -> Loaded fails Denial {
  require @fits(handle), 0 <= offset < @words_per_block

  spec denial = (old self).word_denial(handle, offset)
  spec reading = (old @code).decode((old self).word(handle.block, offset), handle.tag)
  claim never panics
  claim succeeds == (denial is none and reading is :clean(_) | :repaired(_, _))
  claim if fails why { why == (denial else :damaged) and identical(self, old self) }
  claim if succeeds {
    result.reports(reading)
      and @is_rewrite_of(old self, handle.block, offset, @code.encode(result.data, handle.tag))
  }

  // A wrong tag gets nothing, and the owner gets its data.
  claim if (old self).has_wrong_tag(handle) { fails }
  claim every data: u64 {
    if (old self).is_sound_for(handle) and (old self).holds(handle, offset, data) {
      succeeds and result.data == data
    }
  } by {
    a_held_word_is_read(old @code, (old self).word(handle.block, offset), data, handle.tag)
  }

  proof only_the_owner_gets_in(self, handle, offset)
  proof parity_tags.a_reading_is_never_made_up(@code, @word(handle.block, offset), handle.tag)
  match @check_word(handle, offset) {
    :clean(data) => Loaded { data }
    :repaired(data, bit) => {
      @write(handle.block, offset, @code.encode(data, handle.tag))
      Loaded { data, repaired_bit: bit }
    }
    :wrong_tag(_) | :uncorrectable => fail :damaged
  }
}

// Replaces a word, however damaged it was.
pub fn Memory.store(edit self, handle: Handle, offset: Int, data: u64) fails Denial {
  require @fits(handle), 0 <= offset < @words_per_block, data <= @code.max_data

  spec denial = (old self).word_denial(handle, offset)
  claim never panics
  claim succeeds == (denial is none)
  claim if fails why { why == denial and identical(self, old self) }
  claim if succeeds {
    @is_rewrite_of(old self, handle.block, offset, @code.encode(data, handle.tag))
  }

  claim if (old self).has_wrong_tag(handle) { fails }
  claim if (old self).is_sound_for(handle) { succeeds }

  proof only_the_owner_gets_in(self, handle, offset)
  _ = @check_word(handle, offset)
  @write(handle.block, offset, @code.encode(data, handle.tag))
}

// Replaces the data bits that are set in the mask, and keeps the rest as a load would give them,
// naming any bit that it repaired. Under a mask of every data bit it's just a store, which repairs
// nothing, and can replace a word that's beyond repair.
pub fn Memory.store_masked(edit self, handle: Handle, offset: Int, data: u64, mask: u64) -> Stored
    fails Denial {
  require @fits(handle), 0 <= offset < @words_per_block
  require data <= @code.max_data, mask <= @code.max_data

  spec denial = (old self).word_denial(handle, offset)
  spec was = (old self).word(handle.block, offset)
  spec reading = (old @code).decode(was, handle.tag)
  spec is_full = mask == old @code.max_data
  claim never panics
  claim succeeds == (denial is none and (is_full or reading is :clean(_) | :repaired(_, _)))
  claim if fails why { why == (denial else :damaged) and identical(self, old self) }

  // This is the whole rule for what's written and returned, however damaged the word was. The
  // claims after it rule out harms, and don't rely on what the word reads as.
  claim if succeeds {
    stored = @word(handle.block, offset).data
    @is_rewrite_of(old self, handle.block, offset, @code.encode(stored, handle.tag))
      and (if is_full { stored == data })
      and (if reading is :clean(found) | :repaired(found, _) {
        is_merge_of(stored, found, data, mask)
      })
      and result.repaired_bit
        == if not is_full and reading is :repaired(_, bit) { bit } else { none }
  }

  // No bit outside the mask changes unless the caller is told of it.
  claim if succeeds {
    told = if result.repaired_bit is some(bit) { @code.flip(was, bit) } else { was }
    is_merge_of(@word(handle.block, offset).data, told.data, data, mask)
  }

  // A flip never gets into the owner's data.
  claim every written: u64 {
    if succeeds and (old self).holds(handle, offset, written) {
      is_merge_of(@word(handle.block, offset).data, written, data, mask)
    }
  } by {
    a_held_word_is_read(old @code, was, written, handle.tag)
  }

  // A wrong tag changes nothing, and the owner is never shut out.
  claim if (old self).has_wrong_tag(handle) { fails }
  claim if (old self).is_sound_for(handle) { succeeds } by {
    a_sound_word_is_read(old self, handle, offset)
  }

  proof only_the_owner_gets_in(self, handle, offset)
  proof a_full_mask_keeps_nothing(@code, data, mask)
  (new_data, answer) = match @check_word(handle, offset) {
    _ if mask == @code.max_data => (data, Stored {})
    :clean(found) => (merge(@code, found, data, mask), Stored {})
    // A flip has to be repaired first, or the new check bits would hide it for good.
    :repaired(found, bit) => (merge(@code, found, data, mask), Stored { repaired_bit: bit })
    :wrong_tag(_) | :uncorrectable => fail :damaged
  }

  @write(handle.block, offset, @code.encode(new_data, handle.tag))
  answer
}

fn merge(code: Code, before: u64, data: u64, mask: u64) -> u64 {
  proved require before <= code.max_data, data <= code.max_data
  claim result <= code.max_data and is_merge_of(result, before, data, mask)

  (before & ~mask) | (data & mask)
}

// Clears the block under the next tag, and queues it last. After `tag_count` frees of a block, an
// old handle's tag is right again.
pub fn Memory.free(edit self, handle: Handle) fails Denial {
  require @fits(handle)

  spec denial = (old self).block_denial(handle)
  claim never panics
  claim succeeds == (denial is none)
  claim if fails why { why == denial and identical(self, old self) }
  claim if succeeds {
    @is_cleared(handle.block, if handle.tag == @code.tag_count() - 1 { 0 } else { handle.tag + 1 })
      and not @is_in_use(handle.block)
      and @queue() == (old self).queue() + [u32(handle.block)]
      and @differs_only_in(handle.block, old self)
  }

  claim if (old self).has_wrong_tag(handle) { fails }
  claim if (old self).is_sound_for(handle) { succeeds }

  proof only_the_owner_gets_in(self, handle, 0)
  if not @in_use[handle.block] { fail :stale }
  @check_owner(handle)
  @clear(handle.block, (handle.tag + 1) % @code.tag_count())
  @in_use[handle.block] = false
  @free_blocks.push_back(u32(handle.block))
}

// Writes back every word that its block's owner can repair, whether or not the block is in use.
pub fn Memory.scrub(edit self) -> Scrubbed {
  claim never panics
  claim @has_shape_of(old self) and @queue() == (old self).queue() and @in_use == old @in_use
  claim every block in 0..@block_count {
    is_scrub_of(@code, @block(block), (old self).block(block))
  }

  claim result.repaired_words
    == range_list(0, @block_count).sum(block => repairs_in(@code, (old self).block(block)))
  claim result.damaged_blocks
    == range_list(0, @block_count).filter(block => is_beyond_repair(@code, (old self).block(block)))

  // Nobody's data or tag changes.
  claim every block in 0..@block_count {
    keeps_contents(@code, @block(block), (old self).block(block))
  } by {
    a_scrub_keeps_contents(@code, @block(block), (old self).block(block))
  }

  var repaired_words = 0, damaged_blocks = List<Int>()
  for block in 0..@block_count {
    invariant every other in 0..@block_count {
      if other < block {
        is_scrub_of(@code, @block(other), (old self).block(other))
      } else {
        @block(other) == (old self).block(other)
      }
    }

    invariant 0 <= repaired_words <= block * max_words_per_block
    invariant repaired_words
      == range_list(0, block).sum(done => repairs_in(@code, (old self).block(done)))
    invariant damaged_blocks
      == range_list(0, block).filter(done => is_beyond_repair(@code, (old self).block(done)))

    found = @scrub_block(block)
    repaired_words += found.repaired_words
    if found.is_damaged { damaged_blocks.push(block) }
  }

  Scrubbed { repaired_words, damaged_blocks }
}

// What a scrub did to one block. The block is damaged if it has no owner or still holds damage.
type ScrubbedBlock { repaired_words: Int, is_damaged: Bool }

fn Memory.scrub_block(edit self, block: Int) -> ScrubbedBlock {
  proved require 0 <= block < @block_count
  spec before = (old self).block(block)
  claim @differs_only_in(block, old self) and is_scrub_of(@code, @block(block), before)
  claim result.repaired_words == repairs_in(@code, before)
    and 0 <= result.repaired_words <= max_words_per_block
    and result.is_damaged == is_beyond_repair(@code, before)

  tag = @owner(block) else return ScrubbedBlock { repaired_words: 0, is_damaged: true }
  repair_words(@code, edit @words_of(block), tag)
}

fn repair_words(code: Code, edit words: [Word], tag: Int) -> ScrubbedBlock {
  proved require all_fit(code, words), 0 <= tag < code.tag_count()
  claim all_fit(code, words) and words == (old words).map(word => repair(code, word, tag))
  claim result.repaired_words == (old words).count(word => word_score(code, word, tag) == 1)
  claim result.is_damaged == (old words).any(word => word_score(code, word, tag) == 2)

  var repaired_words = 0, is_damaged = false
  for at in 0..words.size {
    invariant every i, word in words {
      word == if i < at { repair(code, (old words)[i], tag) } else { (old words)[i] }
    }

    invariant repaired_words == (old words)[..at].count(word => word_score(code, word, tag) == 1)
      and repaired_words <= at
    invariant is_damaged == (old words)[..at].any(word => word_score(code, word, tag) == 2)

    match code.decode(words[at], tag) {
      :clean(_) => {}
      :repaired(data, _) => {
        words[at] = code.encode(data, tag)
        repaired_words += 1
      }
      :wrong_tag(_) | :uncorrectable => is_damaged = true
    }
  }

  ScrubbedBlock { repaired_words, is_damaged }
}

// Returns a word just as it's stored, whether or not its block is in use.
pub fn Memory.word(self, block: Int, offset: Int) -> Word {
  require @has_word(block, offset)
  claim result == @block(block)[offset] and @code.fits(result)

  @words[@address(block, offset)]
}

// Flips one of a word's stored bits, as a fault would.
pub fn Memory.flip(edit self, block: Int, offset: Int, bit: Int) {
  require @has_word(block, offset), 0 <= bit < @code.stored_bits()
  claim @is_rewrite_of(old self, block, offset, @code.flip((old self).word(block, offset), bit))

  @write(block, offset, @code.flip(@word(block, offset), bit))
}

// Whether a block and an offset name one of this memory's words.
pub fn Memory.has_word(self, block: Int, offset: Int) -> Bool {
  0 <= block < @block_count and 0 <= offset < @words_per_block
}

// Whether a handle names one of this memory's blocks and one of its tags. It may still be stale.
pub fn Memory.fits(self, handle: Handle) -> Bool {
  0 <= handle.block < @block_count and 0 <= handle.tag < @code.tag_count()
}

// Reads a word, if the handle may use it. One flip can't make a word clean for a wrong tag, so a
// clean word vouches for the handle by itself.
fn Memory.check_word(self, handle: Handle, offset: Int) -> Reading fails Denial {
  proved require @fits(handle), 0 <= offset < @words_per_block
  claim succeeds == (@word_denial(handle, offset) is none)
  claim if fails why { why == @word_denial(handle, offset) }
  claim if succeeds {
    result == @code.decode(@word(handle.block, offset), handle.tag)
  }

  if not @in_use[handle.block] { fail :stale }
  reading = @code.decode(@word(handle.block, offset), handle.tag)
  if reading is not :clean(_) { @check_owner(handle) }
  reading
}

fn Memory.check_owner(self, handle: Handle) fails Denial {
  proved require @fits(handle)

  owner = @owner(handle.block) else fail :damaged
  if owner != handle.tag { fail :stale }
}

fn Memory.owner(self, block: Int) -> Int? {
  proved require 0 <= block < @block_count
  claim result == owner_of(@code, @block(block))

  find_owner(@code, @words_of(block))
}

fn Memory.write(edit self, block: Int, offset: Int, word: Word) {
  proved require @has_word(block, offset), @code.fits(word)
  claim @is_rewrite_of(old self, block, offset, word)

  @words[@address(block, offset)] = word
}

fn Memory.clear(edit self, block: Int, tag: Int) {
  proved require 0 <= block < @block_count, 0 <= tag < @code.tag_count()
  claim @is_cleared(block, tag) and @differs_only_in(block, old self)

  @words_of(block).fill(@code.encode(0, tag))
}

// A block's words, to read or to edit. The claims use `block`, which finds them separately, so that
// one slip can't change both.
fn Memory.words_of(self, block: Int) -> edit [Word] {
  require 0 <= block < @block_count

  @words[block * @words_per_block..(block + 1) * @words_per_block]
}

fn Memory.address(self, block: Int, offset: Int) -> Int {
  proved require @has_word(block, offset)

  block * @words_per_block + offset
}
