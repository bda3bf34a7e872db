// A memory of blocks that catches stale handles, and repairs flipped bits safely.
//
// In one word, a wrong tag and a flip can look like some other flip. But a block's other words show
// whose it is, so a repair is only ever written back under the tag that owns the block.
//
// A block, an offset, a tag, a bit or data that doesn't fit is the caller's mistake, and panics.

pub module

must only panic explicitly

import ./ownership { all_fit, find_owner }
import ./parity_tags { Code, Reading, Word }

pub const max_words_per_block = 512
pub const max_words = 16_777_216

// Why there's no memory like the one that was asked for.
pub type Refusal =
  | no_tag_bits
  | no_blocks
  | block_size_out_of_range
  | too_many_words
  | one_word_blocks

pub Refusal is Shown {
  fn text(self) -> Text {
    match self {
      :no_tag_bits => "a memory needs a code with at least one tag bit"
      :no_blocks => "a memory needs at least one block"
      :block_size_out_of_range => "a block needs 1 to {max_words_per_block} words"
      :too_many_words => "a memory holds at most {max_words.with_commas()} words"
      :one_word_blocks =>
        "a block needs two words, since this code can take a wrong tag and a flip for a repair"
    }
  }
}

// Only a handle knows its block's tag. One that's made by hand is as good as any other.
pub data Handle { block: Int, tag: Int }

// What a load found, and the position of the bit that it repaired, if one had flipped.
pub data Loaded { data: u64, repaired_bit: Int? = none }

// What a scrub did. It lists, in order, the blocks that have no owner or still hold damage.
pub data Scrubbed { repaired_words: Int, damaged_blocks: List<Int> }

// No block is left to allocate.
pub data Full {}

pub Full is Shown {
  fn text(self) -> Text { "full" }
}

// Why a load, a store or a free didn't go ahead. The memory is left as it was.
pub type Denial =
  | stale    // The block isn't in use, or another tag owns it.
  | damaged  // The block has no owner, or the word that was to be loaded is beyond repair.

pub type Memory {
  pub readonly code: Code,
  pub readonly block_count: Size,
  pub readonly words_per_block: Size,
  // The blocks' words, one block after another.
  words: List<Word>,
  // The next block to allocate is at the front.
  free_blocks: Deque<u32>,
  // A block that's neither free nor in use has been set aside.
  in_use: List<Bool>,
}
  where 1 <= block_count <= max_words and 1 <= words_per_block <= max_words_per_block,
    in_use.size == block_count
  claim @code.tag_count() >= 2
  claim @words.size == @block_count * @words_per_block and all_fit(@code, @words)
  // So no block is handed out twice.
  claim are_distinct_and_unused(@free_blocks.items(), @in_use)

spec fn are_distinct_and_unused(blocks: [u32], in_use: [Bool]) -> Bool {
  every at in 0..blocks.size {
    blocks[at] < in_use.size
      and not in_use[blocks[at]]
      and every earlier in 0..at { blocks[earlier] != blocks[at] }
  }
}

// Builds a memory in which every word is 0 under tag 0, and the blocks are queued in order.
pub fn Memory.new(take code: Code, block_count: Int, words_per_block: Int) -> Memory fails Refusal {
  if code.shape.tag_bits == 0 { fail :no_tag_bits }
  if block_count < 1 { fail :no_blocks }
  if not (1 <= words_per_block <= max_words_per_block) { fail :block_size_out_of_range }
  if block_count > max_words / words_per_block { fail :too_many_words }
  if words_per_block == 1 and can_repair_for_a_wrong_tag(code) { fail :one_word_blocks }

  words = List.filled(block_count * words_per_block, code.encode(0, 0))
  free_blocks = Deque.of(List.filled_by(block_count, block => u32(block)))
  in_use = List.filled(block_count, false)
  Memory { code, block_count, words_per_block, words, free_blocks, in_use }
}

// Whether a wrong tag and one flip can read as a repair. A reading depends only on the faults, so
// one word stands for them all.
fn can_repair_for_a_wrong_tag(code: Code) -> Bool {
  for bit in 0..code.stored_bits() {
    flipped = code.flip(code.encode(0, 0), bit)
    for tag in 1..code.tag_count() {
      if code.decode(flipped, tag) is :repaired(_, _) { return true }
    }
  }

  false
}

// Takes the first free block, and clears it under its owner's tag. A block with no owner is set
// aside for good, since any tag that was chosen for it might be a stale handle's.
pub fn Memory.allocate(edit self) -> Handle fails Full {
  loop {
    invariant are_distinct_and_unused(@free_blocks.items(), @in_use)
    decreases @free_blocks.size

    spec queue = @free_blocks.items()
    block = @free_blocks.pop_front() else fail Full {}
    prove queue[0] == block and @free_blocks.items() == queue[1..]
    tag = @owner(block) else continue
    @clear(block, tag)
    @in_use[block] = true
    return Handle { block, tag }
  }
}

// Returns a word's data. If it takes a repair, that word alone is written back.
pub fn Memory.load(edit self, handle: Handle, offset: Int) -> Loaded fails Denial {
  require @fits(handle), 0 <= offset < @words_per_block

  match @check_word(handle, offset) {
    :clean(data) => Loaded { data }
    :repaired(data, bit) => {
      @words[@address(handle.block, offset)] = @code.encode(data, handle.tag)
      Loaded { data, repaired_bit: bit }
    }
    :wrong_tag(_) | :uncorrectable => fail :damaged
  }
}

// Replaces a word, however damaged it was.
pub fn Memory.store(edit self, handle: Handle, offset: Int, data: u64) fails Denial {
  require @fits(handle), 0 <= offset < @words_per_block, data <= @code.max_data

  _ = @check_word(handle, offset)
  @words[@address(handle.block, offset)] = @code.encode(data, handle.tag)
}

// Clears the block under the next tag, and queues it last. After `tag_count` frees of a block, an
// old handle's tag is right again.
pub fn Memory.free(edit self, handle: Handle) fails Denial {
  require @fits(handle)

  if not @in_use[handle.block] { fail :stale }
  @check_owner(handle)
  @clear(handle.block, (handle.tag + 1) % @code.tag_count())
  @in_use[handle.block] = false
  @free_blocks.push_back(u32(handle.block))
}

// Writes back every word that its block's owner can repair, whether or not the block is in use.
pub fn Memory.scrub(edit self) -> Scrubbed {
  var repaired_words = 0, damaged_blocks = List<Int>()
  for block in 0..@block_count {
    tag = @owner(block) else {
      damaged_blocks.push(block)
      continue
    }

    var is_damaged = false
    for edit word in @words[@address(block, 0)..@address(block + 1, 0)] {
      match @code.decode(word, tag) {
        :clean(_) => {}
        :repaired(data, _) => {
          word = @code.encode(data, tag)
          repaired_words += 1
        }
        :wrong_tag(_) | :uncorrectable => is_damaged = true
      }
    }

    if is_damaged { damaged_blocks.push(block) }
  }

  Scrubbed { repaired_words, damaged_blocks }
}

// Returns a word just as it's stored, whether or not its block is in use.
pub fn Memory.word(self, block: Int, offset: Int) -> Word {
  require @has_word(block, offset)

  @words[@address(block, offset)]
}

// Flips one of a word's stored bits, as a fault would.
pub fn Memory.flip(edit self, block: Int, offset: Int, bit: Int) {
  require @has_word(block, offset), 0 <= bit < @code.stored_bits()

  at = @address(block, offset)
  @words[at] = @code.flip(@words[at], bit)
}

// Whether a block and an offset name one of this memory's words.
pub fn Memory.has_word(self, block: Int, offset: Int) -> Bool {
  0 <= block < @block_count and 0 <= offset < @words_per_block
}

// Whether a handle names one of this memory's blocks and one of its tags. It may still be stale.
pub fn Memory.fits(self, handle: Handle) -> Bool {
  0 <= handle.block < @block_count and 0 <= handle.tag < @code.tag_count()
}

// Reads a word, if the handle may use it. One flip can't make a word clean for a wrong tag, so a
// clean word vouches for the handle by itself.
fn Memory.check_word(self, handle: Handle, offset: Int) -> Reading fails Denial {
  proved require @fits(handle), 0 <= offset < @words_per_block

  if not @in_use[handle.block] { fail :stale }
  reading = @code.decode(@word(handle.block, offset), handle.tag)
  if reading is not :clean(_) { @check_owner(handle) }
  reading
}

fn Memory.check_owner(self, handle: Handle) fails Denial {
  proved require @fits(handle)

  owner = @owner(handle.block) else fail :damaged
  if owner != handle.tag { fail :stale }
}

fn Memory.owner(self, block: Int) -> Int? {
  proved require 0 <= block < @block_count

  find_owner(@code, @words[@address(block, 0)..@address(block + 1, 0)])
}

fn Memory.clear(edit self, block: Int, tag: Int) {
  proved require 0 <= block < @block_count, 0 <= tag < @code.tag_count()

  @words[@address(block, 0)..@address(block + 1, 0)].fill(@code.encode(0, tag))
}

fn Memory.address(self, block: Int, offset: Int) -> Int {
  proved require 0 <= block <= @block_count, 0 <= offset < @words_per_block

  block * @words_per_block + offset
}
