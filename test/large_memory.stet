// Times the scrub of a million words, and uses every block of the largest memories.

import parity_tags { Code }
import parity_tags/memory { Handle, Loaded, Memory, Scrubbed }
import ./helpers { check, flip_every_block }

const top_byte: u64 = 0xff00_0000_0000_0000

// Flips bit 3 in every eighth word, from word 5 on, and scrubs twice. Returns the first one's time.
fn scrub_every_eighth(edit ram: Memory) -> Duration {
  size = ram.words_per_block
  word_count = ram.block_count * size
  for at in 5..word_count by 8 { ram.flip(at / size, at % size, 3) }

  start = Clock.monotonic()
  first = ram.scrub()
  time = Clock.monotonic() - start
  check(first == Scrubbed { repaired_words: word_count / 8, damaged_blocks: [] }, "a flip was left")
  check(ram.scrub() == Scrubbed { repaired_words: 0, damaged_blocks: [] }, "a repair didn't last")
  Console.print("{ram.block_count} blocks of {size}: scrubbed in {time.ms()} ms")
  time
}

fn use_every_block(edit ram: Memory) {
  last = ram.words_per_block - 1
  for block in 0..ram.block_count {
    handle = ram.allocate()
    check(handle == Handle { block, tag: 0 }, "a block came out of order")
    ram.store(handle, last, u64(block))
    ram.flip(block, last, block % 80)
  }

  for block in 0..ram.block_count {
    handle = Handle { block, tag: 0 }
    loaded = ram.load(handle, last)
    check(loaded == Loaded { data: u64(block), repaired_bit: block % 80 }, "a word was lost")

    // The block's number fits below the top byte.
    ram.flip(block, last, block % 80)
    stored = ram.store_masked(handle, last, u64.max_value(), mask: top_byte)
    check(stored.repaired_bit == block % 80, "a repair went unmentioned")
    check(ram.load(handle, last) == Loaded { data: u64(block) | top_byte }, "a bit was lost")
    ram.free(handle)
  }
}

// Leaves every block with no owner, so that one allocation sets them all aside.
fn set_every_block_aside(edit ram: Memory) {
  check(ram.set_aside_blocks().is_empty(), "a free block was listed")
  flip_every_block(edit ram, 7)
  _ = ram.allocate() catch _ {}
  check(
    ram.set_aside_blocks() == List.filled_by(ram.block_count, block => block),
    "a block vanished",
  )
}

fn main() {
  // One-word blocks need a narrower tag.
  for (words_per_block, tag_bits) in [(8, 15), (2, 15), (512, 15), (1, 8)] {
    var ram = Memory.new(Code.new(64, 16, tag_bits), (1 << 20) / words_per_block, words_per_block)
    check(scrub_every_eighth(edit ram) < 1s, "a million words took a second to scrub")
  }

  for words_per_block in [512, 2] {
    var ram = Memory.new(Code.new(64, 16, 15), 16_777_216 / words_per_block, words_per_block)
    _ = scrub_every_eighth(edit ram)
    use_every_block(edit ram)
    set_every_block_aside(edit ram)
  }
}
