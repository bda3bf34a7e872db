// What the scripts here share. memory.tests injects its stuck bits this way too.

import parity_tags/memory { Memory }

// A script's `expect`.
pub fn check(is_true: Bool, rule: Str) {
  if not is_true { panic("{rule}") }
}

// Flips the same bit in each of a block's words, as a stuck data line would.
pub fn flip_every_word(edit ram: Memory, block: Int, bit: Int) {
  for offset in 0..ram.words_per_block { ram.flip(block, offset, bit) }
}

pub fn flip_every_block(edit ram: Memory, bit: Int) {
  for block in 0..ram.block_count { flip_every_word(edit ram, block, bit) }
}
