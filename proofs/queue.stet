// What keeps the queue of free blocks sound.

part of memory

spec fn are_distinct_and_unused(blocks: [u32], in_use: [Bool]) -> Bool {
  every at in 0..blocks.size {
    blocks[at] < in_use.size
      and not in_use[blocks[at]]
      and every earlier in 0..at { blocks[earlier] != blocks[at] }
  }
}
