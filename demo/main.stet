// Shows a memory that catches the use of freed blocks, and repairs flipped bits. Each word has 64
// data bits and 8 check bits, and only a handle knows its tag.

import parity_tags { Code }
import parity_tags/costs
import parity_tags/memory { Handle, Memory }

// Loads a block's first word, and says how that went.
fn load(edit ram: Memory, handle: Handle) -> Text {
  loaded = ram.load(handle, 0) catch denial { return "{denial}" }
  bit = loaded.repaired_bit else return "{loaded.data}"
  "{loaded.data}, after repairing bit {bit}"
}

fn free(edit ram: Memory, handle: Handle) -> Text {
  ram.free(handle) catch denial { return "{denial}" }
  "done"
}

fn scrub(edit ram: Memory) -> Text {
  found = ram.scrub()
  words = found.repaired_words.with_noun("word", "words")
  "repaired {words}, damaged blocks {found.damaged_blocks}"
}

fn main() {
  code = Code.new(data_bits: 64, check_bits: 8, tag_bits: 4)
  var ram = Memory.new(code, block_count: 1, words_per_block: 4)
  first = ram.allocate()
  ram.store(first, 0, 1234)
  Console.print("A plain read:      {load(edit ram, first)}")
  Console.print("A free:            {free(edit ram, first)}")
  Console.print("A second free:     {free(edit ram, first)}")
  Console.print("After the free:    {load(edit ram, first)}")

  second = ram.allocate()
  ram.store(second, 0, 5678)
  Console.print("After its reuse:   {load(edit ram, first)}")
  Console.print("For its new owner: {load(edit ram, second)}")

  // To the old handle, this word alone would look like a repair of bit 59.
  ram.flip(second.block, 0, 7)
  Console.print("After one flip:    {load(edit ram, first)}")
  Console.print("For its new owner: {load(edit ram, second)}")
  Console.print("The next read:     {load(edit ram, second)}")

  ram.flip(second.block, 0, 3)
  ram.flip(second.block, 0, 40)
  Console.print("After two flips:   {load(edit ram, second)}")

  ram.flip(second.block, 2, 70)
  Console.print("A scrub:           {scrub(edit ram)}")
  Console.print("A free after that: {free(edit ram, second)}")

  _ = Code.new(data_bits: 64, check_bits: 8, tag_bits: 8) catch refusal {
    Console.print("An 8-bit tag:      {refusal}")
  }

  Console.print("\n{costs.report(data_bits: 64, check_bits: 8)}")
}
