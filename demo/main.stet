// A simulated memory that catches the use of freed blocks. Each block is one word of 64 data bits
// and 8 check bits, and only a handle knows its tag.
//
// A stale handle can get `repaired` from a word that has a flipped bit, but never `clean`. So only
// a clean read lets a handle change its block.

import parity_tags { Code, Word }
import parity_tags/costs

data Handle { address: Int, tag: Int }

type Memory { code: Code, words: List<Word>, free_blocks: List<Handle> }

fn Memory.new(take code: Code, size: Size) -> Memory {
  words = List.filled(size, code.encode(0, 0))
  Memory { code, words, free_blocks: List.filled_by(size, address => Handle { address, tag: 0 }) }
}

fn Memory.allocate(edit self, value: u64) -> Handle? {
  handle = try @free_blocks.pop()
  @words[handle.address] = @code.encode(value, handle.tag)
  handle
}

// Moves the block on to the next tag. After `tag_count` frees, an old handle's tag is right again.
fn Memory.free(edit self, handle: Handle) -> Text {
  match @code.decode(@words[handle.address], handle.tag) {
    :clean(_) => {}
    :repaired(_, _) => return "set aside, since a bit has flipped"
    :wrong_tag(_) | :uncorrectable => return "refused"
  }

  next = Handle { ..handle, tag: (handle.tag + 1) % @code.tag_count() }
  @words[next.address] = @code.encode(0, next.tag)
  @free_blocks.push(next)
  "done"
}

fn Memory.load(self, handle: Handle) -> Text {
  match @code.decode(@words[handle.address], handle.tag) {
    :clean(value) => "{value}"
    :repaired(value, bit) => "{value}, after repairing bit {bit}"
    :wrong_tag(owner) => "stale handle (it has tag {handle.tag}, and the word has tag {owner})"
    :uncorrectable => "damaged beyond repair"
  }
}

fn Memory.strike(edit self, address: Int, bit: Int) {
  @words[address] = @code.flip(@words[address], bit)
}

fn main() {
  var memory = Memory.new(Code.new(data_bits: 64, check_bits: 8, tag_bits: 4), 16)
  first = memory.allocate(1234) else panic("a new memory has room")
  Console.print("A plain read:      {memory.load(first)}")
  Console.print("A free:            {memory.free(first)}")
  Console.print("A second free:     {memory.free(first)}")
  Console.print("After the free:    {memory.load(first)}")

  second = memory.allocate(5678) else panic("a block was just freed")
  Console.print("After its reuse:   {memory.load(first)}")
  Console.print("For its new owner: {memory.load(second)}")

  memory.strike(second.address, 3)
  Console.print("After one flip:    {memory.load(second)}")
  Console.print("A free after that: {memory.free(second)}")

  memory.strike(second.address, 40)
  Console.print("After two flips:   {memory.load(second)}")

  _ = Code.new(data_bits: 64, check_bits: 8, tag_bits: 8) catch refusal {
    Console.print("An 8-bit tag:      {refusal}")
  }

  Console.print("\n{costs.report(data_bits: 64, check_bits: 8)}")
}
