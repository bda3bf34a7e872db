// Times the loads from a memory that has the same bits flipped in every word.

import parity_tags { Code }
import unix { Process }
import parity_tags/memory { Handle, Memory }

fn check(is_true: Bool, rule: Str) {
  if not is_true { panic("{rule}") }
}

// Other scripts run beside this one, so it counts only its own time on the processor.
fn cpu_ns() -> Int { Process.read_clock(:thread) }

fn flip_every_word(edit ram: Memory, bits: [Int]) {
  for block in 0..ram.block_count {
    for offset in 0..ram.words_per_block {
      for bit in bits { ram.flip(block, offset, bit) }
    }
  }
}

fn is_damaged(edit ram: Memory, handle: Handle, offset: Int) -> Bool {
  _ = ram.load(handle, offset) catch denial { return denial == :damaged }
  false
}

// Loads each word once, as a memory test would.
fn load_every_word(code: Code, bits: [Int]) {
  var ram = Memory.new(code, 256, 512)
  for block in 0..256 {
    handle = ram.allocate()
    for offset in 0..512 { ram.store(handle, offset, u64(block * 512 + offset)) }
  }

  flip_every_word(edit ram, bits)
  before = copy ram
  start = cpu_ns()
  for block in 0..256 {
    for offset in 0..512 {
      check(is_damaged(edit ram, Handle { block, tag: 0 }, offset), "a load wasn't damaged")
    }
  }

  ms = (cpu_ns() - start) / 1_000_000
  Console.print("bits {bits} with {code.shape.tag_bits} tag bits: 131,072 loads in {ms} ms")
  check(ms < 2000, "the loads took 2 seconds")
  for block in 0..256 {
    for offset in 0..512 {
      check(ram.word(block, offset) == before.word(block, offset), "a word changed")
    }
  }
}

fn main() {
  load_every_word(Code.new(64, 8, 4), [7])
  load_every_word(Code.new(64, 8, 4), [3, 40])
  load_every_word(Code.new(64, 16, 15), [7])
}
