// Times the loads and stores in memories that have the same bits flipped in every word.

import parity_tags { Code }
import random { Rng }
import unix { Process }
import parity_tags/memory { Handle, Memory }
import ./helpers { check, flip_every_block }

// Other scripts run beside this one, so it counts only its own time on the processor.
fn cpu_ns() -> Int { Process.read_clock(:thread) }

fn widths(code: Code) -> Text {
  "{code.shape.data_bits}/{code.shape.check_bits}/{code.shape.tag_bits}"
}

fn is_damaged(edit ram: Memory, handle: Handle, offset: Int) -> Bool {
  _ = ram.load(handle, offset) catch denial { return denial == :damaged }
  false
}

// Loads each word once, as a memory test would.
fn load_every_word(code: Code, bits: [Int]) {
  var ram = Memory.new(code, 256, 512)
  for block in 0..256 {
    handle = ram.allocate()
    for offset in 0..512 { ram.store(handle, offset, u64(block * 512 + offset)) }
  }

  for bit in bits { flip_every_block(edit ram, bit) }
  before = copy ram
  start = cpu_ns()
  for block in 0..256 {
    for offset in 0..512 {
      check(is_damaged(edit ram, Handle { block, tag: 0 }, offset), "a load wasn't damaged")
    }
  }

  ms = (cpu_ns() - start) / 1_000_000
  Console.print("{widths(code)}, bits {bits}: 131,072 loads in {ms} ms")
  check(ms < 2000, "the loads took 2 seconds")
  for block in 0..256 {
    for offset in 0..512 {
      check(ram.word(block, offset) == before.word(block, offset), "a word changed")
    }
  }
}

type Call = load | store | store_masked

// The slowest cases are likeliest at the top of a range, so half of the draws are there.
fn draw(edit rng: Rng, low: Int, high: Int) -> Int {
  if rng.chance(0.5) { high } else { low + rng.below(high - low + 1) }
}

// Returns a memory of any widths and block size, with all its blocks in use and full of any data.
fn draw_memory(edit rng: Rng) -> Memory {
  loop {
    (data_bits, check_bits) = (draw(edit rng, 1, 64), draw(edit rng, 3, 16))
    widest = parity_tags.widest_tag(data_bits, check_bits) catch _ { continue }
    if widest == 0 { continue }
    code = Code.new(data_bits, check_bits, draw(edit rng, 1, widest))
    size = draw(edit rng, 1, 1 << draw(edit rng, 0, 9))
    var ram = Memory.new(code, 2048 / size, size) catch _ { continue }
    for _ in 0..ram.block_count {
      handle = ram.allocate()
      for offset in 0..size { ram.store(handle, offset, rng.next() & code.max_data) }
    }

    return ram
  }
}

// Makes a call at each of these offsets in every block, and returns a call's mean time.
fn mean_ns(start: Memory, call: Call, tag: Int, offsets: [Int]) -> Int {
  var ram = copy start
  began = cpu_ns()
  for block in 0..ram.block_count {
    handle = Handle { block, tag }
    for offset in offsets {
      match call {
        :load => _ = ram.load(handle, offset) catch _ {}
        :store => ram.store(handle, offset, 1) catch _ {}
        :store_masked => _ = ram.store_masked(handle, offset, 1, mask: 1) catch _ {}
      }
    }
  }

  (cpu_ns() - began) / (ram.block_count * offsets.size)
}

// Whatever the widths, block size, data, flips, tag and order, a million calls take under 10 s.
fn time_drawn_memories() {
  var rng = random.new(1), slowest = 0
  for _ in 0..200 {
    var ram = draw_memory(edit rng)
    bits = List.filled_by(1 + rng.below(5), _ => rng.below(ram.code.stored_bits()))
    for bit in bits { flip_every_block(edit ram, bit) }

    tag = if rng.chance(0.5) { 0 } else { rng.below(ram.code.tag_count()) }
    var offsets = List.filled_by(ram.words_per_block, offset => offset)
    if rng.chance(0.5) { offsets.reverse() } else { rng.shuffle(edit offsets) }
    for call in Call.all {
      // The better of two runs leaves out a hiccup of the machine's.
      ns = min(mean_ns(ram, call, tag, offsets), mean_ns(ram, call, tag, offsets))
      slowest = max(slowest, ns)
      if ns >= 10_000 {
        Console.print("{widths(ram.code)}, {offsets.size} words, bits {bits}: {call} in {ns} ns")
        panic("a million calls would take 10 seconds")
      }
    }
  }

  Console.print("200 drawn memories: the slowest call took {slowest} ns")
}

fn main() {
  time_drawn_memories()
  load_every_word(Code.new(64, 8, 4), [7])
  load_every_word(Code.new(64, 8, 4), [3, 40])
  load_every_word(Code.new(64, 16, 15), [7])
}
