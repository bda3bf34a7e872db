// Times a code's writes and reads over a million words, the work that's done once, and a memory's
// loads.

import parity_tags { Code, Word }
import random
import parity_tags/costs
import parity_tags/memory { Handle, Memory }

const word_count = 1 << 20
const passes = 50

// Runs `work` and prints how long each of its `count` steps took. Its answer is printed too, so
// that the compiler can't drop the work.
fn time<E>(name: Str, count: Int, work: fn() -> u64 fails E) fails E {
  start = Clock.monotonic()
  answer = work()
  nanoseconds = (Clock.monotonic() - start).float_seconds() * 1e9 / F64(count)
  Console.print("{name.pad_end(24)}{nanoseconds.to_fixed(1).pad_start(14)} ns  ({answer.hex(16)})")
}

fn write_all(code: Code, values: [u64], tags: [u16], edit words: [Word]) -> u64 {
  require values.size == words.size, tags.size == words.size

  for _ in 0..passes {
    for at, value in values { words[at] = code.encode(value, tags[at]) }
  }

  words[0].check
}

fn read_all(code: Code, words: [Word], tags: [u16]) -> u64 {
  require tags.size == words.size

  var sum: u64 = 0
  for _ in 0..passes {
    for at, word in words {
      sum = sum +% match code.decode(word, tags[at]) {
        :clean(value) | :repaired(value, _) => value
        :wrong_tag(owner) => u64(owner)
        :uncorrectable => 1
      }
    }
  }

  sum
}

fn time_code(check_bits: Int, tag_bits: Int) {
  Console.print("64 data bits, {check_bits} check bits, {tag_bits} tag bits")
  code = Code.new(64, check_bits, tag_bits)
  var rng = random.new(1), words = List.filled(word_count, code.encode(0, 0))
  values = List.filled_by(word_count, _ => rng.next())
  tags = List.filled_by(word_count, _ => u16(rng.below(code.tag_count())))
  steps = passes * word_count
  time("  write", steps, () => write_all(code, values, tags, edit words))
  time("  clean read", steps, () => read_all(code, words, tags))

  flipped = words.map(word => code.flip(word, rng.below(code.stored_bits())))
  time("  read with a flip", steps, () => read_all(code, flipped, tags))

  stale_tags = tags.map(tag => tag ^ 1)
  time("  read with a wrong tag", steps, () => read_all(code, words, stale_tags))
  time("  building the code", 1, () => Code.new(64, check_bits, tag_bits).stored_columns[0])
  time("  the report", 1, () => u64(costs.report(64, check_bits).size))
}

// Times loads from a block of the largest size, after some damage to each word. Their tag is stale,
// so that none of them repairs it.
fn time_loads(name: Str, code: Code, flips: fn(Int) -> List<Int>) {
  var ram = Memory.new(code, 1, memory.max_words_per_block)
  owner = ram.allocate()
  for offset in 0..ram.words_per_block {
    for bit in flips(offset) { ram.flip(owner.block, offset, bit) }
  }

  stale = Handle { ..owner, tag: 1 }
  time(name, 2000, () => {
    var denials: u64 = 0
    for _ in 0..2000 {
      _ = ram.load(stale, 0) catch _ { denials += 1 }
    }

    denials
  })
}

fn time_memory(check_bits: Int, tag_bits: Int) {
  Console.print("Loads from 512 words, with {check_bits} check bits and {tag_bits} tag bits")
  code = Code.new(64, check_bits, tag_bits)
  var rng = random.new(1)
  time_loads("  no damage", code, _ => [])
  time_loads("  a stuck bit", code, _ => [7])
  time_loads("  a flip in each", code, _ => [rng.below(code.stored_bits())])

  // An odd number of flips leaves no word clean, and many of them spread the votes over most tags.
  time_loads(
    "  nine flips in each",
    code,
    _ => List.filled_by(9, _ => rng.below(code.stored_bits())),
  )
}

fn main() {
  time_code(8, 7)
  time_code(16, 15)
  time_memory(8, 4)
  time_memory(16, 15)
}
