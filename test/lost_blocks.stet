// Measures how many of a memory's blocks have no owner after a flip in each word, and checks that
// README.md gives designers just those figures.

import io
import parity_tags { Code }
import random { Rng }
import parity_tags/memory { Memory }

// Flips the bit that `bit_in` gives for each word of a block, and returns the share of blocks that
// a scrub lists. An owner could repair any one flip, so those are the blocks that have none.
fn share_lost(code: Code, block_count: Int, size: Int, bit_in: fn(Int) -> Int) -> Text {
  var ram = Memory.new(code, block_count, size)
  for block in 0..block_count {
    for offset in 0..size { ram.flip(block, offset, bit_in(block)) }
  }

  "{(100.0 * F64(ram.scrub().damaged_blocks.size) / F64(block_count)).to_fixed(1)}%"
}

fn row(cells: [Text]) -> Text { "| {cells.join(" | ")} |\n" }

fn main() -> u8 {
  widths = [(8, 1), (8, 2), (8, 4), (8, 7), (16, 8), (16, 15)]
  codes = widths.map(((check_bits, tag_bits)) => Code.new(64, check_bits, tag_bits))
  var rng = random.new(1), figures = ""
  figures += row(["Flips", "Words in a block"] + widths.map(((c, t)) => "64/{c}/{t}"))
  figures += "|{"-|".repeat(2 + widths.size)}\n"
  for size in [2, 4, 8, 16, 32] {
    figures += row(
      ["Random", "{size}"] + codes.map(code => {
        share_lost(code, 50_000, size, _ => rng.below(code.stored_bits()))
      })
    )
  }

  // Each stored bit is stuck in a block of its own.
  for size in [2, 512] {
    figures += row(
      ["The same bit", "{size}"]
        + codes.map(code => { share_lost(code, code.stored_bits(), size, block => block) })
    )
  }

  if io.read("README.md").contains(figures) { return 0 }
  Console.print("README.md should have these figures:\n{figures}")
  1
}
