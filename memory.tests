import sim
import tasks
import ./costs

fn panics(call: concurrent fn()) -> Bool {
  tasks.isolated(() => call()) catch _ { return true }
  false
}

test "a memory is refused, with the reason" {
  code = Code.new(64, 8, 4)
  expect Memory.new(Code.new(64, 8, 0), 1, 8) fails :no_tag_bits
  expect Memory.new(code, each(0, -1, Int.min_value()), 8) fails :no_blocks
  expect Memory.new(code, 1, each(513, 0, -1, Int.max_value())) fails :block_size_out_of_range
  expect Memory.new(code, 32_769, 512) fails :too_many_words
  expect Memory.new(code, 5_592_406, 3) fails :too_many_words
  expect Memory.new(code, Int.max_value(), 512) fails :too_many_words
  expect Memory.new(code, 1, 1) fails :one_word_blocks
  expect Memory.new(Code.new(64, 12, 5), 1, 1) fails :one_word_blocks
}

test "each refusal says what a memory needs" {
  expect Refusal.all.map(refusal => "{refusal}") == [
    "a memory needs a code with at least one tag bit",
    "a memory needs at least one block",
    "a block needs 1 to 512 words",
    "a memory holds at most 16,777,216 words",
    "a block needs two words, since this code can take a wrong tag and a flip for a repair",
  ]
}

test "one-word blocks are refused just where the report says that a stale read can get data" {
  (data_bits, check_bits) = each((1, 3), (1, 6), (8, 8), (32, 10), (64, 7), (64, 8), (64, 12))
  for tag_bits in 1..=parity_tags.widest_tag(data_bits, check_bits) {
    code = Code.new(data_bits, check_bits, tag_bits)
    if costs.tally_stale_reads(code, 1).repaired > 0 {
      expect Memory.new(code, 1, 1) fails :one_word_blocks
    } else {
      expect Memory.new(code, 1, 1) succeeds
    }

    expect Memory.new(code, 1, 2) succeeds
  }
}

test "every word starts as 0 under tag 0, and a flip changes just the bit that it names" {
  code = Code.new(64, 8, 4)
  zero = code.encode(0, 0)
  words_per_block = each(2, 512)
  var memory = Memory.new(code, 3, words_per_block)
  memory.flip(2, 1, 70)
  for block in 0..3 {
    for offset in 0..words_per_block {
      expected = if (block, offset) == (2, 1) { code.flip(zero, 70) } else { zero }
      expect memory.word(block, offset) == expected
    }
  }
}

// Whether a call panics on a memory of 2 blocks of 3 words, at 32/7/3.
fn panics_in_memory(call: concurrent fn(edit Memory)) -> Bool {
  panics(() => {
    var memory = Memory.new(Code.new(32, 7, 3), 2, 3) catch _ { return }
    call(edit memory)
  })
}

test "inspecting and flipping panic exactly when an argument doesn't fit" {
  (block, offset, bit) = (each(-1, 0, 1, 2), each(-1, 0, 2, 3), each(-1, 0, 38, 39))
  is_word = 0 <= block < 2 and 0 <= offset < 3
  sim.allow_panics(2)
  expect panics_in_memory((edit memory) => { _ = memory.word(block, offset) }) != is_word
  expect panics_in_memory((edit memory) => memory.flip(block, offset, bit))
    != (is_word and 0 <= bit < 39)
}

fn handle(block: Int, tag: Int) -> Handle { Handle { block, tag } }

test "blocks are allocated in the order that they were freed, each under its next tag" {
  var memory = Memory.new(Code.new(64, 8, 1), 2, 4)
  expect memory.allocate() == handle(0, 0)
  expect memory.allocate() == handle(1, 0)
  expect memory.allocate() fails Full {}

  memory.free(handle(1, 0))
  memory.free(handle(0, 0))
  expect memory.free(handle(1, 0)) fails :stale
  expect memory.allocate() == handle(1, 1)
  expect memory.allocate() == handle(0, 1)

  // The tag comes round to 0, but the block isn't in use.
  memory.free(handle(1, 1))
  expect memory.free(handle(1, 0)) fails :stale
  expect memory.allocate() == handle(1, 0)
}

test "a free and an allocation each clear a damaged block" {
  code = Code.new(64, 8, 4)
  var memory = Memory.new(code, 1, 3)
  first = memory.allocate()
  memory.flip(0, 2, 7)
  memory.free(first)
  for offset in 0..3 { expect memory.word(0, offset) == code.encode(0, 1) }

  for bit in [3, 40] { memory.flip(0, 0, bit) }
  expect memory.allocate() == handle(0, 1)
  for offset in 0..3 { expect memory.word(0, offset) == code.encode(0, 1) }
}

test "a free block with no owner is set aside for good" {
  var memory = Memory.new(Code.new(64, 8, 4), 2, 2)
  for (block, offset) in [(0, 0), (0, 1), (1, 0)] { memory.flip(block, offset, 7) }
  expect memory.allocate() == handle(1, 0)
  expect memory.allocate() fails Full {}

  // It stays aside even if its flips are undone.
  for offset in 0..2 { memory.flip(0, offset, 7) }
  expect memory.allocate() fails Full {}
  expect memory.free(handle(0, 0)) fails :stale
}

test "a free panics exactly when its handle doesn't fit" {
  (block, tag) = (each(-1, 0, 1, 2), each(-1, 0, 7, 8))
  sim.allow_panics(1)
  expect panics_in_memory((edit memory) => {
    memory.free(handle(block, tag)) catch _ {}
  }) != (0 <= block < 2 and 0 <= tag < 8)
}

expect "{Full {}}, {Denial.stale} and {Denial.damaged}" == "full, stale and damaged"
