// The helpers come first, then the tests of each call, and then those that span several calls.

import sim
import ./costs
import ./panics { panics }
import ./test/helpers { flip_every_block, flip_every_word }

const old_handle = Handle { block: 0, tag: 0 }
const new_handle = Handle { block: 0, tag: 1 }
const all_ones = u64.max_value()

fn handle(block: Int, tag: Int) -> Handle { Handle { block, tag } }

fn scrubbed(repaired_words: Int, take damaged_blocks: List<Int>) -> Scrubbed {
  Scrubbed { repaired_words, damaged_blocks }
}

// Returns a memory of one block that's been freed and allocated again, with 5678 in word 0.
fn reused(words_per_block: Int, check_bits: Int = 8, tag_bits: Int = 4) -> Memory {
  var memory = Memory.new(Code.new(64, check_bits, tag_bits), 1, words_per_block)
  expect memory.allocate() == old_handle
  memory.free(old_handle)
  expect memory.allocate() == new_handle
  memory.store(new_handle, 0, 5678)
  memory
}

fn Memory.is_same_as(self, other: Memory) -> Bool {
  @words == other.words and @free_blocks == other.free_blocks and @in_use == other.in_use
}

// Expects a load, a store, a masked store under an empty, a partial and a full mask, and a free to
// be denied, and to change nothing.
fn Memory.expect_denied(edit self, denied: Handle, offset: Int, denial: Denial) {
  before = copy self
  expect @load(denied, offset) fails e and e == denial
  expect @store(denied, offset, 1) fails e and e == denial
  for mask in [0, 0xff, @code.max_data] {
    expect @store_masked(denied, offset, 1, mask) fails e and e == denial
  }

  expect @free(denied) fails e and e == denial
  expect @is_same_as(before)
}

fn denial_of(call: fn() fails Denial) -> Denial? {
  call() catch denial { return denial }
  none
}

// Whether a call panics on a copy of this memory.
fn Memory.panics_on(self, call: concurrent fn(edit Memory)) -> Bool {
  panics(() => {
    var memory = copy self
    call(edit memory)
  })
}

// ## Making a memory

test "a memory is refused, with the reason" {
  code = Code.new(64, 8, 4)
  expect Memory.new(Code.new(64, 8, 0), 1, 8) fails :no_tag_bits
  expect Memory.new(code, each(0, -1, Int.min_value()), 8) fails :no_blocks
  expect Memory.new(code, 1, each(513, 0, -1, Int.max_value())) fails :block_size_out_of_range
  expect Memory.new(code, 32_769, 512) fails :too_many_words
  expect Memory.new(code, 5_592_406, 3) fails :too_many_words
  expect Memory.new(code, Int.max_value(), 512) fails :too_many_words
  expect Memory.new(code, 1, 1) fails :one_word_blocks
  expect Memory.new(Code.new(64, 12, 5), 1, 1) fails :one_word_blocks
}

test "of several reasons to refuse a memory, the first is given" {
  code = Code.new(64, 8, 4)
  expect Memory.new(Code.new(64, 8, 0), 0, 513) fails :no_tag_bits
  expect Memory.new(code, -1, 513) fails :no_blocks
  expect Memory.new(code, 16_777_217, 513) fails :block_size_out_of_range
  expect Memory.new(code, 16_777_217, 1) fails :too_many_words
}

test "each refusal says what a memory needs" {
  expect Refusal.all.map(refusal => "{refusal}") == [
    "a memory needs a code with at least one tag bit",
    "a memory needs at least one block",
    "a block needs 1 to 512 words",
    "a memory holds at most 16,777,216 words",
    "a block needs two words, since this code can take a wrong tag and a flip for a repair",
  ]
}

test "one-word blocks are refused just where the report says that a stale read can get data" {
  (data_bits, check_bits) = each((1, 3), (1, 6), (8, 8), (32, 10), (64, 7), (64, 8), (64, 12))
  for tag_bits in 1..=parity_tags.widest_tag(data_bits, check_bits) {
    code = Code.new(data_bits, check_bits, tag_bits)
    if costs.tally_stale_reads(code, 1).repaired > 0 {
      expect Memory.new(code, 1, 1) fails :one_word_blocks
    } else {
      expect Memory.new(code, 1, 1) succeeds
    }

    expect Memory.new(code, 1, 2) succeeds
  }
}

// ## Inspecting a word, and flipping a bit

test "every word starts as 0 under tag 0, and a flip changes just the bit that it names" {
  code = Code.new(64, 8, 4)
  zero = code.encode(0, 0)
  words_per_block = each(2, 512)
  var memory = Memory.new(code, 3, words_per_block)
  memory.flip(2, 1, 70)
  for block in 0..3 {
    for offset in 0..words_per_block {
      expected = if (block, offset) == (2, 1) { code.flip(zero, 70) } else { zero }
      expect memory.word(block, offset) == expected
    }
  }
}

test "inspecting and flipping panic exactly when an argument doesn't fit" {
  start = Memory.new(Code.new(32, 7, 3), 2, 3)
  (block, offset, bit) = (each(-1, 0, 1, 2), each(-1, 0, 2, 3), each(-1, 0, 38, 39))
  is_word = 0 <= block < 2 and 0 <= offset < 3
  sim.allow_panics(2)
  expect start.panics_on((edit memory) => { _ = memory.word(block, offset) }) != is_word
  expect start.panics_on((edit memory) => memory.flip(block, offset, bit))
    != (is_word and 0 <= bit < 39)
}

// ## Allocating and freeing

test "blocks are allocated in the order that they were freed, each under its next tag" {
  var memory = Memory.new(Code.new(64, 8, 1), 2, 4)
  expect memory.allocate() == handle(0, 0)
  expect memory.allocate() == handle(1, 0)
  expect memory.allocate() fails Full {}
  memory.store(handle(1, 0), 3, 1234)
  expect memory.load(handle(1, 0), 3) == Loaded { data: 1234 }

  memory.free(handle(1, 0))
  memory.free(handle(0, 0))
  expect memory.free(handle(1, 0)) fails :stale
  expect memory.allocate() == handle(1, 1)
  expect memory.allocate() == handle(0, 1)
  expect memory.load(handle(1, 1), 3) == Loaded { data: 0 }
  expect memory.load(handle(1, 0), 3) fails :stale

  // The tag comes round to 0, but the block isn't in use.
  memory.free(handle(1, 1))
  expect memory.free(handle(1, 0)) fails :stale
  expect memory.allocate() == handle(1, 0)
}

test "a free and an allocation each clear a damaged block" {
  code = Code.new(64, 8, 4)
  var memory = Memory.new(code, 1, 3)
  first = memory.allocate()
  memory.flip(0, 2, 7)
  memory.free(first)
  for offset in 0..3 { expect memory.word(0, offset) == code.encode(0, 1) }

  for bit in [3, 40] { memory.flip(0, 0, bit) }
  expect memory.allocate() == handle(0, 1)
  for offset in 0..3 { expect memory.word(0, offset) == code.encode(0, 1) }
}

test "a free panics exactly when its handle doesn't fit" {
  start = Memory.new(Code.new(32, 7, 3), 2, 3)
  (block, tag) = (each(-1, 0, 1, 2), each(-1, 0, 7, 8))
  sim.allow_panics(1)
  expect start.panics_on((edit memory) => {
    memory.free(handle(block, tag)) catch _ {}
  }) != (0 <= block < 2 and 0 <= tag < 8)
}

expect "{Full {}}, {Denial.stale} and {Denial.damaged}" == "full, stale and damaged"

// ## Setting blocks aside

test "a free block with no owner is set aside for good" {
  var memory = Memory.new(Code.new(64, 8, 4), 2, 2)
  flip_every_word(edit memory, 0, 7)
  memory.flip(1, 0, 7)
  expect memory.allocate() == handle(1, 0)
  expect memory.load(handle(1, 0), 0) == Loaded { data: 0 }
  expect memory.allocate() fails Full {}
  expect memory.load(handle(0, 0), 0) fails :stale

  // It stays aside even if its flips are undone.
  flip_every_word(edit memory, 0, 7)
  expect memory.allocate() fails Full {}
  expect memory.free(handle(0, 0)) fails :stale
}

test "a block is listed as set aside once an allocation passes it over, and for good" {
  var memory = Memory.new(Code.new(64, 8, 4), 3, 512)
  flip_every_block(edit memory, 7)
  expect memory.set_aside_blocks() == []
  expect memory.scrub() == scrubbed(0, [0, 1, 2])
  expect memory.set_aside_blocks() == []
  expect memory.allocate() fails Full {}
  expect memory.set_aside_blocks() == [0, 1, 2]

  flip_every_block(edit memory, 7)
  expect memory.scrub() == scrubbed(0, [])
  expect memory.allocate() fails Full {}
  expect memory.set_aside_blocks() == [0, 1, 2]
}

test "the blocks that are set aside are listed in rising order, and one that's in use isn't" {
  var memory = Memory.new(Code.new(64, 8, 4), 4, 2)
  for block in 0..4 { expect memory.allocate() == handle(block, 0) }
  for block in [3, 1, 0] { memory.free(handle(block, 0)) }
  for block in [1, 2, 3] { flip_every_word(edit memory, block, 7) }
  expect memory.allocate() == handle(0, 1)
  expect memory.set_aside_blocks() == [1, 3]
  expect memory.scrub() == scrubbed(0, [1, 2, 3])
}

// ## Loading and storing

test "a load writes back only its own word" {
  var memory = reused(3)
  for offset in 0..2 { memory.flip(0, offset, 7) }
  neighbor = memory.word(0, 1)
  expect memory.load(new_handle, 0) == Loaded { data: 5678, repaired_bit: 7 }
  expect memory.word(0, 1) == neighbor
}

test "a word that's beyond repair, or reads as another tag's, is damaged until it's stored" {
  var memory = reused(4)
  (second, reading) = each((59, Reading.wrong_tag(0)), (40, Reading.uncorrectable))
  for (offset, bit) in [(0, 7), (0, second), (2, 70)] { memory.flip(0, offset, bit) }
  expect memory.code.decode(memory.word(0, 0), 1) == reading

  before = copy memory
  expect memory.load(new_handle, 0) fails :damaged
  expect memory.free(old_handle) fails :stale
  expect memory.is_same_as(before)

  expect memory.scrub() == scrubbed(1, [0])
  memory.store(new_handle, 0, 9)
  expect memory.load(new_handle, 0) == Loaded { data: 9 }
  expect memory.scrub() == scrubbed(0, [])
}

test "a block with a stuck bit has its owner back as soon as one word is clean" {
  var memory = reused(512)
  flip_every_word(edit memory, 0, 7)
  for either in [old_handle, new_handle] { expect memory.load(either, 0) fails :damaged }

  memory.flip(0, 511, 7)
  expect memory.load(old_handle, 0) fails :stale
  expect memory.load(new_handle, 0) == Loaded { data: 5678, repaired_bit: 7 }
  expect memory.load(new_handle, 0) == Loaded { data: 5678 }
}

test "with spare check bits, a block with a stuck bit keeps its owner" {
  var memory = reused(4, check_bits: 16, tag_bits: 8)
  flip_every_word(edit memory, 0, 7)
  expect memory.load(old_handle, 0) fails :stale
  expect memory.load(new_handle, 0) == Loaded { data: 5678, repaired_bit: 7 }
  expect memory.scrub() == scrubbed(3, [])
}

test "a load and a store panic exactly when an argument doesn't fit, even with a stale handle" {
  start = Memory.new(Code.new(32, 7, 3), 2, 3)
  (block, tag, offset) = (each(-1, 0, 1, 2), each(-1, 0, 7, 8), each(-1, 0, 2, 3))
  data = u64(each(0xffff_ffff, 0x1_0000_0000))
  fits = 0 <= block < 2 and 0 <= tag < 8 and 0 <= offset < 3
  sim.allow_panics(2)
  load_panics = start.panics_on((edit memory) => {
    _ = memory.load(handle(block, tag), offset) catch _ {}
  })

  store_panics = start.panics_on((edit memory) => {
    memory.store(handle(block, tag), offset, data) catch _ {}
  })

  expect load_panics != fits
  expect store_panics != (fits and data < 1 << 32)
}

// ## Storing under a mask

test "a masked store changes just the bits in its mask" {
  var memory = reused(4)
  memory.store(new_handle, 1, 0x1122_3344_5566_7788)
  stores: List<(u64, u64, u64)> = [
    (0xab00, 0xff00, 0x1122_3344_5566_ab88),
    (all_ones, 0x8000_0000_0000_0001, 0x9122_3344_5566_ab89),
    (0, 0xf0, 0x9122_3344_5566_ab09),
    (all_ones, 0, 0x9122_3344_5566_ab09),
  ]

  for (data, mask, expected) in stores {
    expect memory.store_masked(new_handle, 1, data, mask) == Stored {}
    expect memory.load(new_handle, 1) == Loaded { data: expected }
  }

  expect memory.load(new_handle, 0) == Loaded { data: 5678 }
  for offset in [2, 3] { expect memory.load(new_handle, offset) == Loaded { data: 0 } }
}

test "a stale handle's masked store is denied, whatever its mask" {
  var memory = reused(4)
  memory.expect_denied(old_handle, 0, :stale)
  expect memory.load(new_handle, 0) == Loaded { data: 5678 }

  memory.free(new_handle)
  for tag in [1, 2] { memory.expect_denied(handle(0, tag), 0, :stale) }
}

test "a masked store leaves another word's flip alone" {
  var memory = reused(4)
  memory.flip(0, 2, 5)
  expect memory.store_masked(new_handle, 0, 0xff, 0xff) == Stored {}
  expect memory.load(new_handle, 0) == Loaded { data: 5887 }
  expect memory.load(new_handle, 2) == Loaded { data: 0, repaired_bit: 5 }
}

test "a masked store repairs a flip in its own word, inside the mask or outside it" {
  var memory = reused(4)
  bit = each(0..72)
  memory.flip(0, 0, bit)
  (mask, expected) = each((0xff, 5887), (0, 5678))
  expect memory.store_masked(new_handle, 0, 0xff, u64(mask)) == Stored { repaired_bit: bit }
  expect memory.load(new_handle, 0) == Loaded { data: u64(expected) }
}

test "a masked store names the bit that it repaired, unless its mask is full" {
  var memory = reused(4)
  stores: List<(Int?, u64, u64, Int?, u64)> = [
    (none, 0xff, 0xff, none, 5887),
    (17, 0, 0xf, 17, 5872),
    (0, 5, 0xf, 0, 5877),
    (70, 0, 0, 70, 5877),
    (17, 9, all_ones, none, 9),
  ]

  for (flipped, data, mask, repaired_bit, expected) in stores {
    if flipped is some(bit) { memory.flip(0, 0, bit) }
    expect memory.store_masked(new_handle, 0, data, mask) == Stored { repaired_bit }
    expect memory.load(new_handle, 0) == Loaded { data: expected }
  }
}

test "a masked store tells of its repair when three flips pass for one" {
  var memory = reused(4)
  for bit in [8, 9, 11] { memory.flip(0, 0, bit) }
  expect memory.store_masked(new_handle, 0, 0, mask: 0) == Stored { repaired_bit: 51 }
  expect memory.load(new_handle, 0) == Loaded { data: 2251799813692718 }
}

test "only a full mask replaces a word that's beyond repair, or reads as another tag's" {
  var memory = reused(4)
  (bits, reading) = each(([3, 40], Reading.uncorrectable), ([7, 59], Reading.wrong_tag(0)))
  for bit in bits { memory.flip(0, 0, bit) }
  expect memory.code.decode(memory.word(0, 0), 1) == reading

  before = copy memory
  for mask in [0xff, 0, all_ones >> 1] {
    expect memory.store_masked(new_handle, 0, 9, mask) fails :damaged
    expect memory.is_same_as(before)
  }

  expect memory.store_masked(new_handle, 0, 9, all_ones) == Stored {}
  expect memory.load(new_handle, 0) == Loaded { data: 9 }
}

test "a full mask is as wide as the code's data" {
  var memory = Memory.new(Code.new(12, 6, 3), 1, 4)
  owner = memory.allocate()
  expect owner == handle(0, 0)
  memory.store(owner, 0, 0xabc)
  expect memory.store_masked(owner, 0, 0x123, 0x0f0) == Stored {}
  expect memory.load(owner, 0) == Loaded { data: 0xa2c }

  for bit in [0, 1] { memory.flip(0, 0, bit) }
  before = copy memory
  expect memory.store_masked(owner, 0, 0x123, 0x7ff) fails :damaged
  expect memory.is_same_as(before)
  expect memory.store_masked(owner, 0, 0x123, 0xfff) == Stored {}
  expect memory.load(owner, 0) == Loaded { data: 0x123 }
}

test "with a full mask, a masked store is a store, for every tag and every two flips" {
  var start = Memory.new(Code.new(12, 6, 3), 1, 2)
  start.store(start.allocate(), 0, 0xabc)
  (first, second_offset) = (each(0..18), each(0, 1))
  for second in 0..18 {
    var damaged = copy start
    damaged.flip(0, 0, first)
    damaged.flip(0, second_offset, second)
    for tag in 0..8 {
      var whole = copy damaged, masked = copy damaged
      expect denial_of(() => {
        stored = masked.store_masked(handle(0, tag), 0, 0x123, 0xfff)
        expect stored == Stored {}
      }) == denial_of(() => whole.store(handle(0, tag), 0, 0x123))

      expect masked.is_same_as(whole)
    }
  }
}

test "a masked store panics exactly when an argument doesn't fit, even with a stale handle" {
  var start = Memory.new(Code.new(12, 6, 3), 1, 4)
  expect start.allocate() == handle(0, 0)
  (block, tag, offset) = (each(-1, 0, 1), each(-1, 0, 1, 7, 8), each(-1, 0, 3, 4))
  (data, mask) = (u64(each(0xfff, 0x1000)), u64(each(0xff, 0xfff, 0x1000)))
  fits = block == 0 and 0 <= tag < 8 and 0 <= offset < 4 and data < 0x1000 and mask < 0x1000
  sim.allow_panics(1)
  expect start.panics_on((edit memory) => {
    _ = memory.store_masked(handle(block, tag), offset, data, mask) catch _ {}
  }) != fits
}

// ## Scrubbing

test "a scrub repairs a block that has a different flip in every word" {
  var memory = reused(8)
  for offset in 0..8 { memory.flip(0, offset, offset) }
  expect memory.load(old_handle, 7) fails :stale
  expect memory.scrub() == scrubbed(8, [])
  expect memory.load(new_handle, 0) == Loaded { data: 5678 }
}

test "a scrub visits blocks that are in use, free or set aside, and lists them in order" {
  var memory = Memory.new(Code.new(64, 8, 4), 5, 2)
  for block in [0, 4] { flip_every_word(edit memory, block, 7) }
  expect memory.allocate() == handle(1, 0)
  for (block, bit) in [(1, 3), (2, 3), (3, 3), (3, 40)] { memory.flip(block, 1, bit) }
  expect memory.scrub() == scrubbed(2, [0, 3, 4])

  // Block 0 gets its owner back, and is repaired, but it isn't allocated again.
  memory.flip(0, 0, 7)
  expect memory.scrub() == scrubbed(1, [3, 4])
  expect memory.allocate() == handle(2, 0)
  expect memory.allocate() == handle(3, 0)
  expect memory.allocate() fails Full {}
}

// ## What every call promises while no word has two flips

test "a stale handle can't take a damaged block from its owner" {
  var memory = reused(2)
  memory.flip(0, 0, 7)
  expect memory.code.decode(memory.word(0, 0), 0) is :repaired(_, 59)
  memory.expect_denied(old_handle, 0, :stale)
  expect memory.load(new_handle, 0) == Loaded { data: 5678, repaired_bit: 7 }
  expect memory.load(new_handle, 0) == Loaded { data: 5678 }
}

test "a one-word block is safe in a code that never takes a wrong tag and a flip for a repair" {
  var memory = Memory.new(Code.new(64, 12, 4), 1, 1)
  expect memory.allocate() == handle(0, 0)
  memory.flip(0, 0, 75)
  memory.expect_denied(handle(0, 1), 0, :stale)
  expect memory.load(handle(0, 0), 0) == Loaded { data: 0, repaired_bit: 75 }
}

test "with one flip at most in a block, only its owner can use it, and always can" {
  // The block goes through every tag, and is then either in use or free.
  (check_bits, words_per_block) = each((8, 2), (12, 1))
  var start = Memory.new(Code.new(64, check_bits, 4), 1, words_per_block)
  tag = each(0..16)
  for _ in 0..tag { start.free(start.allocate()) }
  is_in_use = each(false, true)
  if is_in_use { start.store(start.allocate(), 0, 5678) }

  for bit in -1..64 + check_bits {
    var memory = copy start
    if bit >= 0 { memory.flip(0, 0, bit) }
    for other in 0..16 {
      if other == tag and is_in_use { continue }
      for offset in 0..words_per_block { memory.expect_denied(handle(0, other), offset, :stale) }
    }

    if not is_in_use { continue }
    var storing = copy memory, masking = copy memory, freeing = copy memory
    expect memory.load(handle(0, tag), 0) == Loaded { data: 5678, repaired_bit: Size.of(bit) }
    expect storing.store(handle(0, tag), 0, 9) succeeds
    expect storing.load(handle(0, tag), 0) == Loaded { data: 9 }
    expect masking.store_masked(handle(0, tag), 0, 0xff, 0xff)
      == Stored { repaired_bit: Size.of(bit) }
    expect masking.load(handle(0, tag), 0) == Loaded { data: 5887 }
    expect freeing.free(handle(0, tag)) succeeds
  }
}

test "with a flip in each word, a wrong tag gets nothing, and a scrub harms nobody" {
  start = reused(2)
  first = each(0..72)
  for second in 0..72 {
    var memory = copy start
    memory.flip(0, 0, first)
    memory.flip(0, 1, second)
    damaged = copy memory
    for tag in 0..16 {
      if tag == new_handle.tag { continue }
      expect memory.load(handle(0, tag), 0) fails _
      expect memory.store(handle(0, tag), 1, 9) fails _
      expect memory.store_masked(handle(0, tag), 1, 9, 0xff) fails _
      expect memory.free(handle(0, tag)) fails _
      expect memory.is_same_as(damaged)
    }

    found = memory.scrub()
    expect (found == scrubbed(2, []) and memory.is_same_as(start))
      or (found == scrubbed(0, [0]) and memory.is_same_as(damaged))
  }
}

// ## The limits that README.md warns of

test "one memory takes another's handles" {
  code = Code.new(64, 8, 4)
  var first = Memory.new(code, 1, 4), second = Memory.new(code, 1, 4)
  (of_first, of_second) = (first.allocate(), second.allocate())
  expect of_first == handle(0, 0) and of_second == handle(0, 0)
  first.store(of_first, 0, 1234)
  second.store(of_second, 0, 5678)

  expect second.load(of_first, 0) == Loaded { data: 5678 }
  expect second.free(of_first) succeeds
  expect second.load(of_second, 0) fails :stale
  expect first.load(of_first, 0) == Loaded { data: 1234 }
}

test "a flip in every word can leave a block with no owner" {
  var memory = reused(2)
  flip_every_word(edit memory, 0, 7)
  memory.expect_denied(each(old_handle, new_handle), each(0, 1), :damaged)

  before = copy memory
  expect memory.scrub() == scrubbed(0, [0])
  expect memory.is_same_as(before)
}

test "a wider tag loses a block that a narrower one would repair" {
  tag_bits = each(1, 2, 4)
  var memory = Memory.new(Code.new(64, 8, tag_bits), 1, 4)
  owner = memory.allocate()
  expect owner == handle(0, 0)
  memory.store(owner, 0, 5678)
  for offset, bit in [10, 20, 30, 40] { memory.flip(0, offset, bit) }
  if tag_bits == 1 {
    expect memory.load(owner, 0) == Loaded { data: 5678, repaired_bit: 10 }
  } else {
    expect memory.load(owner, 0) fails :damaged
  }
}

test "two flips in one word can leave a block with no owner, though its clean word still loads" {
  var memory = reused(2)
  for bit in [7, 59] { memory.flip(0, 0, bit) }
  expect memory.load(new_handle, 1) == Loaded { data: 0 }
  memory.expect_denied(new_handle, 0, :damaged)
  expect memory.scrub() == scrubbed(0, [0])
  expect memory.set_aside_blocks() == []
}

test "a clean word goes ahead alone, so two flips in it can let a stale handle in" {
  var memory = reused(4)
  for bit in [7, 59] { memory.flip(0, 0, bit) }
  expect memory.load(old_handle, 0) == Loaded { data: 5678 ^ (1 << 7) ^ (1 << 59) }
  expect memory.store(old_handle, 0, 1) succeeds
  expect memory.load(old_handle, 1) fails :stale
}

test "a scrub makes wrong data read clean when three flips pass for one" {
  var memory = reused(4)
  for bit in [8, 9, 11] { memory.flip(0, 0, bit) }
  expect memory.scrub() == scrubbed(1, [])
  expect memory.load(new_handle, 0) == Loaded { data: 2251799813692718 }
}

test "three flips can make a stale tag the owner, and a scrub then repairs for it" {
  var memory = reused(2)
  for (offset, bit) in [(0, 7), (0, 59), (1, 7)] { memory.flip(0, offset, bit) }
  expect memory.load(new_handle, 1) fails :stale
  expect memory.scrub() == scrubbed(1, [])
  expect memory.load(old_handle, 1) == Loaded { data: 576460752303423616 }
  expect memory.free(old_handle) succeeds
}

test "damage in a free block can bring back the handle that was just freed" {
  var memory = Memory.new(Code.new(64, 8, 4), 1, 2)
  expect memory.allocate() == old_handle
  memory.free(old_handle)
  for (offset, bit) in [(0, 7), (0, 59), (1, 7)] { memory.flip(0, offset, bit) }
  expect memory.allocate() == old_handle
  expect memory.load(old_handle, 0) == Loaded { data: 0 }
  expect memory.set_aside_blocks() == []
}

test "a scrub lists nothing when the same two flips give every word to a stale tag" {
  var memory = reused(4)
  for bit in [7, 59] { flip_every_word(edit memory, 0, bit) }
  expect memory.scrub() == scrubbed(0, [])
  expect memory.load(new_handle, 0) fails :stale
  expect memory.load(old_handle, 0) == Loaded { data: 576460752303429294 }
}
