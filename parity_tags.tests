import sim
import ./panics { panics }

// Some usual widths, the smallest, some that end inside a byte, and some with even columns.
const shapes = [
  (64, 8, 7),
  (64, 8, 0),
  (32, 7, 3),
  (1, 2, 0),
  (1, 3, 2),
  (13, 9, 8),
  (57, 6, 0),
  (64, 7, 5),
]

fn each_code() -> Code {
  (data_bits, check_bits, tag_bits) = each(shapes)
  Code.new(data_bits, check_bits, tag_bits)
}

test "a read tells a flipped bit from a stale handle" {
  code = Code.new(64, 8, 7)
  word = code.encode(0xc0ffee, 5)
  expect code.decode(word, 5) == :clean(0xc0ffee)
  expect code.decode(code.flip(word, 17), 5) == :repaired(0xc0ffee, 17)
  expect code.decode(word, 6) == :wrong_tag(5)
}

test "a code isn't built for a tag that's too wide" {
  expect widest_tag(64, 8) == 7
  expect Code.new(64, 8, 8) fails :tag_too_wide(7)
}

test "positions count the data bits and then the check bits" {
  code = Code.new(13, 9, 0)
  zero = Word { data: 0, check: 0 }
  expect code.flip(zero, 0) == Word { data: 1, check: 0 }
  expect code.flip(zero, 12) == Word { data: 0x1000, check: 0 }
  expect code.flip(zero, 13) == Word { data: 0, check: 1 }
  expect code.flip(zero, 21) == Word { data: 0, check: 0x100 }
}

test "with the right tag, every single flip is repaired" (noise: u64, pick: u16) {
  code = each_code()
  (data, tag) = (noise & code.max_data, Int(pick) % code.tag_count())
  word = code.encode(data, tag)
  expect code.decode(word, tag) == :clean(data)
  for bit in 0..code.stored_bits() {
    expect code.decode(code.flip(word, bit), tag) == :repaired(data, bit)
  }
}

test "with undamaged data, every wrong tag is caught" (noise: u64, pick: u16) {
  code = each_code()
  owner = Int(pick) % code.tag_count()
  word = code.encode(noise & code.max_data, owner)
  for tag in 0..code.tag_count() {
    if tag != owner { expect code.decode(word, tag) == :wrong_tag(owner) }
  }
}

test "a word has no room for anything but its data and its check bits" (noise: u64, pick: u16) {
  code = each_code()
  data = noise & code.max_data
  word = code.encode(data, Int(pick) % code.tag_count())
  expect word.data == data and Int(word.check) < 1 << code.shape.check_bits
}

test "a tag, a word or a position that doesn't fit is never cut down to size" {
  code = Code.new(32, 7, 3)
  word = code.encode(1, 0)
  (tag, bit) = each((-1, -1), (8, 39))
  sim.allow_panics(6)
  expect panics(() => { _ = code.encode(1, tag) })
  expect panics(() => { _ = code.encode(1 << 32, 0) })
  expect panics(() => { _ = code.decode(word, tag) })
  expect panics(() => {
    _ = code.decode(Word { ..word, data: word.data | (1 << 32) }, 0)
  })

  expect panics(() => {
    _ = code.decode(Word { ..word, check: word.check | (1 << 7) }, 0)
  })

  expect panics(() => { _ = code.flip(word, bit) })
}

test "each call panics exactly when one of its arguments doesn't fit" {
  code = each_code()
  (data_bits, check_bits) = (code.shape.data_bits, code.shape.check_bits)
  sim.allow_panics(1000)

  // Each word has just one of the 80 bits that a Word has room for.
  for at in 0..80 {
    word = if at < 64 {
      Word { data: u64(1) << at, check: 0 }
    } else {
      Word { data: 0, check: u16(1) << (at - 64) }
    }

    is_too_wide = data_bits <= at < 64 or at >= 64 + check_bits
    expect panics(() => { _ = code.encode(word.data, 0) }) == (data_bits <= at < 64)
    expect panics(() => { _ = code.decode(word, 0) }) == is_too_wide
    expect panics(() => { _ = code.flip(word, 0) }) == is_too_wide
  }

  zero = code.encode(0, 0)
  for n in -1..=256 {
    is_tag = 0 <= n < 1 << code.shape.tag_bits
    expect panics(() => { _ = code.encode(0, n) }) != is_tag
    expect panics(() => { _ = code.decode(zero, n) }) != is_tag
    expect panics(() => { _ = code.flip(zero, n) }) != (0 <= n < data_bits + check_bits)
  }
}

test "a flip refuses a word from a wider code" {
  // Position 35 is one of this word's data bits, but it's a check bit in the narrower code.
  word = Code.new(64, 8, 3).encode(1 << 40, 0)
  narrower = Code.new(32, 7, 3)
  sim.allow_panics(1)
  expect panics(() => { _ = narrower.flip(word, 35) })
}

test "no code can have a matrix in which a tag looks like a flip" {
  code = Code.new(8, 5, 1)
  tag_checks = span([code.stored_columns[each(0, 12)]])
  sim.allow_panics(1)
  expect panics(() => { _ = tabulate_verdicts(5, code.stored_columns, tag_checks) })
}

test "no code can have a column that's zero, too large or used twice" {
  (stored, tag) = each((0, 0), (8, 9), (4, 3))
  sim.allow_panics(2)
  expect tabulate_verdicts(3, [7, 1, 2, 4], span([3, 5])).size == 8
  expect panics(() => {
    _ = tabulate_verdicts(3, [u16(stored), 1, 2, 4], span([3, 5]))
  })

  expect panics(() => { _ = tabulate_verdicts(3, [7, 1, 2, 4], span([3, u16(tag)])) })
}

// The plain version multiplies by the matrix a bit at a time, and searches for an explanation.
fn plain_check(code: Code, data: u64, tag: Int) -> u16 {
  var check: u16 = 0
  for bit in 0..code.shape.data_bits {
    if ((data >> bit) & 1) == 1 { check ^= code.stored_columns[bit] }
  }

  for bit, column in code.tag_columns {
    if ((tag >> bit) & 1) == 1 { check ^= column }
  }

  check
}

fn plain_decode(code: Code, word: Word, tag: Int) -> Reading {
  expected = plain_check(code, word.data, tag)
  if expected == word.check { return :clean(word.data) }
  for bit in 0..code.shape.data_bits {
    data = word.data ^ (u64(1) << bit)
    if plain_check(code, data, tag) == word.check { return :repaired(data, bit) }
  }

  for row in 0..code.shape.check_bits {
    if (expected ^ (u16(1) << row)) == word.check {
      return :repaired(word.data, code.shape.data_bits + row)
    }
  }

  for owner in 0..1 << code.shape.tag_bits {
    if plain_check(code, word.data, owner) == word.check { return :wrong_tag(owner) }
  }

  :uncorrectable
}

test "the tables agree with the plain version on any word" (noise: u64, check: u16, pick: u16) {
  code = each_code()
  word = Word { data: noise & code.max_data, check: u16(Int(check) % (1 << code.shape.check_bits)) }
  tag = Int(pick) % code.tag_count()
  expect code.encode(word.data, tag).check == plain_check(code, word.data, tag)
  expect code.decode(word, tag) == plain_decode(code, word, tag)
}

test "the tables agree with the plain version in the widest code" {
  code = Code.new(64, 16, 15)
  for tag in 0..code.tag_count() {
    data = u64(tag) *% 0x9e37_79b9_7f4a_7c15
    expect code.encode(data, tag).check == plain_check(code, data, tag)
  }
}
